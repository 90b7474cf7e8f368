// Examples of looking up one worker's pay.
import ./access { Caller }
import ./in_memory { cut_off, north, opened, release_everyone, send, send_all, south }
import ./samples {
  next_week, one_page_file, pay, reversal, third_week, w1_correction, w1_line, week, whole_file,
  SampleBatch,
}
import ./state { State }

const nothing = "OK 0 0.00 0\nEND"

// Each branch has declared that it has no work, in each run.
fn three_runs() -> State {
  var state = State.new()
  for run in [week, next_week, third_week] {
    send_all(edit state, :payroll, ["OPEN {run}"])
    for branch in [north, south] { send_all(edit state, branch, whole_file([], run)) }
  }

  state
}

fn before_payday() -> State {
  var state = three_runs()
  lines: List<Text> = ["W1 2027-01-05 13:00 4 6000", "W10 2027-01-04 09:00 7.5 11250", w1_line]
  send_all(edit state, north, one_page_file(lines, week))
  state
}

const w1_paid = """
  OK 2 12.00 18000
  RUN 2027-01-10 north 2 12.00 18000
  LINE W1 2027-01-04 09:00 8.00 12000 ACME 1 1
  LINE W1 2027-01-05 13:00 4.00 6000 ACME 1 1
  END
  """

test "a worker's lines are listed from their cutoff on, without those of a longer code" {
  var state = before_payday()
  caller = each(Caller.payroll, north)
  expect send(edit state, caller, "WORKER W1") == nothing
  release_everyone(edit state, week)
  expect send(edit state, caller, "WORKER W1") == w1_paid
}

test "a payment that was corrected is still listed, under the run that made it" {
  var state = before_payday()
  caller = each(Caller.payroll, north)
  release_everyone(edit state, week)
  send_all(edit state, north, whole_file(w1_correction(), next_week))
  expect send(edit state, caller, "WORKER W1") == w1_paid

  release_everyone(edit state, next_week)
  expect send(edit state, caller, "WORKER W1") == """
    OK 4 11.50 17250
    RUN 2027-01-10 north 2 12.00 18000
    LINE W1 2027-01-04 09:00 8.00 12000 ACME 1 1
    LINE W1 2027-01-05 13:00 4.00 6000 ACME 1 1
    RUN 2027-01-17 north 2 -0.50 -750
    REVERSAL W1 2027-01-04 09:00 -8.00 -12000 ACME 1 1 2027-01-10
    LINE W1 2027-01-04 09:00 7.50 11250 ACME 2 1
    END
    """
}

fn for_bolt(line: Str, run: Str) -> List<Text> {
  whole_file([SampleBatch { ..pay(3, line), client: "BOLT" }], run)
}

fn paid_through_both() -> State {
  var state = three_runs()
  send_all(edit state, south, for_bolt("W2 2027-01-11 09:00 6 9600", next_week))
  send_all(edit state, north, one_page_file(["W2 2027-01-12 09:00 8 12000"], next_week))
  send_all(edit state, south, for_bolt("W2 2027-01-06 22:00 5.25 8400", week))
  for run in [next_week, week] { release_everyone(edit state, run) }
  state
}

test "the groups go by week, whichever run closed first, and then by branch" {
  var state = paid_through_both()
  expect send(edit state, :payroll, "WORKER W2") == """
    OK 3 19.25 30000
    RUN 2027-01-10 south 1 5.25 8400
    LINE W2 2027-01-06 22:00 5.25 8400 BOLT 3 1
    RUN 2027-01-17 north 1 8.00 12000
    LINE W2 2027-01-12 09:00 8.00 12000 ACME 1 1
    RUN 2027-01-17 south 1 6.00 9600
    LINE W2 2027-01-11 09:00 6.00 9600 BOLT 3 1
    END
    """
}

test "a branch gets only its own rows and their totals, whatever another paid or reversed" {
  var state = paid_through_both()
  taken_back = SampleBatch { ..reversal(1, "W2 2027-01-11 09:00 6 9600"), client: "BOLT" }
  send_all(edit state, south, whole_file([taken_back], third_week))
  release_everyone(edit state, third_week)

  expect send(edit state, :branch("west"), "WORKER W2") == nothing
  expect send(edit state, north, "WORKER W2") == """
    OK 1 8.00 12000
    RUN 2027-01-17 north 1 8.00 12000
    LINE W2 2027-01-12 09:00 8.00 12000 ACME 1 1
    END
    """
}

test "the lines of a held branch and of a resent batch aren't listed" {
  var state = opened([week, next_week, third_week])
  line = "W3 2027-01-04 09:00 8 12000"
  send_all(
    edit state,
    north,
    one_page_file([line], week).filter(each => not each.starts_with("BRANCH")),
  )
  expect cut_off(edit state).contains("HELD north")
  expect send(edit state, north, "WORKER W3") == nothing

  send_all(edit state, north, whole_file([pay(7, line), pay(9, line)], next_week))
  send_all(edit state, north, ["BRANCH {next_week} 1 1 8 12000"])
  expect cut_off(edit state, next_week).contains("RELEASED north")
  expect send(edit state, north, "WORKER W3") == """
    OK 1 8.00 12000
    RUN 2027-01-17 north 1 8.00 12000
    LINE W3 2027-01-04 09:00 8.00 12000 ACME 9 1
    END
    """
}

test "a reversal in an earlier week comes before the payment that it took back" {
  var state = three_runs()
  line = "W4 2027-01-04 09:00 8 12000"
  send_all(edit state, north, whole_file([pay(1, line)], third_week))
  release_everyone(edit state, third_week)
  send_all(edit state, north, whole_file([reversal(1, line)], next_week))
  release_everyone(edit state, next_week)
  expect send(edit state, :payroll, "WORKER W4") == """
    OK 2 0.00 0
    RUN 2027-01-17 north 1 -8.00 -12000
    REVERSAL W4 2027-01-04 09:00 -8.00 -12000 ACME 1 1 2027-01-24
    RUN 2027-01-24 north 1 8.00 12000
    LINE W4 2027-01-04 09:00 8.00 12000 ACME 1 1
    END
    """
}

test "a lookup takes one well-formed code, which has to match in full" {
  var state = before_payday()
  release_everyone(edit state, week)
  for request in ["WORKER", "WORKER w1", "WORKER W1 W10", "WORKER {"W".repeat(33)}"] {
    expect send(edit state, north, request) == "ERR bad_arguments"
  }

  for code in ["W", "W99"] { expect send(edit state, north, "WORKER {code}") == nothing }
}

test "shifts on the first and the last dates that there are get listed" {
  var state = State.new()
  for (run, rest) in [("9999-12-31", "23:59 1 1"), ("0000-01-01", "00:00 0 0")] {
    send_all(edit state, :payroll, ["OPEN {run}"])
    send_all(edit state, north, one_page_file(["W {run} {rest}"], run))
    expect cut_off(edit state, run).contains("RELEASED north")
  }

  expect send(edit state, north, "WORKER W") == """
    OK 2 1.00 1
    RUN 0000-01-01 north 1 0.00 0
    LINE W 0000-01-01 00:00 0.00 0 ACME 1 1
    RUN 9999-12-31 north 1 1.00 1
    LINE W 9999-12-31 23:59 1.00 1 ACME 1 1
    END
    """
}

test "a run's branches come in the order that its cutoff has them" {
  var state = three_runs()
  for day, name in ["north2", "north-2", "9", "10", "north", "-"] {
    send_all(edit state, :branch(name), one_page_file(["W 2027-01-0{day + 1} 09:00 8 1"], week))
  }

  released = cut_off(edit state)
    .lines()
    .filter(line => line.starts_with("RELEASED") and not line.contains("south"))
    .map(line => line.replace("RELEASED", "RUN {week}"))
  listed = send(edit state, :payroll, "WORKER W")
  expect released.size == 6
  expect listed.lines().filter(line => line.starts_with("RUN")).map(line => copy line) == released
}
