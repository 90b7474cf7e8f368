// Examples of reversals and corrections.
import ./in_memory { cut_off, north, release_north, send, send_all, south, status }
import ./samples {
  next_week, one_page_file, pay, reversal, third_week, w1_corrected, w1_correction, w1_line, week,
  whole_file, SampleBatch,
}
import ./state { State }

// The first run has released north's w1_line. The others are open, and south has no work in them.
fn after_payday() -> State {
  var state = State.new()
  for run in [week, next_week, third_week] {
    send_all(edit state, :payroll, ["OPEN {run}"])
    send_all(edit state, south, whole_file([], run))
  }

  send_all(edit state, north, one_page_file([w1_line], week))
  expect cut_off(edit state).contains("RELEASED north 1 8.00 12000")
  state
}

test "a branch's totals are net of its reversals, and a pay batch doesn't resend a reversal" {
  var state = after_payday()
  send_all(edit state, north, whole_file([reversal(1, w1_line), pay(2, w1_corrected)], next_week))
  send_all(edit state, north, ["BRANCH {next_week} 2 2 15.5 23250"])
  expect send(edit state, north, "STATUS {next_week} north").lines()[..4] == [
    "OK unbalanced",
    "REVERSE 1 ACME 1 8.00 12000",
    "BATCH 2 ACME 1 7.50 11250",
    "SEND BRANCH off 0 0 -16.00 -24000",
  ]

  expect cut_off(edit state, next_week).contains("HELD north 2 -0.50 -750\n")
}

test "a reversal's cover and pages are asked for in the usual words, with gaps that aren't negated" {
  var state = after_payday()
  send_all(edit state, north, [
    "REVERSE {next_week} 1 ACME 2 9 12000\n1 8 12000\n1 1 100\nEND",
    "PAGE {next_week} 1 1 1 8 11999\n{w1_line}\nEND",
    "BRANCH {next_week} 1 2 -9 -12000",
  ])

  expect status(edit state, "north", next_week) == [
    "OK unbalanced",
    "SEND BATCH 1 off 0 0.00 100",
    "SEND PAGE 1 1 off 0 0.00 1",
    "SEND PAGE 1 2 missing",
  ]
}

test "a reversal's cover is refused as a pay batch's is" {
  var state = after_payday()
  cover = "REVERSE {next_week} 1 ACME 1 8 12000\n1 8 12000\nEND"
  expect send(edit state, :payroll, cover) == "ERR forbidden"
  expect send(edit state, north, cover.replace(next_week, week)) == "ERR run_closed"
  expect send(edit state, north, cover.replace("ACME 1 8 12000", "ACME 1 -8 -12000"))
    == "ERR bad_arguments"
  expect send(edit state, north, cover.replace("\n1 8 12000", "\n1 -8 -12000")) == "ERR bad_line 1"
  expect send(edit state, north, "BRANCH {next_week} 1 -1 -8 -12000") == "ERR bad_arguments"
}

// ## What may be reversed

const unpaid = "SEND PAGE 1 1 unpaid W1 2027-01-04 09:00"

test "a reversal with other cents, hours, client or branch gets the same request" {
  var state = after_payday()
  (branch, batch) = each(
    ("north", reversal(1, "W1 2027-01-04 09:00 8 11999")),
    ("north", reversal(1, "W1 2027-01-04 09:00 7 12000")),
    ("north", SampleBatch { ..reversal(1, w1_line), client: "BOLT" }),
    ("south", reversal(1, w1_line)),
  )

  send_all(edit state, :branch(branch), whole_file([batch], next_week))
  expect status(edit state, branch, next_week) == ["OK unbalanced", unpaid]
}

test "a reversal batch can be resent, but a line that's in it twice is a duplicate" {
  var state = after_payday()
  send_all(edit state, north, whole_file([reversal(7, w1_line), reversal(9, w1_line)], next_week))
  send_all(edit state, north, ["BRANCH {next_week} 1 1 -8 -12000"])
  expect status(edit state, "north", next_week) == ["OK balanced", "RESENT 7 AS 9"]

  twice = SampleBatch { number: 9, is_reversal: true, pages: [[w1_line], [w1_line]] }
  send_all(
    edit state,
    north,
    whole_file([twice], next_week) + ["BRANCH {next_week} 1 2 -16 -24000"],
  )
  expect status(edit state, "north", next_week) == [
    "OK unbalanced",
    "RESENT 7 AS 9",
    "SEND PAGE 9 1 duplicate W1 2027-01-04 09:00 north 9 2",
    "SEND PAGE 9 2 duplicate W1 2027-01-04 09:00 north 9 1",
  ]
}

test "a reversal that matches nothing is unpaid, and still makes a duplicate of one that matches" {
  var state = after_payday()
  for_bolt = SampleBatch { ..reversal(1, w1_corrected), client: "BOLT" }
  send_all(edit state, north, whole_file([for_bolt, reversal(2, w1_line)], next_week))
  expect status(edit state, "north", next_week)
    == ["OK unbalanced", unpaid, "SEND PAGE 2 1 duplicate W1 2027-01-04 09:00 north 1 1"]
}

test "a batch's latest cover sets its kind" {
  var state = after_payday()
  send_all(
    edit state,
    north,
    one_page_file([w1_line], next_week) + ["BRANCH {next_week} 1 1 -8 -12000"],
  )
  expect status(edit state, "north", next_week) == [
    "OK unbalanced",
    "SEND BRANCH off 0 0 16.00 24000",
    "SEND PAGE 1 1 paid W1 2027-01-04 09:00 2027-01-10 north 1 1",
  ]

  send_all(edit state, north, ["REVERSE {next_week} 1 ACME 1 8 12000\n1 8 12000\nEND"])
  expect status(edit state, "north", next_week) == ["OK balanced"]
}

test "another branch can't hold a reversal back, with a line of either kind" {
  var state = after_payday()
  send_all(edit state, north, whole_file([reversal(1, w1_line)], next_week))
  send_all(edit state, south, whole_file([each(pay(1, w1_line), reversal(1, w1_line))], next_week))
  expect status(edit state, "north", next_week) == ["OK balanced"]
}

// ## Releasing

fn answers(edit state: State, closed_run: Str) -> List<Text> {
  ["LINES {closed_run} north", "STATUS {closed_run} north", "CUTOFF {closed_run}"].map(
    request => send(edit state, :payroll, request)
  )
}

test "of two open runs that reverse a payment, the first to close takes it back" {
  var state = after_payday()
  for run in [next_week, third_week] {
    send_all(edit state, north, whole_file([reversal(1, w1_line)], run))
  }

  for run in [next_week, third_week] { expect status(edit state, "north", run) == ["OK balanced"] }
  expect cut_off(edit state, third_week).starts_with("OK 1 -8.00 -12000\n")
  expect status(edit state, "north", next_week) == ["OK unbalanced", unpaid]
}

test "another branch can be paid for a reversed shift, but only after that cutoff" {
  var state = after_payday()
  line = "W1 2027-01-04 09:00 8 13000"
  send_all(edit state, north, whole_file([reversal(1, w1_line)], next_week))
  send_all(edit state, south, one_page_file([line], next_week))
  expect cut_off(edit state, next_week) == """
    OK 1 -8.00 -12000
    RELEASED north 1 -8.00 -12000
    HELD south 1 8.00 13000
    WHY south PAGE 1 1 paid W1 2027-01-04 09:00 2027-01-10 north 1 1
    END
    """

  send_all(edit state, south, one_page_file([line], third_week))
  expect cut_off(edit state, third_week).contains("RELEASED south 1 8.00 13000")
}

test "a run's answers stay the same once some of its pay is reversed, and zero gets no sign" {
  var state = after_payday()
  nothing = "B 2027-01-11 09:00 0 0"
  lines: List<Text> = ["C 2027-01-11 09:00 1 1", nothing, "A 2027-01-11 09:00 1 1"]
  release_north(edit state, [SampleBatch { pages: [lines] }], next_week)
  before = answers(edit state, next_week)

  release_north(edit state, [reversal(4, nothing)], third_week)
  expect answers(edit state, next_week) == before
  expect send(edit state, north, "LINES {third_week} north")
    == "OK 1 0.00 0\nREVERSAL B 2027-01-11 09:00 0.00 0 ACME 4 1 2027-01-17\nEND"
}

// ## Correcting

test "a correction can't be released twice, and its own payment can be reversed in turn" {
  var state = after_payday()
  release_north(edit state, w1_correction(), next_week)
  send_all(edit state, north, whole_file(w1_correction(), third_week))
  expect status(edit state, "north", third_week)
    == ["OK unbalanced", unpaid, "SEND PAGE 2 1 paid W1 2027-01-04 09:00 2027-01-17 north 2 1"]

  send_all(edit state, north, ["DROP {third_week} 2"])
  release_north(edit state, [reversal(1, w1_corrected)], third_week)
  expect send(edit state, north, "LINES {third_week} north")
    == "OK 1 -7.50 -11250\nREVERSAL W1 2027-01-04 09:00 -7.50 -11250 ACME 1 1 2027-01-17\nEND"
}

test "a reversal frees its time only while its page balances, and a held branch reverses nothing" {
  var state = after_payday()
  file = [pay(1, "W1 2027-01-04 09:15 7.75 12400"), reversal(2, w1_line)]
  send_all(edit state, north, whole_file(file, next_week) + ["BRANCH {next_week} 2 2 -0.25 400"])
  expect status(edit state, "north", next_week) == ["OK balanced"]

  send_all(edit state, north, ["PAGE {next_week} 2 1 1 8 12000\nW1 2027-01-04 09:00 8 12001\nEND"])
  expect cut_off(edit state, next_week) == """
    OK 0 0.00 0
    HELD north 2 -0.25 399
    WHY north PAGE 2 1 off 0 0.00 1
    WHY north PAGE 1 1 overlaps W1 2027-01-04 09:15 2027-01-04 09:00 2027-01-10 1 1
    RELEASED south 0 0.00 0
    END
    """

  release_north(edit state, file, third_week)
}

test "a reversal line that matches frees its shift, though another on its page doesn't" {
  var state = after_payday()
  both = SampleBatch { is_reversal: true, pages: [["W2 2027-01-04 09:00 1 1", w1_line]] }
  send_all(edit state, north, whole_file([both, pay(2, w1_corrected)], next_week))
  expect status(edit state, "north", next_week)
    == ["OK unbalanced", "SEND PAGE 1 1 unpaid W2 2027-01-04 09:00"]
}

test "a corrected shift that another branch also sends holds both" {
  var state = after_payday()
  send_all(edit state, north, whole_file(w1_correction(), next_week))
  send_all(edit state, south, one_page_file([w1_corrected], next_week))
  expect status(edit state, "north", next_week)
    == ["OK unbalanced", "SEND PAGE 2 1 duplicate W1 2027-01-04 09:00 south 1 1"]
  expect status(edit state, "south", next_week)
    == ["OK unbalanced", "SEND PAGE 1 1 paid W1 2027-01-04 09:00 2027-01-10 north 1 1"]
}
