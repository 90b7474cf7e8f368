// Tries the running server with restarts, races and failures.
import tasks
import server/scenarios { close, set_disk_fault }
import ./samples {
  batch, cover, header, next_week, one_page_file, page, shift, third_week, w1_correction, w1_line,
  week, whole_file,
}
import ./scenes { log_in, open_with_north, restart, send, send_all, with_server }

with scenarios

// ## Restarts

test "a run is opened once, and survives a power failure" {
  with_server(() => {
    expect send("payroll", "OPEN 2027-02-30") == "ERR bad_arguments"
    expect send("payroll", "OPEN 2027-01-10") == "OK"
    restart()
    expect send("payroll", "OPEN 2027-01-10") == "ERR run_exists"
  })
}

test "a cover for another client doesn't take over the batch's pages, even after a restart" {
  with_server(() => {
    send_all("payroll", ["OPEN {week}"])
    file = one_page_file([w1_line])
    send_all("north", file + [file[0]])
    expect send("north", "STATUS {week} north") == "OK balanced\nBATCH 1 ACME 1 8.00 12000\nEND"

    send_all("north", [file[0].replace("ACME", "BOLT")])
    missing = "OK unbalanced\nBATCH 1 BOLT 1 8.00 12000\nSEND PAGE 1 1 missing\nEND"
    expect send("north", "STATUS {week} north") == missing
    restart()
    expect send("north", "STATUS {week} north") == missing

    send_all("north", [file[0]])
    expect send("north", "STATUS {week} north") == missing.replace("BOLT", "ACME")
  })
}

// ## Races and failures

const north_released = """
  OK 1 8.00 100
  RELEASED north 1 8.00 100
  HELD south 0 0.00 0
  WHY south BRANCH missing
  END
  """

const north_lines = "OK 1 8.00 100\nLINE A 2027-01-04 09:00 8.00 100 ACME 7 1\nEND"

test "a correction that's cut off before its END changes nothing" {
  with_server(() => {
    open_with_north()
    expect send("north", page(7, 1, [shift("A", 130)]).trim_suffix("\nEND")) == ""
    close("north")
    expect send("payroll", "CUTOFF {week}") == north_released
  })
}

test "a correction that races the cutoff is either refused, or holds the branch" {
  with_server(() => {
    open_with_north()
    (correction, cutoff) = simulate(
      only: [],
      () => tasks.all(
        () => send("north", page(7, 1, [shift("A", 130)])),
        () => send("payroll", "CUTOFF {week}"),
      ),
    )

    lines = send("payroll", "LINES {week} north")
    if correction == "OK" {
      expect cutoff.contains("WHY north PAGE 7 1 differs 0 0.00 30") and lines == "ERR not_released"
    } else {
      expect correction == "ERR run_closed" and cutoff == north_released and lines == north_lines
    }
  })
}

test "a batch that's sent on several connections at once, under two numbers, is paid once" {
  with_server(() => {
    expect send("payroll", "OPEN {week}") == "OK"
    for i in 0..3 { log_in("north-{i}", "north") }
    simulate(only: [], () => {
      _ = tasks.map_index(3, i => send_all("north-{i}", batch(7 + i % 2, [[shift("A", 100)]])))
    })

    send_all("north", [header(1, [shift("A", 100)])])
    expect send("payroll", "CUTOFF {week}") == north_released
  })
}

test "branches that use the same batch number at the same time each change and see only their own" {
  with_server(() => {
    expect send("payroll", "OPEN {week}") == "OK"
    simulate(only: [], () => {
      _ = tasks.all(
        () => send_all("north", batch(7, [[shift("A", 100)]]) + [header(1, [shift("A", 100)])]),
        () => send_all("south", batch(7, [[shift("B", 200)]]) + [cover(7, []), "DROP {week} 7"]),
      )
    })

    expect send("south", "CUTOFF {week}") == "ERR forbidden"
    expect send("payroll", "CUTOFF {week}") == north_released
    expect send("north", "LINES {week} north") == north_lines
    expect send("south", "LINES {week} north") == "ERR forbidden"
    expect send("south", "STATUS {week} north") == "ERR forbidden"
  })
}

test "of two runs that have the same shift and close at once, only one pays it" {
  with_server(() => {
    runs: List<Text> = [week, next_week]
    for run in runs {
      open_with_north(run)
      log_in(run, "payroll")
    }

    replies = simulate(only: [], () => tasks.map(runs, run => send(run, "CUTOFF {run}")))
    expect replies.count(reply => reply == north_released) == 1
    expect replies.count(reply => reply.contains("WHY north PAGE 7 1 paid A")) == 1
  })
}

test "a shift that was paid isn't paid again with a corrected start, even after a restart" {
  with_server(() => {
    send_all("payroll", ["OPEN 2027-01-10", "OPEN 2027-01-17"])
    send_all("north", one_page_file([w1_line]))
    expect send("payroll", "CUTOFF 2027-01-10").contains("RELEASED north 1 8.00 12000")

    send_all("north", one_page_file(["W1 2027-01-04 09:15 7.75 11625"], next_week))
    why = "PAGE 1 1 overlaps W1 2027-01-04 09:15 2027-01-04 09:00 2027-01-10 1 1"
    status = "BATCH 1 ACME 1 7.75 11625\nSEND {why}\nEND"
    expect send("north", "STATUS 2027-01-17 north") == "OK unbalanced\n{status}"

    restart()
    expect send("payroll", "CUTOFF 2027-01-17") == """
      OK 0 0.00 0
      HELD north 1 7.75 11625
      WHY north {why}
      HELD south 0 0.00 0
      WHY south BRANCH missing
      END
      """

    restart()
    expect send("north", "STATUS 2027-01-17 north") == "OK held\n{status}"
  })
}

test "a page that can't be saved is refused, and isn't counted" {
  with_server(() => {
    open_with_north()
    set_disk_fault(:full)
    expect send("north", page(7, 1, [shift("A", 130)])) == "ERR not_saved"
    set_disk_fault(:ok)
    expect send("payroll", "CUTOFF {week}") == north_released
  })
}

// These two run many times, each with a different fault inside `simulate`: a crash, a power loss,
// a full disk or a failed sync, at each write and sync in turn.
test "whatever fails, a confirmed correction is kept, and a refused one isn't" {
  with_server(() => {
    open_with_north()
    reply = simulate(() => send("north", page(7, 1, [shift("A", 130)])))

    log_in("after", "north")
    status = send("after", "STATUS {week} north")
    was_saved =
      status == "OK unbalanced\nBATCH 7 ACME 1 8.00 100\nSEND PAGE 7 1 differs 0 0.00 30\nEND"
    was_dropped = status == "OK balanced\nBATCH 7 ACME 1 8.00 100\nEND"
    expect (was_saved and reply != "ERR not_saved") or (was_dropped and reply != "OK")
  })
}

test "whatever fails, a cutoff happens whole or not at all, and a retry pays nothing twice" {
  with_server(() => {
    open_with_north()
    reply = simulate(() => send("payroll", "CUTOFF {week}"))

    log_in("after", "payroll")
    lines = send("after", "LINES {week} north")
    expect lines == north_lines or (lines == "ERR not_released" and not reply.starts_with("OK"))
    expect send("after", "CUTOFF {week}") == north_released
    expect send("after", "LINES {week} north") == north_lines
  })
}

// ## Corrections

const corrected_lines = """
  OK 2 -0.50 -750
  REVERSAL W1 2027-01-04 09:00 -8.00 -12000 ACME 1 1 2027-01-10
  LINE W1 2027-01-04 09:00 7.50 11250 ACME 2 1
  END
  """

fn pay_w1() {
  send_all("payroll", ["OPEN {week}"])
  send_all("north", one_page_file([w1_line]))
  expect send("payroll", "CUTOFF {week}").contains("RELEASED north 1 8.00 12000")
}

fn open_with_correction(run: Str) {
  send_all("payroll", ["OPEN {run}"])
  send_all("north", whole_file(w1_correction(), run))
}

fn releases_correction(cutoff: Str) -> Bool {
  cutoff.starts_with("OK 2 -0.50 -750\nRELEASED north 2 -0.50 -750\n")
}

fn first_run_answers(connection: Str) -> List<Text> {
  ["LINES {week} north", "STATUS {week} north", "CUTOFF {week}"].map(
    request => send(connection, request)
  )
}

test "a correction survives a restart, and the run that it corrects answers as before" {
  with_server(() => {
    pay_w1()
    before = first_run_answers("payroll")
    open_with_correction(next_week)
    expect send("north", "STATUS {next_week} north")
      == "OK balanced\nREVERSE 1 ACME 1 8.00 12000\nBATCH 2 ACME 1 7.50 11250\nEND"
    expect releases_correction(send("payroll", "CUTOFF {next_week}"))

    restart()
    expect send("north", "LINES {next_week} north") == corrected_lines
    expect first_run_answers("payroll") == before
  })
}

test "of two runs that have the same correction and close at once, only one releases it" {
  with_server(() => {
    pay_w1()
    runs: List<Text> = [next_week, third_week]
    for run in runs {
      open_with_correction(run)
      log_in(run, "payroll")
    }

    replies = simulate(only: [], () => tasks.map(runs, run => send(run, "CUTOFF {run}")))
    expect replies.count(reply => releases_correction(reply)) == 1
    expect replies.count(reply => reply.contains("WHY north PAGE 1 1 unpaid W1")) == 1
  })
}

test "whatever fails, a correction is released whole or not at all, and only once" {
  with_server(() => {
    pay_w1()
    before = first_run_answers("payroll")
    open_with_correction(next_week)
    reply = simulate(() => send("payroll", "CUTOFF {next_week}"))

    log_in("after", "payroll")
    lines = send("after", "LINES {next_week} north")
    expect lines == corrected_lines or (lines == "ERR not_released" and not reply.starts_with("OK"))
    expect releases_correction(send("after", "CUTOFF {next_week}"))
    expect send("after", "LINES {next_week} north") == corrected_lines
    expect first_run_answers("after") == before
  })
}

// ## Lookups

const before_correction = """
  OK 1 8.00 12000
  RUN 2027-01-10 north 1 8.00 12000
  LINE W1 2027-01-04 09:00 8.00 12000 ACME 1 1
  END
  """

const after_correction = """
  OK 3 7.50 11250
  RUN 2027-01-10 north 1 8.00 12000
  LINE W1 2027-01-04 09:00 8.00 12000 ACME 1 1
  RUN 2027-01-17 north 2 -0.50 -750
  REVERSAL W1 2027-01-04 09:00 -8.00 -12000 ACME 1 1 2027-01-10
  LINE W1 2027-01-04 09:00 7.50 11250 ACME 2 1
  END
  """

test "lookups that race a cutoff have all of its rows or none, and a restart loses none" {
  with_server(() => {
    pay_w1()
    open_with_correction(next_week)
    log_in("clerk", "payroll")
    (cutoff, lookups) = simulate(
      only: [],
      () => tasks.all(
        () => send("payroll", "CUTOFF {next_week}"),
        () => tasks.map(["clerk", "north"], name => send(name, "WORKER W1")),
      ),
    )

    expect releases_correction(cutoff)
    expect lookups.all(reply => reply == before_correction or reply == after_correction)

    restart()
    for name in ["payroll", "north"] { expect send(name, "WORKER W1") == after_correction }
    expect send("south", "WORKER W1") == "OK 0 0.00 0\nEND"
  })
}

test "a bad lookup leaves the connection usable" {
  with_server(() => {
    pay_w1()
    for request in ["WORKER", "WORKER w1", "WORKER W1 W10", "WORKER {"W".repeat(33)}"] {
      expect send("north", request) == "ERR bad_arguments"
    }

    expect send("north", "WORKER W1") == before_correction
  })
}
