// These tests run the real main on a simulated network, disk and clock.
import tasks
import server/scenarios { checkpoint, close, power_loss, set_disk_fault, start, write_bytes }
import ./model { Entry, Links, Model, Request, Sheet, Sums }
import ./samples {
  batch, cover, header, next_week, one_page_file, page, shift, third_week, w1_correction, w1_line,
  w2_line, week, whole_file,
}

with scenarios

fn token_of(name: Str) -> Text { "{name}-0123456789abcdef" }

fn tokens_for(names: [Str]) -> Text {
  "TOKENS={names.map(name => "{name}:{token_of(name)}").join(",")}"
}

// Starts the server, with a connection for each caller that's named after them.
fn with_server(scenario: fn()) {
  tokens = tokens_for(["payroll", "north", "south"])
  scenarios.run(main, settings: ["--listen", "127.0.0.1:8090", tokens], () => {
    log_everyone_in()
    scenario()
  })
}

fn log_everyone_in() {
  for name in ["payroll", "north", "south"] { log_in(name, name) }
}

// A connection from before a restart is dead, and has to be closed before its name is used again.
fn restart() {
  power_loss()
  start([])
  for name in ["payroll", "north", "south"] { close(name) }
  log_everyone_in()
}

fn log_in(connection: Str, name: Str) {
  expect send(connection, "LOGIN {token_of(name)}") == "OK {name}"
}

// Sends a request on the named connection, which stays open. Returns the reply, which is empty if
// there wasn't one.
fn send(connection: Str, request: Str) -> Text {
  write_bytes(connection, "{request}\n", 10s).bytes().utf8_lossy().trim_end()
}

// Expects that the text gets just this reply, and that the server then closes the connection.
fn expect_last_reply(connection: Str, text: Str, expected: Str) {
  reply = write_bytes(connection, text, 1s)
  expect reply.bytes().utf8_lossy() == expected
  expect reply.is_closed()
}

test "a run is opened once, and survives a power failure" {
  with_server(() => {
    expect send("payroll", "OPEN 2027-02-30") == "ERR bad_arguments"
    expect send("payroll", "OPEN 2027-01-10") == "OK"
    restart()
    expect send("payroll", "OPEN 2027-01-10") == "ERR run_exists"
  })
}

test "a line that isn't a command closes the connection, and the lines after it aren't run" {
  with_server(() => {
    expect_last_reply("payroll", "HELLO\nOPEN 2027-01-10\n", "ERR unknown_command\n")
    log_in("payroll", "payroll")
    expect send("payroll", "OPEN 2027-01-10") == "OK"
  })
}

test "nothing is done without a valid token, and a branch can't open a run" {
  with_server(() => {
    expect_last_reply("stranger", "OPEN 2027-01-10\n", "ERR login_first\n")
    expect_last_reply("guesser", "LOGIN payroll\nOPEN 2027-01-10\n", "ERR bad_token\n")
    expect send("north", "OPEN 2027-01-10") == "ERR forbidden"
    expect send("payroll", "OPEN 2027-01-10") == "OK"
  })
}

test "the server doesn't start without a token for payroll, or with a bad name for a branch" {
  tokens = each("north:{token_of("a")}", "payroll:{token_of("a")},North End:{token_of("b")}")
  scenarios.run(main, autostart: false, settings: ["--listen", "127.0.0.1:8090"], () => {
    since = checkpoint()
    start(["TOKENS={tokens}"])
    expect since.exit_codes() == [2]
  })
}

test "a section needs its run and its cover, and a bad one leaves the connection usable" {
  with_server(() => {
    cover = "BATCH 2027-01-10 7 ACME 1 8 100\n1 8 100\nEND"
    body = "W1 2027-01-04 09:00 8 100\nEND"
    expect send("north", cover) == "ERR no_such_run"
    expect send("payroll", "OPEN 2027-01-10") == "OK"
    expect send("payroll", cover) == "ERR forbidden"
    expect send("north", cover) == "OK"

    expect send("south", "PAGE 2027-01-10 7 1 1 8 100\n{body}") == "ERR no_such_batch"
    expect send("south", "DROP 2027-01-10 7") == "ERR no_such_batch"
    expect send("north", "PAGE 2027-01-10 7 2 1 8 100\n{body}") == "ERR no_such_page"
    expect send("north", "PAGE 2027-01-10 7\n{body}") == "ERR bad_arguments"
    expect send("north", "PAGE 2027-01-10 7 1 1 8 100\nDROP 2027-01-10 7\nEND") == "ERR bad_line 1"
    expect send("north", "PAGE 2027-01-10 7 1 1 8 100\n{body}") == "OK"
  })
}

test "a page that's too long closes the connection" {
  with_server(() => {
    lines = "W1 2027-01-04 09:00 8 100\n".repeat(501)
    expect_last_reply("north", "PAGE 2027-01-10 7 1 1 8 100\n{lines}END\n", "ERR too_long\n")
  })
}

test "carriage returns, tabs and other spellings of a number are accepted" {
  with_server(() => {
    send_all("payroll", ["OPEN {week}"])
    expect send("loose", "LOGIN {token_of("north")}\r") == "OK north"
    sections: List<Text> = [
      "BATCH {week} 007 ACME 1 .5 750\n1 0.50 750\nEND",
      "PAGE {week} 7 01 1 0.500 750\nW1 2027-01-04 09:00 .5 0750\nEND",
      "BRANCH {week} 1 1 0.5 750",
    ]

    send_all("loose", sections.map(text => text.replace(" ", "\t").replace("\n", "\r\n") + "\r"))
    expect send("loose", "STATUS\t{week}\tnorth\r") == "OK balanced\nBATCH 7 ACME 1 0.50 750\nEND"
  })
}

test "a line of 257 bytes closes the connection, and so does a cover of 1,001 pages" {
  with_server(() => {
    send_all("payroll", ["OPEN {week}"])
    no_work = "BRANCH {week} 0 0 0 0"
    expect send("north", no_work.pad_end(256)) == "OK"
    expect_last_reply("north", "{no_work.pad_end(257)}\n", "ERR too_long\n")

    log_in("again", "north")
    entries = "0 0 0\n".repeat(1_001)
    expect_last_reply("again", "BATCH {week} 1 ACME 0 0 0\n{entries}END\n", "ERR too_long\n")
    expect send("payroll", "STATUS {week} north") == "OK balanced\nEND"
  })
}

test "a second LOGIN isn't a command, and nor is one in small letters" {
  with_server(() => {
    send_all("payroll", ["OPEN {week}"])
    expect_last_reply("north", "LOGIN {token_of("payroll")}\n", "ERR unknown_command\n")
    log_in("again", "north")
    expect_last_reply("again", "status {week} north\n", "ERR unknown_command\n")
  })
}

test "a branch that loses its token is still released, and one that gains a token isn't expected" {
  with_server(() => {
    send_all("payroll", ["OPEN {week}"])
    send_all("south", one_page_file([w1_line]))
    power_loss()
    start([tokens_for(["payroll", "north", "west"])])

    expect_last_reply("revoked", "LOGIN {token_of("south")}\n", "ERR bad_token\n")
    log_in("west", "west")
    expect send("west", "STATUS {week} west") == "ERR no_such_branch"
    log_in("after", "payroll")
    expect send("after", "CUTOFF {week}") == """
      OK 1 8.00 12000
      HELD north 0 0.00 0
      WHY north BRANCH missing
      RELEASED south 1 8.00 12000
      END
      """
  })
}

test "a cover for another client doesn't take over the batch's pages, even after a restart" {
  with_server(() => {
    send_all("payroll", ["OPEN {week}"])
    file = one_page_file([w1_line])
    send_all("north", file + [file[0]])
    expect send("north", "STATUS {week} north") == "OK balanced\nBATCH 1 ACME 1 8.00 12000\nEND"

    send_all("north", [file[0].replace("ACME", "BOLT")])
    missing = "OK unbalanced\nBATCH 1 BOLT 1 8.00 12000\nSEND PAGE 1 1 missing\nEND"
    expect send("north", "STATUS {week} north") == missing
    restart()
    expect send("north", "STATUS {week} north") == missing

    send_all("north", [file[0]])
    expect send("north", "STATUS {week} north") == missing.replace("BOLT", "ACME")
  })
}

// ## How many may log in

type Who = payroll | north | south
type Crowd = Int where 1 <= it <= 20

type Ending =
  | hang_up
  | hang_up_in_a_page
  | hang_up_before_the_reply
  | unknown_command
  | too_long
  | stall

type Event = log_in(Who, Crowd) | end_one(Who, Ending) | all_fall_silent
type Events = List<Event> where it.size <= 8

// The names of the connections that are logged in.
type Sessions { open: Map<Who, List<Text>>, tries: Int = 0 }

// The logins are all sent at once.
fn Sessions.log_in(edit self, who: Who, crowd: Crowd) {
  names = List.filled_by(crowd, i => "{who}-{@tries + i}")
  @tries += crowd
  replies = tasks.map(names, name => write_bytes(name, "LOGIN {token_of(who.name)}\n", 10s))

  wanted = @open[who].size + crowd
  for index, reply in replies {
    expect reply.bytes().utf8_lossy() == if reply.is_closed() { "ERR busy\n" } else { "OK {who}\n" }
    if not reply.is_closed() { @open[who].push(names[index]) }
  }

  expect @open[who].size == if who is :payroll { wanted } else { min(wanted, 16) }
}

fn end(connection: Str, ending: Ending) {
  match ending {
    :hang_up => close(connection)
    :hang_up_in_a_page => {
      expect send(connection, "PAGE {week} 7 1 1 8 100") == ""
      close(connection)
    }
    :hang_up_before_the_reply => {
      _ = write_bytes(connection, "STATUS {week} north\n", 0s)
      close(connection)
    }
    :unknown_command => expect_last_reply(connection, "HELLO\n", "ERR unknown_command\n")
    :too_long => expect_last_reply(connection, "A".repeat(300), "ERR too_long\n")
    :stall => expect write_bytes(connection, "STATUS", 2m).is_closed()
  }

  scenarios.wait(100ms)  // for the server to hear of it
}

fn Sessions.play(edit self, event: Event) {
  match event {
    :log_in(who, crowd) => @log_in(who, crowd)
    :end_one(who, ending) => if @open[who].pop() is some(name) { end(name, ending) }
    :all_fall_silent => {
      scenarios.wait(6m)
      for who in Who.all { @open[who].clear() }
    }
  }

  // Those that are logged in go on working.
  for who, names in @open {
    replies = tasks.map(names, name => send(name, "STATUS {week} {who}"))
    expect replies.all(reply => reply == "ERR no_such_run")
  }
}

fn play_events(events: [Event]) {
  with_server(() => {
    var sessions = Sessions { open: Map.of(Who.all, who => (who, List.filled(1, "{who}"))) }
    for event in events { sessions.play(event) }
  })
}

test "a login is refused just when its branch has 16 connections that haven't ended" (
  events: Events,
) {
  play_events(events + Who.all.map(who => Event.log_in(who, 20)))
}

test "a full branch has one place again when a connection ends, however it ends" {
  play_events([:log_in(:north, 20), :end_one(:north, each(Ending.all)), :log_in(:north, 2)])
}

// ## Races and failures

fn send_all(connection: Str, requests: [Text]) {
  for request in requests { expect send(connection, request) == "OK" }
}

// Opens a run, in which north sends all of a file that pays A 100 cents.
fn open_with_north(run: Str = week) {
  expect send("payroll", "OPEN {run}") == "OK"
  send_all("north", batch(7, [[shift("A", 100)]], run) + [header(1, [shift("A", 100)], run)])
}

const north_released = """
  OK 1 8.00 100
  RELEASED north 1 8.00 100
  HELD south 0 0.00 0
  WHY south BRANCH missing
  END
  """

const north_lines = "OK 1 8.00 100\nLINE A 2027-01-04 09:00 8.00 100 ACME 7 1\nEND"

test "a correction that's cut off before its END changes nothing" {
  with_server(() => {
    open_with_north()
    expect send("north", page(7, 1, [shift("A", 130)]).trim_suffix("\nEND")) == ""
    close("north")
    expect send("payroll", "CUTOFF {week}") == north_released
  })
}

test "a correction that races the cutoff is either refused, or holds the branch" {
  with_server(() => {
    open_with_north()
    (correction, cutoff) = simulate(
      only: [],
      () => tasks.all(
        () => send("north", page(7, 1, [shift("A", 130)])),
        () => send("payroll", "CUTOFF {week}"),
      ),
    )

    lines = send("payroll", "LINES {week} north")
    if correction == "OK" {
      expect cutoff.contains("WHY north PAGE 7 1 differs 0 0.00 30") and lines == "ERR not_released"
    } else {
      expect correction == "ERR run_closed" and cutoff == north_released and lines == north_lines
    }
  })
}

test "a batch that's sent on several connections at once, under two numbers, is paid once" {
  with_server(() => {
    expect send("payroll", "OPEN {week}") == "OK"
    for i in 0..3 { log_in("north-{i}", "north") }
    simulate(only: [], () => {
      _ = tasks.map_index(3, i => send_all("north-{i}", batch(7 + i % 2, [[shift("A", 100)]])))
    })

    send_all("north", [header(1, [shift("A", 100)])])
    expect send("payroll", "CUTOFF {week}") == north_released
  })
}

test "branches that use the same batch number at the same time each change and see only their own" {
  with_server(() => {
    expect send("payroll", "OPEN {week}") == "OK"
    simulate(only: [], () => {
      _ = tasks.all(
        () => send_all("north", batch(7, [[shift("A", 100)]]) + [header(1, [shift("A", 100)])]),
        () => send_all("south", batch(7, [[shift("B", 200)]]) + [cover(7, []), "DROP {week} 7"]),
      )
    })

    expect send("south", "CUTOFF {week}") == "ERR forbidden"
    expect send("payroll", "CUTOFF {week}") == north_released
    expect send("north", "LINES {week} north") == north_lines
    expect send("south", "LINES {week} north") == "ERR forbidden"
    expect send("south", "STATUS {week} north") == "ERR forbidden"
  })
}

test "of two runs that have the same shift and close at once, only one pays it" {
  with_server(() => {
    runs: List<Text> = [week, next_week]
    for run in runs {
      open_with_north(run)
      log_in(run, "payroll")
    }

    replies = simulate(only: [], () => tasks.map(runs, run => send(run, "CUTOFF {run}")))
    expect replies.count(reply => reply == north_released) == 1
    expect replies.count(reply => reply.contains("WHY north PAGE 7 1 paid A")) == 1
  })
}

test "a shift that was paid isn't paid again with a corrected start, even after a restart" {
  with_server(() => {
    send_all("payroll", ["OPEN 2027-01-10", "OPEN 2027-01-17"])
    send_all("north", one_page_file([w1_line]))
    expect send("payroll", "CUTOFF 2027-01-10").contains("RELEASED north 1 8.00 12000")

    send_all("north", one_page_file(["W1 2027-01-04 09:15 7.75 11625"], next_week))
    why = "PAGE 1 1 overlaps W1 2027-01-04 09:15 2027-01-04 09:00 2027-01-10 1 1"
    status = "BATCH 1 ACME 1 7.75 11625\nSEND {why}\nEND"
    expect send("north", "STATUS 2027-01-17 north") == "OK unbalanced\n{status}"

    restart()
    expect send("payroll", "CUTOFF 2027-01-17") == """
      OK 0 0.00 0
      HELD north 1 7.75 11625
      WHY north {why}
      HELD south 0 0.00 0
      WHY south BRANCH missing
      END
      """

    restart()
    expect send("north", "STATUS 2027-01-17 north") == "OK held\n{status}"
  })
}

test "a page that can't be saved is refused, and isn't counted" {
  with_server(() => {
    open_with_north()
    set_disk_fault(:full)
    expect send("north", page(7, 1, [shift("A", 130)])) == "ERR not_saved"
    set_disk_fault(:ok)
    expect send("payroll", "CUTOFF {week}") == north_released
  })
}

// These two run many times, each with a different fault inside `simulate`: a crash, a power loss,
// a full disk or a failed sync, at each write and sync in turn.
test "whatever fails, a confirmed correction is kept, and a refused one isn't" {
  with_server(() => {
    open_with_north()
    reply = simulate(() => send("north", page(7, 1, [shift("A", 130)])))

    log_in("after", "north")
    status = send("after", "STATUS {week} north")
    was_saved =
      status == "OK unbalanced\nBATCH 7 ACME 1 8.00 100\nSEND PAGE 7 1 differs 0 0.00 30\nEND"
    was_dropped = status == "OK balanced\nBATCH 7 ACME 1 8.00 100\nEND"
    expect (was_saved and reply != "ERR not_saved") or (was_dropped and reply != "OK")
  })
}

test "whatever fails, a cutoff happens whole or not at all, and a retry pays nothing twice" {
  with_server(() => {
    open_with_north()
    reply = simulate(() => send("payroll", "CUTOFF {week}"))

    log_in("after", "payroll")
    lines = send("after", "LINES {week} north")
    expect lines == north_lines or (lines == "ERR not_released" and not reply.starts_with("OK"))
    expect send("after", "CUTOFF {week}") == north_released
    expect send("after", "LINES {week} north") == north_lines
  })
}

// ## Corrections

const corrected_lines = """
  OK 2 -0.50 -750
  REVERSAL W1 2027-01-04 09:00 -8.00 -12000 ACME 1 1 2027-01-10
  LINE W1 2027-01-04 09:00 7.50 11250 ACME 2 1
  END
  """

fn pay_w1() {
  send_all("payroll", ["OPEN {week}"])
  send_all("north", one_page_file([w1_line]))
  expect send("payroll", "CUTOFF {week}").contains("RELEASED north 1 8.00 12000")
}

fn open_with_correction(run: Str) {
  send_all("payroll", ["OPEN {run}"])
  send_all("north", whole_file(w1_correction(), run))
}

fn releases_correction(cutoff: Str) -> Bool {
  cutoff.starts_with("OK 2 -0.50 -750\nRELEASED north 2 -0.50 -750\n")
}

fn first_run_answers(connection: Str) -> List<Text> {
  ["LINES {week} north", "STATUS {week} north", "CUTOFF {week}"].map(
    request => send(connection, request)
  )
}

test "a correction survives a restart, and the run that it corrects answers as before" {
  with_server(() => {
    pay_w1()
    before = first_run_answers("payroll")
    open_with_correction(next_week)
    expect send("north", "STATUS {next_week} north")
      == "OK balanced\nREVERSE 1 ACME 1 8.00 12000\nBATCH 2 ACME 1 7.50 11250\nEND"
    expect releases_correction(send("payroll", "CUTOFF {next_week}"))

    restart()
    expect send("north", "LINES {next_week} north") == corrected_lines
    expect first_run_answers("payroll") == before
  })
}

test "of two runs that have the same correction and close at once, only one releases it" {
  with_server(() => {
    pay_w1()
    runs: List<Text> = [next_week, third_week]
    for run in runs {
      open_with_correction(run)
      log_in(run, "payroll")
    }

    replies = simulate(only: [], () => tasks.map(runs, run => send(run, "CUTOFF {run}")))
    expect replies.count(reply => releases_correction(reply)) == 1
    expect replies.count(reply => reply.contains("WHY north PAGE 1 1 unpaid W1")) == 1
  })
}

test "whatever fails, a correction is released whole or not at all, and only once" {
  with_server(() => {
    pay_w1()
    before = first_run_answers("payroll")
    open_with_correction(next_week)
    reply = simulate(() => send("payroll", "CUTOFF {next_week}"))

    log_in("after", "payroll")
    lines = send("after", "LINES {next_week} north")
    expect lines == corrected_lines or (lines == "ERR not_released" and not reply.starts_with("OK"))
    expect releases_correction(send("after", "CUTOFF {next_week}"))
    expect send("after", "LINES {next_week} north") == corrected_lines
    expect first_run_answers("after") == before
  })
}

// ## Lookups

const before_correction = """
  OK 1 8.00 12000
  RUN 2027-01-10 north 1 8.00 12000
  LINE W1 2027-01-04 09:00 8.00 12000 ACME 1 1
  END
  """

const after_correction = """
  OK 3 7.50 11250
  RUN 2027-01-10 north 1 8.00 12000
  LINE W1 2027-01-04 09:00 8.00 12000 ACME 1 1
  RUN 2027-01-17 north 2 -0.50 -750
  REVERSAL W1 2027-01-04 09:00 -8.00 -12000 ACME 1 1 2027-01-10
  LINE W1 2027-01-04 09:00 7.50 11250 ACME 2 1
  END
  """

test "lookups that race a cutoff have all of its rows or none, and a restart loses none" {
  with_server(() => {
    pay_w1()
    open_with_correction(next_week)
    log_in("clerk", "payroll")
    (cutoff, lookups) = simulate(
      only: [],
      () => tasks.all(
        () => send("payroll", "CUTOFF {next_week}"),
        () => tasks.map(["clerk", "north"], name => send(name, "WORKER W1")),
      ),
    )

    expect releases_correction(cutoff)
    expect lookups.all(reply => reply == before_correction or reply == after_correction)

    restart()
    for name in ["payroll", "north"] { expect send(name, "WORKER W1") == after_correction }
    expect send("south", "WORKER W1") == "OK 0 0.00 0\nEND"
  })
}

test "a bad lookup leaves the connection usable" {
  with_server(() => {
    pay_w1()
    for request in ["WORKER", "WORKER w1", "WORKER W1 W10", "WORKER {"W".repeat(33)}"] {
      expect send("north", request) == "ERR bad_arguments"
    }

    expect send("north", "WORKER W1") == before_correction
  })
}

// ## Sections that are overtaken while they arrive

// Sends all of the section but its END, and lets a second pass.
fn begin(connection: Str, section: Str) {
  expect write_bytes(connection, section.trim_suffix("END"), 1s).bytes().is_empty()
}

test "an unfinished page doesn't replace its correction, but may repeat it" {
  with_server(() => {
    send_all("payroll", ["OPEN {week}"])
    [cover, original, declaration] = one_page_file([w1_line]) else panic("it has one page")
    correction = page(1, 1, [w2_line])
    send_all("north", [cover, declaration])
    for index, section in [original, correction, original] {
      log_in("stalled-{index}", "north")
      begin("stalled-{index}", section)
    }

    send_all("north", [correction])
    expect send("stalled-0", "END") == "ERR stale"
    expect send("stalled-1", "END") == "OK"
    expect send("payroll", "CUTOFF {week}").contains("RELEASED north")
    expect send("stalled-2", "END") == "ERR run_closed"
    expect send("stalled-0", "LINES {week} north")
      == "OK 1 8.00 12000\nLINE W2 2027-01-04 09:00 8.00 12000 ACME 1 1\nEND"
  })
}

test "a copy is the same however its numbers are spelled, but not with its lines in another order" {
  with_server(() => {
    send_all("payroll", ["OPEN {week}"])
    lines: List<Text> = [w1_line, w2_line]
    send_all("north", [one_page_file(lines)[0]])
    respelled = lines.map(line => line.replace(" 8 ", " 8.00 "))
    for name in ["respelled", "reordered"] { log_in(name, "north") }
    begin("respelled", page(1, 1, respelled))
    begin("reordered", page(1, 1, respelled.reversed()))

    send_all("north", [page(1, 1, lines)])
    expect send("respelled", "END") == "OK"
    expect send("reordered", "END") == "ERR stale"
  })
}

test "an unfinished cover doesn't bring back a batch that was dropped" {
  with_server(() => {
    send_all("payroll", ["OPEN {next_week}"])
    cover = one_page_file([w1_line], next_week)[0]
    send_all("north", [cover])
    begin("north", cover)

    log_in("other", "north")
    send_all("other", ["DROP {next_week} 1"])
    expect send("north", "END") == "ERR stale"
    expect send("north", "STATUS {next_week} north") == "OK unbalanced\nSEND BRANCH missing\nEND"
  })
}

test "over_quota comes before stale, and stale before resent" {
  with_server(() => {
    open_with_north()
    for name in ["page", "cover"] { log_in(name, "north") }
    many_pages = List.filled(1_000, List<Text>())
    begin("page", page(7, 1, [shift("A", 130)]))
    begin("cover", cover(7, many_pages))

    send_all("north", batch(7, [[shift("A", 100)]]) + batch(9, [[shift("A", 100)]]))
    for number in 11..=19 { send_all("north", [cover(number, many_pages)]) }
    expect send("cover", "END") == "ERR over_quota"
    expect send("page", "END") == "ERR stale"
    expect send("page", page(7, 1, [shift("A", 130)])) == "ERR resent 9"
  })
}

type Few = Int where 1 <= it <= 2

type Part =
  | cover(batch: Few, client: Few, pages: Few)
  | page(batch: Few, number: Few, cents: Few)
  | drop(batch: Few)

type Link = Int where 0 <= it < 3

// A link finishes the section that it has begun before it sends another.
type Move = begin(Link, Part) | whole(Link, Part) | finish(Link) | hang_up(Link)
type Moves = List<Move> where it.size <= 20

// No page balances, so that a status shows which copy of it is stored.
fn Part.request(self) -> Request {
  match self {
    :cover(batch, client, pages) =>
      :cover(batch, :pay, "C{client}", Sums {}, List.filled(pages, Sums {}))
    :page(batch, number, cents) => :page(batch, number, Sheet {
      declared: Sums {},
      entries: [Entry { shift: "W1 2027-01-04 09:00", hours: 8, cents }],
    })
    :drop(batch) => :drop(batch)
  }
}

// North's links, and what the model expects of them.
type Race {
  model: Model = Model { branches: ["north"] },
  links: Links = Links { week, branch: "north" },
}

fn Race.finish(edit self, link: Link) {
  if @links.begun.has("{link}") {
    expect send("{link}", "END") == @links.finish("{link}", edit @model)
  }
}

fn Race.play(edit self, move: Move) {
  match move {
    :begin(link, sent) | :whole(link, sent) => {
      @finish(link)
      @links.begin("{link}", sent.request())
      text = sent.request().text(week)
      if move is :whole(_, _) or sent is :drop(_) {
        expect send("{link}", text) == @links.finish("{link}", edit @model)
      } else {
        begin("{link}", text)
      }
    }
    :finish(link) => @finish(link)
    :hang_up(link) => {
      close("{link}")
      _ = @links.begun.swap_remove("{link}")
      log_in("{link}", "north")
    }
  }

  expect send("north", "STATUS {week} north") == @model.reply("north", week, :status("north"))
}

fn play_moves(moves: [Move]) {
  with_server(() => {
    var race = Race {}
    expect send("payroll", "OPEN {week}") == race.model.reply("payroll", week, :open)
    for link in 0..3 { log_in("{link}", "north") }
    for move in moves { race.play(move) }
    for link in 0..3 { race.play(:finish(link)) }
  })
}

test "sections that arrive on several connections at once get the model's replies" (moves: Moves) {
  play_moves([Move.whole(0, :cover(1, 1, 2)), :whole(0, :cover(2, 1, 2))] + moves)
}

test "a section is stale just when it was overtaken, even if that has since been undone" {
  (cover, shorter, other_client) = (Part.cover(1, 1, 2), Part.cover(1, 1, 1), Part.cover(1, 2, 2))
  (own_page, correction) = (Part.page(1, 2, 1), Part.page(1, 2, 2))
  before: List<Part> = each([], [cover], [cover, correction], [shorter])
  meanwhile: List<Part> = each(
    [cover],
    [shorter],
    [correction],
    [correction, own_page],
    [:page(1, 1, 2)],
    [cover, :drop(1)],
    [:drop(1), cover],
    [cover, :drop(1), cover],
    [other_client],
    [other_client, cover],
    [shorter, cover],
    [correction, shorter, cover],
    [correction, :cover(2, 1, 1), :page(2, 1, 2)],
  )

  unrelated: List<Part> = [:cover(2, 1, 1), :cover(2, 1, 2)]
  play_moves(
    before.map(sent => Move.whole(0, sent))
      + [Move.begin(1, cover), :begin(2, own_page)]
      + (meanwhile + unrelated).map(sent => Move.whole(0, sent))
  )
}

test "of two copies that have both begun and end at once, the one that's confirmed is kept" {
  with_server(() => {
    open_with_north()
    for i in 0..2 {
      log_in("north-{i}", "north")
      begin("north-{i}", page(7, 1, [shift("A", 101 + i)]))
    }

    replies = simulate(only: [], () => tasks.map_index(2, i => send("north-{i}", "END")))
    expect replies.sorted() == ["ERR stale", "OK"]
    kept = if replies[0] == "OK" { 1 } else { 2 }
    expect send("north", "STATUS {week} north").contains("differs 0 0.00 {kept}\n")
  })
}

test "a page that can't be saved makes no other stale, and one that was stale stays so" {
  with_server(() => {
    open_with_north()
    log_in("stalled", "north")
    begin("stalled", page(7, 1, [shift("A", 110)]))
    is_overtaken = each(false, true)
    if is_overtaken { send_all("north", [page(7, 1, [shift("A", 120)])]) }

    set_disk_fault(:full)
    expect send("north", page(7, 1, [shift("A", 130)])) == "ERR not_saved"
    set_disk_fault(:ok)
    expect send("stalled", "END") == if is_overtaken { "ERR stale" } else { "OK" }
  })
}
