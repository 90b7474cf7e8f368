// These tests run the real main on a simulated network, disk and clock.
import server/scenarios { checkpoint, close, power_loss, start, write_bytes }

with scenarios

fn token_of(name: Str) -> Text { "{name}-0123456789abcdef" }

// Starts the server, with a connection for each caller that's named after them.
fn with_server(scenario: fn()) {
  tokens = ["payroll", "north", "south"].map(name => "{name}:{token_of(name)}").join(",")
  scenarios.run(main, settings: ["--listen", "127.0.0.1:8090", "TOKENS={tokens}"], () => {
    log_everyone_in()
    scenario()
  })
}

fn log_everyone_in() {
  for name in ["payroll", "north", "south"] { log_in(name, name) }
}

// A connection from before a restart is dead, and has to be closed before its name is used again.
fn reconnect_everyone() {
  for name in ["payroll", "north", "south"] { close(name) }
  log_everyone_in()
}

fn log_in(connection: Str, name: Str) {
  expect send(connection, "LOGIN {token_of(name)}") == "OK {name}"
}

// Sends a request on the named connection, which stays open. Returns the reply, which is empty if
// there wasn't one.
fn send(connection: Str, request: Str) -> Text {
  write_bytes(connection, "{request}\n", 10s).bytes().utf8_lossy().trim_end()
}

// Expects that the text gets just this reply, and that the server then closes the connection.
fn expect_last_reply(connection: Str, text: Str, expected: Str) {
  reply = write_bytes(connection, text, 1s)
  expect reply.bytes().utf8_lossy() == expected
  expect reply.is_closed()
}

test "a run is opened once, and survives a power failure" {
  with_server(() => {
    expect send("payroll", "OPEN 2027-02-30") == "ERR bad_arguments"
    expect send("payroll", "OPEN 2027-01-10") == "OK"
    power_loss()
    start([])
    reconnect_everyone()
    expect send("payroll", "OPEN 2027-01-10") == "ERR run_exists"
  })
}

test "a line that isn't a command closes the connection, and the lines after it aren't run" {
  with_server(() => {
    expect_last_reply("payroll", "HELLO\nOPEN 2027-01-10\n", "ERR unknown_command\n")
    log_in("payroll", "payroll")
    expect send("payroll", "OPEN 2027-01-10") == "OK"
  })
}

test "nothing is done without a valid token, and a branch can't open a run" {
  with_server(() => {
    expect_last_reply("stranger", "OPEN 2027-01-10\n", "ERR login_first\n")
    expect_last_reply("guesser", "LOGIN payroll\nOPEN 2027-01-10\n", "ERR bad_token\n")
    expect send("north", "OPEN 2027-01-10") == "ERR forbidden"
    expect send("payroll", "OPEN 2027-01-10") == "OK"
  })
}

test "the server doesn't start without a token for payroll, or with a bad name for a branch" {
  tokens = each("north:{token_of("a")}", "payroll:{token_of("a")},North End:{token_of("b")}")
  scenarios.run(main, autostart: false, settings: ["--listen", "127.0.0.1:8090"], () => {
    since = checkpoint()
    start(["TOKENS={tokens}"])
    expect since.exit_codes() == [2]
  })
}

test "a section needs its run and its cover, and a bad one leaves the connection usable" {
  with_server(() => {
    cover = "BATCH 2027-01-10 7 ACME 1 8 100\n1 8 100\nEND"
    body = "W1 2027-01-04 09:00 8 100\nEND"
    expect send("north", cover) == "ERR no_such_run"
    expect send("payroll", "OPEN 2027-01-10") == "OK"
    expect send("payroll", cover) == "ERR forbidden"
    expect send("north", cover) == "OK"

    expect send("south", "PAGE 2027-01-10 7 1 1 8 100\n{body}") == "ERR no_such_batch"
    expect send("south", "DROP 2027-01-10 7") == "ERR no_such_batch"
    expect send("north", "PAGE 2027-01-10 7 2 1 8 100\n{body}") == "ERR no_such_page"
    expect send("north", "PAGE 2027-01-10 7\n{body}") == "ERR bad_arguments"
    expect send("north", "PAGE 2027-01-10 7 1 1 8 100\nDROP 2027-01-10 7\nEND") == "ERR bad_line 1"
    expect send("north", "PAGE 2027-01-10 7 1 1 8 100\n{body}") == "OK"
  })
}

test "a page that's too long closes the connection" {
  with_server(() => {
    lines = "W1 2027-01-04 09:00 8 100\n".repeat(501)
    expect_last_reply("north", "PAGE 2027-01-10 7 1 1 8 100\n{lines}END\n", "ERR too_long\n")
  })
}
