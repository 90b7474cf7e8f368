// Helpers for tests that run the real main on a simulated network, disk and clock.
import server/scenarios { close, power_loss, start, write_bytes }
import ./main
import ./samples { batch, header, shift, week }

pub fn token_of(name: Str) -> Text { "{name}-0123456789abcdef" }

pub fn tokens_for(names: [Str]) -> Text {
  "TOKENS={names.map(name => "{name}:{token_of(name)}").join(",")}"
}

// Starts the server with this setting of TOKENS.
pub fn with_tokens(setting: Str, scenario: fn()) {
  scenarios.run(main.main, settings: ["--listen", "127.0.0.1:8090", setting], () => scenario())
}

// Starts the server, with a connection for each caller that's named after them.
pub fn with_server(scenario: fn()) {
  with_tokens(tokens_for(["payroll", "north", "south"]), () => {
    log_everyone_in()
    scenario()
  })
}

fn log_everyone_in() {
  for name in ["payroll", "north", "south"] { log_in(name, name) }
}

// A connection from before a restart is dead, and has to be closed before its name is used again.
pub fn restart() {
  power_loss()
  start([])
  for name in ["payroll", "north", "south"] { close(name) }
  log_everyone_in()
}

pub fn log_in(connection: Str, name: Str) {
  expect send(connection, "LOGIN {token_of(name)}") == "OK {name}"
}

// Sends a request on the named connection, which stays open. Returns the reply, which is empty if
// there wasn't one.
pub fn send(connection: Str, request: Str) -> Text {
  write_bytes(connection, "{request}\n", 10s).bytes().utf8_lossy().trim_end()
}

pub fn send_all(connection: Str, requests: [Text]) {
  for request in requests { expect send(connection, request) == "OK" }
}

// Sends all of the section but its END, and lets a second pass.
pub fn begin(connection: Str, section: Str) {
  expect write_bytes(connection, section.trim_suffix("END"), 1s).bytes().is_empty()
}

// Expects that the text gets just this reply, and that the server then closes the connection.
pub fn expect_last_reply(connection: Str, text: Str, expected: Str) {
  reply = write_bytes(connection, text, 1s)
  expect reply.bytes().utf8_lossy() == expected
  expect reply.is_closed()
}

// Opens a run, in which north sends all of a file that pays A 100 cents.
pub fn open_with_north(run: Str = week) {
  expect send("payroll", "OPEN {run}") == "OK"
  send_all("north", batch(7, [[shift("A", 100)]], run) + [header(1, [shift("A", 100)], run)])
}
