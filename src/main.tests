// These tests run the real main on a simulated network, disk and clock.
import server/scenarios { power_loss, start, write_bytes }

with scenarios

fn with_server(scenario: fn()) {
  scenarios.run(main, settings: ["--listen", "127.0.0.1:8090"], scenario)
}

// Sends a request on the named connection, which stays open. Returns the reply, which is empty if
// there wasn't one.
fn send(connection: Str, request: Str) -> Text {
  write_bytes(connection, "{request}\n", 10s).bytes().utf8_lossy().trim_end()
}

test "a run is opened once, and survives a power failure" {
  with_server(() => {
    expect send("before", "OPEN 2027-02-30") == "ERR bad_arguments"
    expect send("before", "OPEN 2027-01-10") == "OK"
    power_loss()
    start([])
    expect send("after", "OPEN 2027-01-10") == "ERR run_exists"
  })
}

test "a line that isn't a command closes the connection, and the lines after it aren't run" {
  with_server(() => {
    reply = write_bytes("stranger", "HELLO\nOPEN 2027-01-10\n", 1s)
    expect reply.bytes() == "ERR unknown_command\n"
    expect reply.is_closed()
    expect send("client", "OPEN 2027-01-10") == "OK"
  })
}
