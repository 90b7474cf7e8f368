// Helpers for tests that send requests straight to a State, with no connection and no disk.
import ./access { Caller }
import ./commands
import ./history { Baseline }
import ./model
import ./protocol
import ./samples { week, whole_file, SampleBatch }
import ./state { State }

pub const north: Caller = :branch("north")
pub const south: Caller = :branch("south")

// Handles a request as talk.stet does, so one that's refused changes nothing.
pub fn send(edit state: State, caller: Caller, text: Str) -> Text {
  lines = text.lines().map(line => copy line.bytes)
  body = lines[1..].filter(line => not protocol.ends_body(line))
  var draft = copy state
  reply = respond(edit draft, caller, lines[0], body) catch reason { return reason.reply() }
  state = draft
  reply
}

fn respond(edit state: State, caller: Caller, line: [u8], body: [List<u8>]) -> Text {
  baseline: Baseline? = match caller {
    :payroll => none
    :branch(branch) => Baseline { changes: state.history_of(branch).changes, unfinished: [] }
  }

  match protocol.parse(line, body) {
    :command(command) => commands.apply(edit state, caller, command, baseline, ["north", "south"])
    :query(query) => commands.answer(state, caller, query)
  }
}

// `name` is the caller's.
pub fn send_request(edit state: State, name: Str, run: Str, request: model.Request) -> Text {
  caller: Caller = if name == "payroll" { :payroll } else { :branch(name) }
  send(edit state, caller, request.text(run))
}

pub fn opened(runs: [Str] = [week]) -> State {
  var state = State.new()
  send_all(edit state, :payroll, runs.map(run => "OPEN {run}"))
  state
}

pub fn send_all(edit state: State, caller: Caller, sections: [Text]) {
  for section in sections { expect send(edit state, caller, section) == "OK" }
}

// The lines of a branch's status, apart from its list of batches and the END.
pub fn status(edit state: State, branch: Str, run: Str = week) -> List<Text> {
  reply = send(edit state, :payroll, "STATUS {run} {branch}")
  reply.lines()
    .filter(
      line => not line.starts_with("BATCH") and not line.starts_with("REVERSE") and line != "END"
    )
    .map(line => copy line)
}

pub fn cut_off(edit state: State, run: Str = week) -> Text {
  send(edit state, :payroll, "CUTOFF {run}")
}

// North sends a file of these batches, and the run's cutoff has to release it.
pub fn release_north(edit state: State, batches: [SampleBatch], run: Str) {
  send_all(edit state, north, whole_file(batches, run))
  expect cut_off(edit state, run).contains("RELEASED north")
}

// The run's cutoff has to hold nobody.
pub fn release_everyone(edit state: State, run: Str) {
  reply = cut_off(edit state, run)
  expect reply.starts_with("OK") and not reply.contains("HELD")
}
