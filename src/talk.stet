// Handles one connection. A write gets its reply only once it's safely on disk.
import cores
import error
import net
import server/auth_throttle
import server/listener
import server/rules
import server/slots
import ./access { Accounts, Caller }
import ./commands
import ./protocol { Request }
import ./rejection { Rejection }
import ./state { database }
import ./unfinished { Pending }

const max_line_size = 256
const branch_connections = slots.Limit { name: "branch connections", max_per_key: 16 }

pub const options: listener.Options = listener.Options {
  idle_timeout: 5m,
  request_read_timeout: 1m,
  shutdown_timeout: 4s,
  memory_per_connection: 512 << 10,  // This fits the longest body.
}

pub fn handle_connection(edit connection: listener.Connection, accounts: Accounts) {
  // **Callers.** Each request is carried out for whoever logged in on this connection.
  claim before respond(acting, _, _, _) {
    last identify returned some(logged_in) and logged_in == acting
  }

  // **Logins.** A connection that's over isn't left for the listener to close, since that lets it
  // keep its place for seconds if the client goes on writing.
  claim if succeeds { Net.close called }

  if identify(edit connection, accounts) is some(caller) {
    admit(edit connection, caller, accounts)
  }

  Net.close(connection.socket)
}

fn admit(edit connection: listener.Connection, caller: Caller, accounts: Accounts) {
  :branch(branch) = caller else return serve(edit connection, caller, accounts)

  // If the server is full, a branch's idle connection makes way, so that it can't shut others out.
  connection.evict_when_full = :any_idle
  served = slots.try_run(branch_connections, branch, () => serve(edit connection, caller, accounts))
  if served is none { refuse(edit connection, "busy") }
}

// Sends a connection's last reply.
fn refuse(edit connection: listener.Connection, reason: Str) {
  connection.send("ERR {reason}\n")
  connection.flush()
}

// Confirms the login, and answers requests until the connection ends. Even the last reply is sent
// from here, so that a client who won't read it still counts among its branch's connections.
fn serve(edit connection: listener.Connection, caller: Caller, accounts: Accounts) {
  connection.send("OK {caller.token_name()}\n")
  answer_requests(edit connection, caller, accounts) catch :too_long {
    refuse(edit connection, "too_long")
  }
}

fn answer_requests(edit connection: listener.Connection, caller: Caller, accounts: Accounts) {
  loop {
    connection.mark_idle()  // A shutdown doesn't wait for a connection that is between requests.
    line = connection.read_line(max_line_size)
    pending = unfinished.begin(caller, line)  // Other connections act while the body arrives.
    var body = List<List<u8>>()
    if protocol.max_body_lines(line) is some(limit) { body = read_body(edit connection, limit) }

    reply = respond(caller, protocol.parse(line, body), pending, accounts) catch e {
      match e {
        // The client may be speaking another protocol, so its later lines mustn't run as commands.
        Rejection(:unknown_command) => return refuse(edit connection, "unknown_command")
        Rejection(reason) => reason.reply()
        error.Error(failure) => {
          Log.line("can't save a change: {failure}")
          if failure.had_no_effect() { "ERR not_saved" } else { "ERR maybe_saved" }
        }
      }
    }

    connection.send("{reply}\n")
  }
}

// Reads the first line. Unless it's a LOGIN with a valid token, refuses it and returns none.
fn identify(edit connection: listener.Connection, accounts: Accounts) -> Caller? {
  connection.mark_idle()
  line = connection.read_line(max_line_size)
  token = protocol.parse_login(line) else {
    refuse(edit connection, "login_first")
    return none
  }

  match auth_throttle.verify_token_text(connection.socket, token, accounts.tokens) {
    :valid(name) => return accounts.caller(name)
    :invalid => refuse(edit connection, "bad_token")
    :try_later => refuse(edit connection, "busy")
  }

  none
}

// The whole body is read before any of it is judged, so a bad line can't be taken for a command.
fn read_body(edit connection: listener.Connection, max_lines: Int) -> List<List<u8>> {
  var body = List<List<u8>>()
  loop {
    line = connection.read_line(max_line_size)
    if protocol.ends_body(line) { return body }
    if body.size == max_lines { fail listener.EndReason.too_long }
    body.push(line)
  }
}

fn respond(caller: Caller, request: Request, pending: Pending?, accounts: Accounts) -> Text {
  proved require caller is :payroll or pending is not none

  claim before commands.apply(_, acting, given, _, _) {
    acting == caller and request == :command(given)
  }

  claim before commands.answer(_, acting, asked) { acting == caller and request == :query(asked) }

  match request {
    :query(query) => {
      // A status audits the whole run, which can take seconds. This lets other clients go on
      // meanwhile.
      saved = database.state()
      cores.compute(() => commands.answer(saved, caller, query)) else "ERR busy"
    }
    :command(command) => database.change(rules.no_caller(), (state, _) => {
      commands.apply(edit state, caller, command, pending?.baseline, accounts.branches)
    })
  }
}

// The listener calls this whenever a connection ends, unless handle_connection returned normally.
// It's left to close just those that keep nobody out: one that has no place, or any at a shutdown.
pub fn send_goodbye(socket: net.Conn, reason: listener.EndReason) {
  match reason {
    :full => _ = Net.write(socket, "ERR busy\n")
    :too_long => {
      _ = Net.write(socket, "ERR too_long\n")
      Net.close(socket)
    }
    :idle | :closed => Net.close(socket)
    :stopped(_) | :aborted => net.reset(socket)
    :draining => {}
  }
}
