// Who may log in to the running server, and on how many connections.
import tasks
import server/scenarios { checkpoint, close, power_loss, start, write_bytes }
import ./main
import ./samples { one_page_file, w1_line, week }
import ./scenes { expect_last_reply, log_in, send, send_all, token_of, tokens_for, with_server }

with scenarios

// ## Tokens

test "nothing is done without a valid token, and a branch can't open a run" {
  with_server(() => {
    expect_last_reply("stranger", "OPEN 2027-01-10\n", "ERR login_first\n")
    expect_last_reply("guesser", "LOGIN payroll\nOPEN 2027-01-10\n", "ERR bad_token\n")
    expect send("north", "OPEN 2027-01-10") == "ERR forbidden"
    expect send("payroll", "OPEN 2027-01-10") == "OK"
  })
}

test "the server doesn't start without a token for payroll, or with a bad name for a branch" {
  tokens = each("north:{token_of("a")}", "payroll:{token_of("a")},North End:{token_of("b")}")
  scenarios.run(main.main, autostart: false, settings: ["--listen", "127.0.0.1:8090"], () => {
    since = checkpoint()
    start(["TOKENS={tokens}"])
    expect since.exit_codes() == [2]
  })
}

test "a branch that loses its token is still released, and one that gains a token isn't expected" {
  with_server(() => {
    send_all("payroll", ["OPEN {week}"])
    send_all("south", one_page_file([w1_line]))
    power_loss()
    start([tokens_for(["payroll", "north", "west"])])

    expect_last_reply("revoked", "LOGIN {token_of("south")}\n", "ERR bad_token\n")
    log_in("west", "west")
    expect send("west", "STATUS {week} west") == "ERR no_such_branch"
    log_in("after", "payroll")
    expect send("after", "CUTOFF {week}") == """
      OK 1 8.00 12000
      HELD north 0 0.00 0
      WHY north BRANCH missing
      RELEASED south 1 8.00 12000
      END
      """
  })
}

// ## How many may log in

type Who = payroll | north | south
type Crowd = Int where 1 <= it <= 20

type Ending =
  | hang_up
  | hang_up_in_a_page
  | hang_up_before_the_reply
  | unknown_command
  | too_long
  | stall

type Event = log_in(Who, Crowd) | end_one(Who, Ending) | all_fall_silent
type Events = List<Event> where it.size <= 8

// The names of the connections that are logged in.
type Sessions { open: Map<Who, List<Text>>, tries: Int = 0 }

// The logins are all sent at once.
fn Sessions.log_in(edit self, who: Who, crowd: Crowd) {
  names = List.filled_by(crowd, i => "{who}-{@tries + i}")
  @tries += crowd
  replies = tasks.map(names, name => write_bytes(name, "LOGIN {token_of(who.name)}\n", 10s))

  wanted = @open[who].size + crowd
  for index, reply in replies {
    expect reply.bytes().utf8_lossy() == if reply.is_closed() { "ERR busy\n" } else { "OK {who}\n" }
    if not reply.is_closed() { @open[who].push(names[index]) }
  }

  expect @open[who].size == if who is :payroll { wanted } else { min(wanted, 16) }
}

fn end(connection: Str, ending: Ending) {
  match ending {
    :hang_up => close(connection)
    :hang_up_in_a_page => {
      expect send(connection, "PAGE {week} 7 1 1 8 100") == ""
      close(connection)
    }
    :hang_up_before_the_reply => {
      _ = write_bytes(connection, "STATUS {week} north\n", 0s)
      close(connection)
    }
    :unknown_command => expect_last_reply(connection, "HELLO\n", "ERR unknown_command\n")
    :too_long => expect_last_reply(connection, "A".repeat(300), "ERR too_long\n")
    :stall => expect write_bytes(connection, "STATUS", 2m).is_closed()
  }

  scenarios.wait(100ms)  // for the server to hear of it
}

fn Sessions.play(edit self, event: Event) {
  match event {
    :log_in(who, crowd) => @log_in(who, crowd)
    :end_one(who, ending) => if @open[who].pop() is some(name) { end(name, ending) }
    :all_fall_silent => {
      scenarios.wait(6m)
      for who in Who.all { @open[who].clear() }
    }
  }

  // Those that are logged in go on working.
  for who, names in @open {
    replies = tasks.map(names, name => send(name, "STATUS {week} {who}"))
    expect replies.all(reply => reply == "ERR no_such_run")
  }
}

fn play_events(events: [Event]) {
  with_server(() => {
    var sessions = Sessions { open: Map.of(Who.all, who => (who, List.filled(1, "{who}"))) }
    for event in events { sessions.play(event) }
  })
}

test "a login is refused just when its branch has 16 connections that haven't ended" (
  events: Events,
) {
  play_events(events + Who.all.map(who => Event.log_in(who, 20)))
}

test "a full branch has one place again when a connection ends, however it ends" {
  play_events([:log_in(:north, 20), :end_one(:north, each(Ending.all)), :log_in(:north, 2)])
}
