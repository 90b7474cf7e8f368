// Plays README.md's examples on a new server.
import server/scenarios
import ./scenes { send, with_tokens }

with scenarios

const readme: [u8] = embed "../README.md"

// Both have a line feed after each line.
data Exchange { request: Text = "", reply: Text = "" }

// An example's lines are indented, and those of a reply begin with "< ".
fn exchanges_in(text: Str) -> List<Exchange> {
  var exchanges = List<Exchange>(), current = Exchange {}
  for line in text.lines() {
    shown = line.strip_prefix("    ") else continue
    if shown.strip_prefix("< ") is some(reply) {
      current.reply.add("{reply}\n")
    } else {
      if not current.reply.is_empty() { exchanges.push(replace(edit current, Exchange {})) }
      current.request.add("{shown}\n")
    }
  }

  exchanges + [current]
}

fn between(text: Str, opening: Str, closing: Str) -> Text {
  rest = text.cut_text(opening).1 else panic("README.md doesn't have that text")
  rest.cut_text(closing).0
}

test "README.md's examples run as shown, in order" {
  text = readme.utf8_lossy()
  with_tokens(between(text, "    export ", "\n"), () => {
    var logins = 0
    for exchange in exchanges_in(between(text, "\n## Running a week's pay\n", "\n## ")) {
      if exchange.request.starts_with("LOGIN") { logins += 1 }
      expect send("connection-{logins}", exchange.request.trim_end()) == exchange.reply.trim_end()
    }
  })
}
