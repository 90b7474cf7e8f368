// Each test plays a generated history again with a difference that south shouldn't be able to see.
// South shares shifts with both of the other offices.
import ./model { Entry, Header, Request, Sheet, Sums }
import ./state { State }
import ./trials { history_of, Step }

// Every line gets other hours and other pay, and the totals follow, so the same pages balance.
fn other_entry(entry: Entry) -> Entry {
  Entry { ..entry, hours: entry.hours * 3 + 1, cents: entry.cents * 7 + 13 }
}

fn other_sums(sums: Sums) -> Sums {
  hours = sums.hours * 3 + model.Hours.units(100 * sums.lines)
  Sums { ..sums, hours, cents: sums.cents * 7 + 13 * sums.lines }
}

fn with_other_pay(request: Request) -> Request {
  match request {
    :header(header) => :header(Header { ..header, declared: other_sums(header.declared) })
    :cover(batch, client, declared, listed) =>
      :cover(batch, "{client}-2", other_sums(declared), listed.map(other_sums))
    :page(batch, number, Sheet { declared, entries }) => :page(batch, number, Sheet {
      declared: other_sums(declared),
      entries: entries.map(other_entry),
    })
    :open | :drop(_) | :status(_) | :cutoff | :lines(_) => request
  }
}

test "no reply to a branch depends on the other branches' hours, pay or clients" (
  steps: List<Step>,
) {
  var state = State.new()
  for past in history_of(steps) {
    if past.name == "south" {
      expect trials.send(edit state, past.name, past.week, past.request) == past.reply
    } else {
      _ = trials.send(edit state, past.name, past.week, with_other_pay(past.request))
    }
  }
}

// None of south's workers has a code that begins with X.
fn with_other_shifts(request: Request) -> Request {
  :page(batch, number, sheet) = request else return request
  entries = sheet.entries.map(entry => Entry { ..entry, shift: "X-{entry.shift}" })
  :page(batch, number, Sheet { ..sheet, entries })
}

test "branches that share no shift with it make no difference to a branch's replies" (
  steps: List<Step>,
) {
  var together = State.new(), alone = State.new()
  for past in history_of(steps) {
    if past.name == "south" or past.name == "payroll" {
      reply = trials.send(edit together, past.name, past.week, past.request)
      reply_alone = trials.send(edit alone, past.name, past.week, past.request)
      if past.name == "south" { expect reply == reply_alone }
    } else {
      _ = trials.send(edit together, past.name, past.week, with_other_shifts(past.request))
    }
  }
}
