// Each test plays a generated history again with a difference that south shouldn't be able to see.
// South shares shifts with both of the other offices.
import ./in_memory { send_request }
import ./model { Entry, Header, Request, Sheet, Sums }
import ./state { State }
import ./trials { history_of, Step }

// Every line gets other pay, and may get other hours. The totals follow, so the same pages balance.
data Disguise { changes_hours: Bool }

fn Disguise.entry(self, entry: Entry) -> Entry {
  Sums { hours, cents, .. } = @sums(model.sums_of([entry]))
  Entry { ..entry, hours, cents }
}

fn Disguise.sums(self, sums: Sums, reversal_lines: Int = 0) -> Sums {
  net_lines = sums.lines - 2 * reversal_lines
  hours = if @changes_hours {
    sums.hours * 3 + model.Hours.units(100 * net_lines)
  } else {
    sums.hours
  }

  Sums { ..sums, hours, cents: sums.cents * 7 + 13 * net_lines }
}

fn Disguise.request(self, request: Request) -> Request {
  match request {
    :header(header) =>
      :header(Header { ..header, declared: @sums(header.declared, header.reversal_lines) })
    :cover(batch, kind, client, declared, listed) =>
      :cover(batch, kind, "{client}-2", @sums(declared), listed.map(sums => @sums(sums)))
    :page(batch, number, Sheet { declared, entries }) => :page(batch, number, Sheet {
      declared: @sums(declared),
      entries: entries.map(entry => @entry(entry)),
    })
    :open | :drop(_) | :status(_) | :cutoff | :lines(_) | :worker(_) => request
  }
}

fn released_by(cutoff: Str) -> List<Str> {
  ["north", "south", "west"].filter(branch => cutoff.contains("RELEASED {branch} "))
}

fn compare_in_disguise(steps: [Step]) {
  disguise = Disguise { changes_hours: each(false, true) }
  var state = State.new()
  for past in history_of(steps) {
    if past.name == "south" {
      expect send_request(edit state, past.name, past.week, past.request) == past.reply
      continue
    }

    // A branch that's held for an overlap has no shift paid, and south can see that from then on.
    reply = send_request(edit state, past.name, past.week, disguise.request(past.request))
    if released_by(reply) != released_by(past.reply) {
      expect disguise.changes_hours and reply.contains(" overlaps ")
      expect released_by(reply).has("south") == released_by(past.reply).has("south")
      return
    }
  }
}

test "no reply to a branch depends on the others' pay or clients, or on hours that don't hold them" (
  steps: List<Step>,
) {
  compare_in_disguise(steps)
}

test "hours that hold another branch don't show before its cutoff" {
  compare_in_disguise(trials.near_overlap())
}

// None of south's workers has a code that begins with X.
fn with_other_shifts(request: Request) -> Request {
  :page(batch, number, sheet) = request else return request
  entries = sheet.entries.map(entry => Entry { ..entry, shift: "X-{entry.shift}" })
  :page(batch, number, Sheet { ..sheet, entries })
}

test "branches that share no shift with it make no difference to a branch's replies" (
  steps: List<Step>,
) {
  var together = State.new(), alone = State.new()
  for past in history_of(steps) {
    if past.name == "south" or past.name == "payroll" {
      reply = send_request(edit together, past.name, past.week, past.request)
      reply_alone = send_request(edit alone, past.name, past.week, past.request)
      if past.name == "south" { expect reply == reply_alone }
    } else {
      _ = send_request(edit together, past.name, past.week, with_other_shifts(past.request))
    }
  }
}
