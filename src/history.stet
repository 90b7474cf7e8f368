// When a branch's pages and covers last changed, so that a copy which was overtaken while it
// arrived can be refused. Comparing what's stored wouldn't do, since a change can be undone.
// staleness.stet describes the whole rule.
import ./timesheet { BatchNumber, PageNumber, Week }

// A DROP changes the whole batch, and so does a new client.
pub type Part = cover | page(PageNumber) | whole_batch

// What a request changes in its branch's files.
pub data Spot { week: Week, batch: BatchNumber, part: Part }

pub fn Spot.whole_batch(self) -> Spot { Spot { ..self, part: :whole_batch } }

pub fn Spot.is_within(self, changed: Spot) -> Bool { changed == self or changed == @whole_batch() }

// How things stood when the server read a request's first line: how many of its branch's changes
// had been saved, and which of its sections were unfinished.
pub data Baseline { changes: Int, unfinished: List<Spot> }

// One branch's changes are numbered from 1. `latest` has only those that may still be asked about.
pub type History { pub readonly changes: Int = 0, latest: Map<Spot, Int> = Map() }

pub History is Equal

pub fn History.new() -> History { History {} }

pub fn History.has_changed(self, spot: Spot, since: Int) -> Bool {
  (@latest.get(spot) is some(number) and number > since)
    or (@latest.get(spot.whole_batch()) is some(whole) and whole > since)
}

// `baseline` is that of the request that made the change.
pub fn History.record(edit self, changed: Spot, baseline: Baseline) {
  claim @changes == old @changes + 1 and @has_changed(changed, old @changes)

  // For any section that was unfinished at `baseline`, or has begun since, nothing is forgotten.
  claim every spot: Spot {
    every since: Int {
      if since <= old @changes and (baseline.unfinished.has(spot) or since >= baseline.changes) {
        @has_changed(spot, since)
          == (spot.is_within(changed) or (old self).has_changed(spot, since))
      }
    }
  }

  // Dropped batches use no quota, so without this they could fill the server's memory.
  @latest.retain((earlier, number) => {
    number > baseline.changes or baseline.unfinished.any(spot => spot.is_within(earlier))
  })

  @changes += 1
  @latest[changed] = @changes
}

test "a history stays small while a section is stalled, and remembers what overtook it" {
  week = Week { year: 2027, month: 1, day: 10 }
  stalled = Spot { week, batch: 1, part: :page(1) }
  var history = History.new()
  for batch in 1..=1_000 {
    baseline = Baseline { changes: history.changes, unfinished: [stalled] }
    history.record(Spot { week, batch, part: :whole_batch }, baseline)
  }

  expect history.latest.size == 2
  expect history.has_changed(stalled, since: 0) and not history.has_changed(stalled, since: 1)
}
