import time
import ./timesheet { Shift }
import ./totals { Hours }

const new_year = time.Date { year: 2027, month: 1, day: 1 }
const new_years_eve = time.Date { year: 2026, month: 12, day: 31 }

// A short line, which starts within a few minutes of midnight.
type Minute = Int where -5 <= it <= 5
type Hundredths = Int where 0 <= it <= 10
data Stint { is_other_worker: Bool, minute: Minute, length: Hundredths }

fn Stint.line(self) -> Line {
  shift = Shift {
    worker: if @is_other_worker { "B" } else { "A" },
    date: if @minute < 0 { new_years_eve } else { new_year },
    start: @minute.floor_mod(24 * 60),
  }

  Line { shift, hours: Hours.units(@length), cents: 0 }
}

fn Stint.seconds(self) -> Set<Int> { Set.of(List.filled_by(@length * 36, i => @minute * 60 + i)) }

test "of the worker's other shifts that share a second with a line, the first to start is found" (
  stints: List<Stint>,
  asked: Stint,
) {
  var all = List<PlacedLine>(), sharing = List<(Int, PlacedLine)>()
  for index, stint in stints {
    placed = PlacedLine { line: stint.line(), week: new_year, batch: 1, page: index + 1 }
    all.push(placed)
    if stint.is_other_worker == asked.is_other_worker
        and stint.minute != asked.minute
        and stint.seconds().has_any(asked.seconds()) {
      sharing.push((stint.minute, placed))
    }
  }

  expect Timeline.of(all).first_overlap(asked.line())
    == sharing.min_by(each => each.0).map(each => each.1)
}
