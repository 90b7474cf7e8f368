// Finds the released lines that a file could overlap, without reading all that's ever been paid.
part of state

const max_days_per_line = 7

data Dates { first: time.Date, last: time.Date }

// When each worker's shifts start. It's by month, so that one old line doesn't bring in all since.
type Worked = Map<(Code, time.YearMonth), Dates>

fn dates_worked(shifts: [Shift]) -> Worked {
  var worked = Worked()
  for Shift { worker, date, .. } in shifts {
    edit dates =
      worked.get_or_insert((worker, date.year_month()), Dates { first: date, last: date })
    if date < dates.first { dates.first = date }
    if date > dates.last { dates.last = date }
  }

  worked
}

// The dates that a line could start on, if it overlaps one that starts on these.
fn Dates.widened(self) -> Dates {
  Dates {
    first: @first.plus_days(-max_days_per_line) else time.Date { year: 0, month: 1, day: 1 },
    last: @last.plus_days(max_days_per_line) else time.Date { year: 9999, month: 12, day: 31 },
  }
}

fn State.released_on(self, dates: Dates, branch: BranchName, worker: Code) -> List<PlacedLine> {
  @payments.all()
    .from(Shift { worker, date: dates.first, start: 0 })
    .through(Shift { worker, date: dates.last, start: 24 * 60 - 1 })
    .values()
    .filter(payment => payment.place.branch == branch)
    .map(payment => payment.placed_line())
}

fn State.released_near(self, file: BranchFile) -> List<PlacedLine> {
  var released = List<PlacedLine>()
  for (worker, _), dates in dates_worked(file.shifts()) {
    released.append(@released_on(dates.widened(), file.branch, worker))
  }

  released
}
