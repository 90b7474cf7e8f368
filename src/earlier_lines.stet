// Finds the released lines that a file could overlap, without reading all that's ever been paid.
part of state

const max_days_per_line = 7
const first_date = time.Date { year: 0, month: 1, day: 1 }
const last_date = time.Date { year: 9999, month: 12, day: 31 }

// ## Which dates to read

data Dates { first: time.Date, last: time.Date }

spec fn Dates.has(self, date: time.Date) -> Bool {
  @first.day_number() <= date.day_number() <= @last.day_number()
}

// The dates that each worker's shifts start on. They're kept by month, so that one old line doesn't
// have every payment since then read.
type Worked = Map<(Code, time.YearMonth), Dates>

spec fn is_among(shift: Shift, worked: Worked) -> Bool {
  worked.get((shift.worker, shift.date.year_month())) is some(dates) and dates.has(shift.date)
}

fn dates_worked(shifts: [Shift]) -> Worked {
  claim every shift in shifts { is_among(shift, result) }

  var worked = Worked()
  for done, shift in shifts {
    invariant every i in 0..done { is_among(shifts[i], worked) }

    Shift { worker, date, .. } = shift
    edit dates =
      worked.get_or_insert((worker, date.year_month()), Dates { first: date, last: date })
    if date.is_before(dates.first) { dates.first = date }
    if date.is_after(dates.last) { dates.last = date }
  }

  worked
}

// The dates that a line could start on, if it overlaps one that starts on these.
fn Dates.widened(self) -> Dates {
  claim every date: time.Date {
    if @first.day_number() - max_days_per_line
        <= date.day_number()
        <= @last.day_number() + max_days_per_line {
      result.has(date)
    }
  }

  Dates {
    first: @first.plus_days(-max_days_per_line) else first_date,
    last: @last.plus_days(max_days_per_line) else last_date,
  }
}

// ## Reading them

fn State.payments_between(self, first: Shift, last: Shift) -> List<Payment> {
  claim every payment in result {
    any shift: Shift { @payments.row(shift) == payment }
  }

  claim if @reads_whole_ranges() {
    every shift: Shift {
      if first <= shift <= last and @payments.row(shift) is some(payment) { result.has(payment) }
    }
  }

  @payments.all().from(first).through(last).values()
}

// The store promises this, but the prover doesn't know how it orders keys that have dates. So the
// claims that no overlap is missed have it as a condition, and state.tests tests it.
pub spec fn State.reads_whole_ranges(self) -> Bool {
  every first: Shift {
    every last: Shift {
      every shift: Shift {
        if first <= shift <= last and @payments.row(shift) is not none {
          @payments.all().from(first).through(last).plan.rows.has(shift)
        }
      }
    }
  }
}

spec fn State.has_paid(self, branch: BranchName, placed: PlacedLine) -> Bool {
  any shift: Shift {
    @payments.row(shift) is some(payment)
      and payment.place.branch == branch
      and payment.placed_line() == placed
  }
}

fn State.released_on(self, dates: Dates, branch: BranchName, worker: Code) -> List<PlacedLine> {
  claim every each in result { @has_paid(branch, each) }
  claim if @reads_whole_ranges() {
    every shift: Shift {
      if shift.worker == worker
          and dates.has(shift.date)
          and @payments.row(shift) is some(payment)
          and payment.place.branch == branch {
        result.has(payment.placed_line())
      }
    }
  }

  first = Shift { worker, date: dates.first, start: 0 }
  last = Shift { worker, date: dates.last, start: 24 * 60 - 1 }
  paid = @payments_between(first, last)

  // One range is enough, since shifts are ordered by worker and then by date.
  prove every shift: Shift {
    if shift.worker == worker and dates.has(shift.date) { first <= shift <= last }
  } by {
    // Dates are in the same order as their day numbers.
    time.epoch_day_is_monotonic(shift.date, dates.first)
    time.epoch_day_is_monotonic(dates.last, shift.date)  // The same goes for the other end.
  }

  paid.filter(payment => payment.place.branch == branch).map(payment => payment.placed_line())
}

// `released` has each of the branch's payments that overlaps the line.
spec fn State.lists_overlaps(self, released: [PlacedLine], branch: BranchName, line: Line) -> Bool {
  every shift: Shift {
    if @payments.row(shift) is some(payment)
        and payment.line.shift == shift
        and payment.place.branch == branch
        and timeline.overlap(line, payment.line) {
      released.has(payment.placed_line())
    }
  }
}

fn State.released_near(self, file: BranchFile) -> List<PlacedLine> {
  // **Privacy.** None of these is another branch's.
  claim every each in result { @has_paid(file.branch, each) }

  // **Earlier runs.** No line that overlaps one of the file's is left out.
  claim if @reads_whole_ranges() {
    every line in file_lines(file) { @lists_overlaps(result, file.branch, line) }
  }

  worked = dates_worked(file.shifts())
  var released = List<PlacedLine>()
  for key, dates in worked {
    invariant every line in file_lines(file) {
      not @reads_whole_ranges()
        or _rest.has((line.shift.worker, line.shift.date.year_month()))
        or @lists_overlaps(released, file.branch, line)
    }

    released.append(@released_on(dates.widened(), file.branch, key.0))
  }

  released
}
