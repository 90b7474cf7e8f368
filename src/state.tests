// These tests break each rule in `State.rules` on purpose, which the commands never do.
import time
import ./findings { Place }
import ./timesheet { Code }

const week = time.Date { year: 2027, month: 1, day: 10 }
const shift = Shift { worker: "A", date: week, start: 0 }
const declared = Totals { lines: 1, hours: 8, cents: 100 }
const page = Page { declared, lines: [Line { shift, hours: 8, cents: 100 }] }

// North balances, and south has sent nothing.
fn before_cutoff() -> State {
  var state = State.new()
  state.open_run(week, ["north", "south"])
  state.put_section(week, "north", :header(BranchHeader { batches: 1, declared }))
  state.put_section(week, "north", :cover(7, Cover {
    client: "ACME",
    declared,
    listed: [declared],
  }))

  state.put_section(week, "north", :page(7, 1, page))
  state
}

fn is_allowed(before: State, make_edit: fn(edit State) fails Rejection) -> Bool {
  var after = copy before, tx = saved_state.fake_tx("", Moment.epoch())
  make_edit(edit after)
  saved_state.run_rules(before, after, edit tx)
  tx.broken_rule is none
}

fn is_allowed_at_cutoff(make_edit: fn(edit State)) -> Bool {
  is_allowed(before_cutoff(), state => {
    state.cut_off(week)
    make_edit(edit state)
  })
}

fn is_allowed_after_cutoff(make_edit: fn(edit State)) -> Bool {
  var closed = before_cutoff()
  closed.cut_off(week)
  is_allowed(closed, state => make_edit(edit state))
}

test "a cutoff can't pay other than what was declared, or pay a branch that's held" {
  expect is_allowed_at_cutoff(_ => {})
  expect not is_allowed_at_cutoff(state => state.payments.remove(shift))
  expect not is_allowed_at_cutoff(state => {
    _ = state.payments.update(shift, payment => { payment.line.cents = 101 })
  })

  expect not is_allowed_at_cutoff(state => {
    _ = state.payments.update(shift, payment => { payment.line.hours = 9 })
  })

  branch: BranchName = each("north", "south")
  line = Line { shift: Shift { ..shift, worker: "B" }, hours: 0, cents: 0 }
  extra = Payment { week, place: Place { branch, batch: 7, page: 1 }, client: "ACME", line }
  expect not is_allowed_at_cutoff(state => state.payments.insert(line.shift, extra))
}

// North has three lines of 8 hours: one on each page of batch 7, and one in batch 8.
fn with_three_pages() -> State {
  var state = State.new()
  state.open_run(week, ["north"])
  two = declared.plus(declared)
  state.put_section(week, "north", :header(BranchHeader {
    batches: 2,
    declared: two.plus(declared),
  }))

  state.put_section(week, "north", :cover(7, Cover {
    client: "ACME",
    declared: two,
    listed: [declared, declared],
  }))

  state.put_section(week, "north", :cover(8, Cover {
    client: "ACME",
    declared,
    listed: [declared],
  }))

  state.put_section(week, "north", :page(7, 1, page))
  state.put_section(week, "north", :page(7, 2, page_for("B")))
  state.put_section(week, "north", :page(8, 1, page_for("C")))
  state
}

fn page_for(worker: Code) -> Page {
  Page { declared, lines: [Line { shift: Shift { ..shift, worker }, hours: 8, cents: 100 }] }
}

fn is_allowed_with_three_pages(make_edit: fn(edit State)) -> Bool {
  is_allowed(with_three_pages(), state => {
    state.cut_off(week)
    make_edit(edit state)
  })
}

test "a cutoff can't move hours, cents or a line between pages or batches, though the branch's totals are right" {
  expect is_allowed_with_three_pages(_ => {})

  (worker, batch, number): (Code, BatchNumber, Int) = each(("B", 7, 2), ("C", 8, 1))
  other = Shift { ..shift, worker }
  expect not is_allowed_with_three_pages(state => {
    _ = state.payments.update(shift, payment => { payment.line.cents = 90 })
    _ = state.payments.update(other, payment => { payment.line.cents = 110 })
  })

  expect not is_allowed_with_three_pages(state => {
    _ = state.payments.update(shift, payment => { payment.line.hours = 7.5 })
    _ = state.payments.update(other, payment => { payment.line.hours = 8.5 })
  })

  expect not is_allowed_with_three_pages(state => {
    _ = state.payments.update(shift, payment => {
      payment.place = Place { branch: "north", batch, page: number }
    })
  })
}

test "a cutoff can't release a branch if any one of its declarations is wrong" {
  wrong = declared.plus(each(Totals { lines: 1 }, Totals { hours: 0.25 }, Totals { cents: 1 }))
  expect not is_allowed_at_cutoff(state => {
    _ = state.pages.update((week, "north", 7, 1), saved => { saved.declared = wrong })
  })

  expect not is_allowed_at_cutoff(state => {
    _ = state.covers.update((week, "north", 7), saved => { saved.cover.listed = [wrong] })
  })

  expect not is_allowed_at_cutoff(state => {
    _ = state.covers.update((week, "north", 7), saved => { saved.cover.declared = wrong })
  })

  for header in [
    BranchHeader { batches: 1, declared: wrong },
    BranchHeader { batches: 2, declared },
  ] {
    expect not is_allowed_at_cutoff(state => {
      _ = state.submissions.update((week, "north"), saved => { saved.header = header })
    })
  }
}

test "a closed run and its payments can't be changed" {
  expect is_allowed_after_cutoff(_ => {})
  expect not is_allowed_after_cutoff(state => state.runs.put(week, Run {}))
  expect not is_allowed_after_cutoff(state => state.submissions.remove((week, "south")))
  expect not is_allowed_after_cutoff(state => state.covers.remove((week, "north", 7)))
  expect not is_allowed_after_cutoff(state => state.pages.put((week, "north", 7, 2), page))
  expect not is_allowed_after_cutoff(state => {
    _ = state.payments.update(shift, payment => { payment.client = "OTHER" })
  })

  line = Line { shift: Shift { ..shift, worker: "B" }, hours: 0, cents: 0 }
  late = Payment { week, place: Place { branch: "north", batch: 7, page: 1 }, client: "ACME", line }
  expect not is_allowed_after_cutoff(state => state.payments.insert(line.shift, late))
}

test "usage follows what's stored, as sections are added, replaced and dropped" {
  var state = before_cutoff()
  two_lines = Page { declared, lines: page.lines + page.lines }
  longer = Cover { client: "ACME", declared, listed: [declared, declared] }
  for (section, expected) in [
    (Section.page(7, 1, two_lines), Usage { batches: 1, pages: 1, lines: 2 }),
    (Section.cover(7, longer), Usage { batches: 1, pages: 2, lines: 2 }),
    (Section.page(7, 2, page), Usage { batches: 1, pages: 2, lines: 3 }),
    (
      Section.cover(7, Cover { ..longer, listed: [declared] }),
      Usage { batches: 1, pages: 1, lines: 2 },
    ),
    (Section.cover(7, Cover { ..longer, client: "BOLT" }), Usage { batches: 1, pages: 2 }),
    (Section.drop(7), Usage {}),
  ] {
    state.put_section(week, "north", section)
    expect state.submissions.get((week, "north"))?.usage == expected
    expect state.runs.get(week)?.usage == expected
  }
}

// ## Reversals

const next_week = time.Date { year: 2027, month: 1, day: 17 }

// North has been paid, and the next run would take that back.
fn before_reversal() -> State {
  var state = before_cutoff()
  state.cut_off(week)
  state.open_run(next_week, ["north"])
  for section in [
    Section.header(BranchHeader {
      batches: 1,
      declared: Totals { lines: 1, hours: -8, cents: -100 },
    }),
    :cover(1, Cover { client: "ACME", declared, listed: [declared], kind: :reversal }),
    :page(1, 1, page),
  ] {
    state.put_section(next_week, "north", section)
  }

  state
}

fn is_allowed_at_reversal(make_edit: fn(edit State)) -> Bool {
  is_allowed(before_reversal(), state => {
    state.cut_off(next_week)
    make_edit(edit state)
  })
}

test "a reversal has to be declared, and to take back the payment that stood" {
  payment = before_reversal().payments.get(shift) else panic("north was released")
  expect is_allowed_at_reversal(_ => {})
  expect not is_allowed_at_reversal(state => state.payments.insert(shift, payment))
  expect not is_allowed_at_reversal(state => state.reversals.remove(payment.id()))

  right = Reversal { week: next_week, batch: 1, page: 1, payment }
  for wrong in [
    Reversal { ..right, page: 2 },
    Reversal { ..right, week },
    Reversal { ..right, payment: Payment { ..payment, client: "OTHER" } },
  ] {
    expect not is_allowed_at_reversal(state => state.reversals.put(payment.id(), wrong))
  }

  expect not is_allowed(before_reversal(), state => {
    state.payments.remove(shift)
    state.reversals.insert(payment.id(), right)
  })
}

test "a released reversal can't be changed or removed" {
  var closed = before_reversal()
  closed.cut_off(next_week)
  expect not is_allowed(closed, state => state.reversals.remove((week, shift)))
  expect not is_allowed(closed, state => {
    _ = state.reversals.update((week, shift), reversal => { reversal.batch = 2 })
  })
}

// ## Payments that were already stored

const day_before = time.Date { year: 2027, month: 1, day: 9 }

fn old_payment(paid: Shift, hours: timesheet.ShiftHours) -> Payment {
  place = Place { branch: "north", batch: 1, page: 1 }
  Payment { week: day_before, place, client: "ACME", line: Line { shift: paid, hours, cents: 100 } }
}

// An earlier version released such lines.
test "payments that overlap each other hold only a new line that overlaps one of them" {
  var state = before_cutoff()
  hours: timesheet.ShiftHours = each(24, 24.01)
  long = old_payment(Shift { ..shift, date: day_before }, hours)
  within = old_payment(Shift { ..shift, date: day_before, start: 60 }, 1)
  for payment in [long, within] { state.payments.put(payment.line.shift, payment) }

  expect state.report(week, "north").findings
    == if hours == 24 { [] } else { [:page(7, 1, :overlaps(shift, long.placed_line()))] }
}

type DaysLater = Int where -20_000 <= it <= 20_000
data NearbyShift { is_other_worker: Bool, days: DaysLater, start: timesheet.MinuteOfDay }

fn NearbyShift.shift(self) -> Shift {
  Shift {
    worker: if @is_other_worker { "A-2" } else { "A" },
    date: time.Date.from_day_number(@days),
    start: @start,
  }
}

// The proofs take this as given, in `reads_whole_ranges` and `reads_only_ranges`.
test "a range of payments has just those whose shifts are between its ends" (
  paid: List<NearbyShift>,
  first: NearbyShift,
  last: NearbyShift,
) {
  var state = State.new()
  shifts = Set.of(paid.map(each => each.shift())).keys().sorted()
  for each in shifts { state.payments.put(each, old_payment(each, 8)) }

  expect state.payments_between(first.shift(), last.shift()).map(payment => payment.line.shift)
    == shifts.filter(each => first.shift() <= each <= last.shift())
}
