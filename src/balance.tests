import time
import ./timesheet { BranchHeader, Shift, ShiftCents }

// Every line in these tests is for one hour.
fn totals_of(lines: Int, cents: Int) -> Totals {
  Totals { lines, hours: totals.Hours.units(100 * lines), cents }
}

// A page of one line, given what it pays, what the page declares and what the cover lists.
fn slot(paid: ShiftCents, declared: Int, listed: Int) -> Slot {
  shift = Shift { worker: "W1", date: time.Date { year: 2027, month: 1, day: 4 }, start: 0 }
  page = Page { declared: totals_of(1, declared), lines: [Line { shift, hours: 1, cents: paid }] }
  Slot { listed: totals_of(1, listed), received: page }
}

fn batch_of(cents: Int, take slots: List<Slot>) -> Batch {
  Batch { number: 7, kind: :pay, client: "ACME", declared: totals_of(slots.size, cents), slots }
}

fn gap(cents: Int) -> Totals { Totals { cents } }

test "only the page that's wrong and the one that's missing are asked for" {
  missing = Slot { listed: totals_of(1, 100), received: none }
  found = check_batch(batch_of(300, [slot(100, 100, 100), slot(109, 100, 100), missing]))
  expect found == [:page(7, 2, :off(gap(9))), :page(7, 3, :missing)]
}

test "two miskeyed pages that cancel out are both asked for" {
  found = check_batch(batch_of(200, [slot(150, 100, 100), slot(50, 100, 100)]))
  expect found == [:page(7, 1, :off(gap(50))), :page(7, 2, :off(gap(-50)))]
}

test "two out-of-date pages that cancel out are both asked for, though each agrees with itself" {
  found = check_batch(batch_of(200, [slot(150, 150, 100), slot(50, 50, 100)]))
  expect found == [:page(7, 1, :differs(gap(50))), :page(7, 2, :differs(gap(-50)))]
}

test "a cover that doesn't add up is asked for, and only a page that contradicts itself with it" {
  found = check_batch(batch_of(200, [slot(100, 100, 190), slot(101, 100, 100)]))
  expect found == [:cover_off(7, gap(90)), :page(7, 2, :off(gap(1)))]
}

// Checks a branch that has one good batch, of 100 cents.
fn check_under(header: BranchHeader?) -> List<Finding> {
  batches = [batch_of(100, [slot(100, 100, 100)])]
  check_totals(BranchFile { branch: "north", header, batches })
}

test "a mismatch at the branch's level asks for no page" {
  expect check_under(BranchHeader { batches: 1, declared: totals_of(1, 100) }) == []
  expect check_under(BranchHeader { batches: 1, declared: totals_of(1, 130) })
    == [:header_off(0, gap(-30))]
  expect check_under(BranchHeader { batches: 2, declared: totals_of(1, 100) })
    == [:header_off(-1, gap(0))]
  expect check_under(none) == [:header_missing]
}
