// What a release pays, and what it takes back.
import ./balance { batch_lines, lines_in, lines_of }
import ./findings { Place, PlacedLine }
import ./timesheet { Batch, BatchNumber, BranchFile, BranchName, Code, Kind, Line, Shift, Week }
import ./totals { Hours, Totals }

pub data Payment { week: Week, place: Place, client: Code, line: Line }

// A run pays a shift at most once.
pub type PaymentId = (Week, Shift)

// The payments that stand for the shifts in one run's files.
pub type Paid = Map<Shift, Payment>

// A payment that was taken back, with the run and the page of its branch's line that did so.
pub data Reversal { week: Week, batch: BatchNumber, page: Int, payment: Payment }

// What a run released for a branch. A later cutoff may have reversed some of the payments.
pub data Release { payments: List<Payment>, reversals: List<Reversal> }

// One worker's part of a release.
pub data RunPay { week: Week, branch: BranchName, release: Release }

pub fn Payment.id(self) -> PaymentId { (@week, @line.shift) }

pub fn Payment.placed_line(self) -> PlacedLine {
  PlacedLine { line: @line, week: @week, batch: @place.batch, page: @place.page }
}

spec fn Release.row_count(self) -> Int { @payments.size + @reversals.size }

spec fn Release.net_hours(self) -> Hours {
  @payments.sum(each => each.line.hours) - @reversals.sum(each => each.payment.line.hours)
}

spec fn Release.net_cents(self) -> Int {
  @payments.sum(each => each.line.cents) - @reversals.sum(each => each.payment.line.cents)
}

pub fn Release.totals(self) -> Totals {
  claim result.lines == @row_count()
    and result.hours == @net_hours()
    and result.cents == @net_cents()

  paid = timesheet.count(@payments.map(each => each.line))
  taken_back = timesheet.count(@reversals.map(each => each.payment.line))
  paid.plus(Kind.reversal.net(taken_back))
}

// Its payment's line, on the reversal's own run and page.
pub spec fn Reversal.as_sent(self) -> Payment {
  Payment {
    ..@payment,
    week: @week,
    place: Place { branch: @payment.place.branch, batch: @batch, page: @page },
  }
}

// The payment names the run, the client and the page that its line is on.
pub spec fn is_from(payment: Payment, week: Week, file: BranchFile, kind: Kind) -> Bool {
  any batch in file.batches {
    batch.kind == kind and is_from_batch(payment, week, file.branch, batch)
  }
}

spec fn is_from_batch(payment: Payment, week: Week, branch: BranchName, batch: Batch) -> Bool {
  payment.week == week
    and payment.client == batch.client
    and payment.place.branch == branch
    and payment.place.batch == batch.number
    and 1 <= payment.place.page <= batch.slots.size
    and lines_in(batch.slots[payment.place.page - 1]).has(payment.line)
}

pub fn for_file(week: Week, file: BranchFile) -> List<Payment> {
  // **Releases.** A release pays the lines that were checked, unchanged, and no others.
  claim result.map(payment => payment.line) == lines_of(file, :pay)
  claim every payment in result { is_from(payment, week, file, :pay) }

  var payments = List<Payment>()
  for batch in file.batches {
    if batch.kind is :pay { payments.append(for_batch(week, file.branch, batch)) }
  }

  payments
}

fn for_batch(week: Week, branch: BranchName, batch: Batch) -> List<Payment> {
  claim result.map(payment => payment.line) == batch_lines(batch)
  claim every payment in result { is_from_batch(payment, week, branch, batch) }

  var payments = List<Payment>()
  for index, slot in batch.slots {
    place = Place { branch, batch: batch.number, page: index + 1 }
    payments.append(slot.lines().map(line => Payment { week, place, client: batch.client, line }))
  }

  payments
}

// ## One worker's pay

// They go by week and then by branch, and no run has a branch twice.
pub spec fn are_sorted(runs: [RunPay]) -> Bool {
  runs.strictly_sorted((a, b) => (a.week, a.branch) < (b.week, b.branch))
}

pub spec fn lists_payment(runs: [RunPay], payment: Payment) -> Bool {
  any run in runs { run.release.payments.has(payment) }
}

pub spec fn lists_reversal(runs: [RunPay], reversal: Reversal) -> Bool {
  any run in runs { run.release.reversals.has(reversal) }
}

pub spec fn RunPay.has_rows(self) -> Bool {
  @release.payments.size > 0 or @release.reversals.size > 0
}

pub spec fn RunPay.has_no_repeats(self) -> Bool {
  @release.payments.all_distinct(each => each.id())
    and @release.reversals.all_distinct(each => each.payment.id())
}

// Groups payments and reversals by the run and the branch that released them.
pub fn by_run(payments: [Payment], reversals: [Reversal]) -> List<RunPay> {
  claim are_sorted(result)
  claim every run in result { run.has_rows() }
  claim every run in result {
    every payment: Payment {
      run.release.payments.has(payment)
        == (payments.has(payment)
          and payment.week == run.week
          and payment.place.branch == run.branch)
    }
  }

  claim every run in result {
    every reversal: Reversal {
      run.release.reversals.has(reversal)
        == (reversals.has(reversal)
          and reversal.week == run.week
          and reversal.payment.place.branch == run.branch)
    }
  }

  claim every payment in payments { lists_payment(result, payment) }
  claim every reversal in reversals { lists_reversal(result, reversal) }
  claim if payments.all_distinct(each => each.id())
      and reversals.all_distinct(each => each.payment.id()) {
    every run in result { run.has_no_repeats() }
  }

  paid = payments.group_by(each => (each.week, copy each.place.branch))
  taken_back = reversals.group_by(each => (each.week, copy each.payment.place.branch))
  prove every key: (Week, BranchName) {
    (paid.get(key) else []) == payments.filter(each => (each.week, each.place.branch) == key)
  }

  prove every key: (Week, BranchName) {
    (taken_back.get(key) else [])
      == reversals.filter(each => (each.week, each.payment.place.branch) == key)
  }

  prove if payments.all_distinct(each => each.id()) {
    every key: (Week, BranchName) {
      payments.filter(each => (each.week, each.place.branch) == key).all_distinct(each => each.id())
    }
  }

  prove if reversals.all_distinct(each => each.payment.id()) {
    every key: (Week, BranchName) {
      reversals
        .filter(each => (each.week, each.payment.place.branch) == key)
        .all_distinct(each => each.payment.id())
    }
  }

  keys = sorted_once(paid.keys() + taken_back.keys())
  prove every key: (Week, BranchName) { keys.has(key) == (paid.has(key) or taken_back.has(key)) }
  runs = keys.map(key => RunPay {
    week: key.0,
    branch: key.1,
    release: Release { payments: paid.get(key) else [], reversals: taken_back.get(key) else [] },
  })

  prove every i, key in keys { runs[i].week == key.0 and runs[i].branch == key.1 }
  prove every payment in payments { keys.has((payment.week, payment.place.branch)) }
  prove every reversal in reversals { keys.has((reversal.week, reversal.payment.place.branch)) }
  runs
}

fn sorted_once(take keys: List<(Week, BranchName)>) -> List<(Week, BranchName)> {
  claim result.strictly_sorted((a, b) => a < b)
  claim every key: (Week, BranchName) { result.has(key) == (old keys).has(key) }

  keys.sort()
  keys.dedup()
  keys
}

pub fn total_of(runs: [RunPay]) -> Totals {
  claim result.lines == runs.sum(run => run.release.row_count())
  claim result.hours == runs.sum(run => run.release.net_hours())
  claim result.cents == runs.sum(run => run.release.net_cents())

  var total = Totals {}
  for run in runs { total = total.plus(run.release.totals()) }
  total
}
