// What a release pays, and what it takes back.
import ./balance { batch_lines, lines_in, lines_of }
import ./findings { Place, PlacedLine }
import ./timesheet { Batch, BatchNumber, BranchFile, BranchName, Code, Kind, Line, Shift, Week }
import ./totals { Totals }

pub data Payment { week: Week, place: Place, client: Code, line: Line }

// A run pays a shift at most once.
pub type PaymentId = (Week, Shift)

// A payment that was taken back, with the run and the page of its branch's line that did so.
pub data Reversal { week: Week, batch: BatchNumber, page: Int, payment: Payment }

// What a run released for a branch. A later cutoff may have reversed some of the payments.
pub data Release { payments: List<Payment>, reversals: List<Reversal> }

// One worker's part of a release.
pub data RunPay { week: Week, branch: BranchName, release: Release }

pub fn Payment.id(self) -> PaymentId { (@week, @line.shift) }

pub fn Payment.placed_line(self) -> PlacedLine {
  PlacedLine { line: @line, week: @week, batch: @place.batch, page: @place.page }
}

pub fn Release.totals(self) -> Totals {
  paid = timesheet.count(@payments.map(each => each.line))
  taken_back = timesheet.count(@reversals.map(each => each.payment.line))
  paid.plus(Kind.reversal.net(taken_back))
}

// Its payment's line, on the reversal's own run and page.
pub spec fn Reversal.as_sent(self) -> Payment {
  Payment {
    ..@payment,
    week: @week,
    place: Place { branch: @payment.place.branch, batch: @batch, page: @page },
  }
}

// The payment names the run, the client and the page that its line is on.
pub spec fn is_from(payment: Payment, week: Week, file: BranchFile, kind: Kind) -> Bool {
  any batch in file.batches {
    batch.kind == kind and is_from_batch(payment, week, file.branch, batch)
  }
}

spec fn is_from_batch(payment: Payment, week: Week, branch: BranchName, batch: Batch) -> Bool {
  payment.week == week
    and payment.client == batch.client
    and payment.place.branch == branch
    and payment.place.batch == batch.number
    and 1 <= payment.place.page <= batch.slots.size
    and lines_in(batch.slots[payment.place.page - 1]).has(payment.line)
}

// Groups one worker's payments and reversals by the run and the branch that released them.
pub fn by_run(payments: [Payment], reversals: [Reversal]) -> List<RunPay> {
  paid = payments.group_by(each => (each.week, copy each.place.branch))
  taken_back = reversals.group_by(each => (each.week, copy each.payment.place.branch))
  var keys = paid.keys() + taken_back.keys()
  keys.sort()
  keys.dedup()
  keys.map(key => RunPay {
    week: key.0,
    branch: key.1,
    release: Release { payments: paid.get(key) else [], reversals: taken_back.get(key) else [] },
  })
}

pub fn for_file(week: Week, file: BranchFile) -> List<Payment> {
  // **Releases.** A release pays the lines that were checked, unchanged, and no others.
  claim result.map(payment => payment.line) == lines_of(file, :pay)
  claim every payment in result { is_from(payment, week, file, :pay) }

  var payments = List<Payment>()
  for batch in file.batches {
    if batch.kind is :pay { payments.append(for_batch(week, file.branch, batch)) }
  }

  payments
}

fn for_batch(week: Week, branch: BranchName, batch: Batch) -> List<Payment> {
  claim result.map(payment => payment.line) == batch_lines(batch)
  claim every payment in result { is_from_batch(payment, week, branch, batch) }

  var payments = List<Payment>()
  for index, slot in batch.slots {
    place = Place { branch, batch: batch.number, page: index + 1 }
    payments.append(slot.lines().map(line => Payment { week, place, client: batch.client, line }))
  }

  payments
}
