// The stored data, and how it's read. The parts have the changes to it, and their rules.
part cutoff
part earlier_lines
part gathering
part lookup
part receiving
part resent_pages
part staleness
part store_rules
part taking_back

import time
import server/saved_state
import server/store
import ./access { Caller }
import ./audit { Audited, Report }
import ./balance { file_balances, file_lines, lines_of }
import ./findings { PlacedLine }
import ./history { Baseline, History, Spot }
import ./payments { Paid, Payment, PaymentId, Release, Reversal, RunPay }
import ./protocol { Section }
import ./quota { Usage }
import ./rejection { Rejection }
import ./resends
import ./reversals { is_payment_for, reverses }
import ./searched { times_in, times_sent }
import ./timeline
import ./timesheet {
  Batch, BatchNumber, BranchFile, BranchHeader, BranchName, Code, Cover, Kind, Line, Page,
  PageNumber, Shift, Slot, Week,
}
import ./totals { Totals }

data Run { is_closed: Bool = false, usage: Usage = Usage {} }

// A branch's part in a run. `verdict` is its report as of the cutoff, which later runs can't
// change.
data Submission { header: BranchHeader? = none, usage: Usage = Usage {}, verdict: Report? = none }

type BatchKey = (Week, BranchName, BatchNumber)
type PageKey = (Week, BranchName, BatchNumber, PageNumber)

// `arrival` orders the batches by when each one's first cover came.
data SavedCover { arrival: Int, cover: Cover }

data CoverIndexes { arrival: store.Index<(BranchName, Int)> }

CoverIndexes is store.Indexes<BatchKey, SavedCover> {
  fn add_keys(edit self, batch: BatchKey, saved: SavedCover) {
    @arrival.add((batch.1, saved.arrival))
  }
}

data PaymentIndexes { release: store.Index<(Week, BranchName)> }

PaymentIndexes is store.Indexes<Shift, Payment> {
  fn add_keys(edit self, _shift: Shift, payment: Payment) {
    @release.add((payment.week, payment.place.branch))
  }
}

data ReversalIndexes {
  release: store.Index<(Week, BranchName)>,
  payment_release: store.Index<(Week, BranchName)>,
  worker: store.Index<Code>,
}

ReversalIndexes is store.Indexes<PaymentId, Reversal> {
  fn add_keys(edit self, _id: PaymentId, reversal: Reversal) {
    @release.add((reversal.week, reversal.payment.place.branch))
    @payment_release.add((reversal.payment.week, reversal.payment.place.branch))
    @worker.add(reversal.payment.line.shift.worker)
  }
}

// A section is stored under its number, so a new copy replaces the old one and isn't added to it.
pub type State {
  runs: store.Table<Week, Run> = store.Table(),
  submissions: store.Table<(Week, BranchName), Submission> = store.Table(),
  covers: store.Table<BatchKey, SavedCover, store.InMemory, CoverIndexes> = store.Table(),
  pages: store.Table<(Week, BranchName, BatchNumber, PageNumber), Page> = store.Table(),

  // The payments that stand. There's no room for a second one of a shift.
  payments: store.Table<Shift, Payment, store.InMemory, PaymentIndexes> = store.Table(),

  // Each of the other payments is in its reversal. There's no room for a second one of a payment.
  reversals: store.Table<PaymentId, Reversal, store.InMemory, ReversalIndexes> = store.Table(),
  arrivals: Int = 0,

  // No request outlasts a restart, so these needn't either.
  histories: store.Table<BranchName, History, store.Unsaved> = store.Table(),
}

pub State is store.Tables

pub const database = saved_state.Database<State>.new()

pub fn State.new() -> State { State {} }

fn State.check_has_run(self, week: Week) {
  if not @runs.has(week) { fail Rejection.no_such_run }
}

pub fn State.has_closed(self, week: Week) -> Bool { @runs.get(week) is some(run) and run.is_closed }

pub spec fn State.has_run(self, week: Week) -> Bool { @runs.has(week) }

pub spec fn State.has_branch(self, week: Week, branch: BranchName) -> Bool {
  @runs.has(week) and @submissions.has((week, branch))
}

pub spec fn State.has_released(self, week: Week, branch: BranchName) -> Bool {
  @has_closed(week)
    and @submissions.row((week, branch))?.verdict is some(report)
    and report.findings.size == 0
}

// The batch's place in the order that first covers came.
spec fn State.arrival(self, batch: BatchKey) -> Int { @covers.row(batch)?.arrival else 0 }

// No timesheet was changed. Only this run, its verdicts, payments and reversals may have been.
pub spec fn State.differs_only_in_run(self, was: State, week: Week) -> Bool {
  identical(@covers, was.covers)
    and identical(@pages, was.pages)
    and @arrivals == was.arrivals
    and every other: Week { other == week or @runs.row(other) == was.runs.row(other) }
    and every key: (Week, BranchName) {
      if key.0 != week {
        @submissions.row(key) == was.submissions.row(key)
      } else if was.runs.has(week) {
        (@submissions.row(key) is none) == (was.submissions.row(key) is none)
          and @submissions.row(key)?.header == was.submissions.row(key)?.header
      }
    }
}

spec fn State.has_same_pay(self, was: State) -> Bool {
  identical(@payments, was.payments) and identical(@reversals, was.reversals)
}

// Each of the branches is expected to send a file, so one that stays silent is still listed.
pub fn State.open_run(edit self, week: Week, branches: [BranchName]) {
  claim succeeds == not (old self).runs.has(week)
  claim if succeeds { @is_open(week) } else { identical(self, old self) }
  claim if succeeds {
    every branch in branches { @submissions.row((week, branch)) == Submission {} }
  }

  claim @differs_only_in_run(old self, week) and @has_same_pay(old self)
  claim if succeeds and (old self).is_valid() { @is_valid() }

  if @runs.has(week) { fail Rejection.run_exists }
  @runs.insert(week, Run {})
  for branch in branches { @submissions.put((week, branch), Submission {}) }
}

// ## After cutoff

// Returns each branch's report from a run that's closed.
pub fn State.verdicts(self, week: Week) -> List<(BranchName, Report)> {
  // **Held branches.** Each branch is listed once, with its own verdict.
  claim result.all_distinct(entry => entry.0)
  claim every (branch, report) in result { @submissions.row((week, branch))?.verdict == report }
  claim every branch: BranchName {
    if @submissions.row((week, branch)) is not none {
      any entry in result { entry.0 == branch }
    }
  }

  rows = @submissions.all().under(week).to_list()
  prove rows.all_distinct(row => row.0)
  prove every row in rows { row.0.0 == week }
  prove rows.all_distinct(row => row.0.1)
  rows.map(((key, submission)) => {
    (key.1, submission.verdict else panic("cutoff gives every branch a verdict"))
  })
}

// The payment was released, whether or not it still stands.
spec fn State.has_payment(self, payment: Payment) -> Bool {
  any shift: Shift { @payments.row(shift) == payment } or any id: PaymentId {
    @reversals.row(id) is some(reversal) and reversal.payment == payment
  }
}

spec fn State.has_reversal(self, reversal: Reversal) -> Bool {
  any id: PaymentId { @reversals.row(id) == reversal }
}

pub fn State.released(self, week: Week, branch: BranchName) -> Release {
  // A refusal depends only on the run and on this branch's verdict.
  claim if not @runs.has(week) {
    fails Rejection.no_such_run
  } else if not @has_closed(week) {
    fails Rejection.not_released
  } else if @submissions.row((week, branch))?.verdict is some(report) {
    if report.is_clean() { succeeds } else { fails Rejection.not_released }
  } else {
    fails Rejection.no_such_branch
  }

  // **Lines.** These are all of the branch's payments and reversals in the run, and no others.
  claim if succeeds {
    @has_closed(week) and every payment: Payment {
      result.payments.has(payment)
        == (@has_payment(payment) and payment.week == week and payment.place.branch == branch)
    }
  }

  claim if succeeds {
    every reversal: Reversal {
      result.reversals.has(reversal)
        == (@has_reversal(reversal)
          and reversal.week == week
          and reversal.payment.place.branch == branch)
    }
  }

  claim if succeeds {
    result.payments.size
      == @payments.rows_with(it => it.release, (week, branch)).size()
        + @reversals.rows_with(it => it.payment_release, (week, branch)).size()
  }

  claim if succeeds {
    result.reversals.size == @reversals.rows_with(it => it.release, (week, branch)).size()
  }

  @check_has_run(week)
  if not @has_closed(week) or not @report(week, branch).is_clean() { fail Rejection.not_released }
  standing = @payments.all_with_key(it => it.release, (week, branch)).values()
  reversed_since = @reversals.all_with_key(it => it.payment_release, (week, branch)).values()
  Release {
    payments: standing + reversed_since.map(reversal => reversal.payment),
    reversals: @reversals.all_with_key(it => it.release, (week, branch)).values(),
  }
}

// ## Auditing

pub fn State.report(self, week: Week, branch: BranchName) -> Report {
  claim if not @runs.has(week) {
    fails Rejection.no_such_run
  } else if not @submissions.has((week, branch)) {
    fails Rejection.no_such_branch
  } else {
    succeeds
  }

  claim if succeeds and @has_closed(week) { @submissions.row((week, branch))?.verdict == result }
  claim if succeeds and not @has_closed(week) {
    any each in @audit_run(week) { each.file.branch == branch and result.is_of(each) }
  }

  @check_has_run(week)
  submission = @submissions.get((week, branch)) else fail Rejection.no_such_branch
  if @has_closed(week) {
    return submission.verdict else panic("cutoff gives every branch a verdict")
  }

  all = @audit_run(week)
  audited = all.first_where(each => each.file.branch == branch) else panic("every file is audited")
  audited.report()
}
