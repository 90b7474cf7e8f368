// The rules that every change to the stored data has to follow.
part of state

pub State is saved_state.Stored {
  // This runs after every change, and nothing is saved if a rule is broken.
  fn rules(before: State, after: State, edit tx: saved_state.Tx) {
    payments_are_final = after.payments.all_old_rows(before.payments, _ => false)
    tx.guard_rule("a payment is never changed or removed", payments_are_final)

    // Counting them covers a branch that's held, and one whose own row didn't change.
    payments_are_counted = after.payments.totals_match(
      before.payments,
      key: payment => (payment.week, payment.place.branch),
      amount: _ => 1,
      totals: after.submissions,
      totals_before: before.submissions,
      total: submission => submission.released_header()?.declared.lines else 0,
    )
    tx.guard_rule(
      "a branch is paid as many lines as it declared if it's released, or else none",
      payments_are_counted,
    )

    releases_add_up = after.submissions.all_changes(before.submissions, (key, _, submission) => {
      submission is not some(now) or after.release_adds_up(key, now)
    })

    tx.guard_rule(
      "a release adds up to what each page, each cover and the branch declared",
      releases_add_up,
    )

    only_open_runs_change = after.runs.all_old_rows(before.runs, run => not run.is_closed)
      and after.submissions.all_changes(
        before.submissions,
        (key, _, _) => not before.has_closed(key.0),
      )
      and after.covers.all_changes(before.covers, (key, _, _) => not before.has_closed(key.0))
      and after.pages.all_changes(before.pages, (key, _, _) => not before.has_closed(key.0))
    tx.guard_rule("nothing in a run changes after its cutoff", only_open_runs_change)
  }
}

// Adds up a released branch's stored payments, and compares them with its stored sections. This
// shares none of the audit's code, so that it's a second opinion.
fn State.release_adds_up(self, key: (Week, BranchName), submission: Submission) -> Bool {
  report = submission.verdict else return true
  if not report.is_clean() { return true }
  header = submission.header else return false

  paid = @paid_by_page(key)
  var in_branch = Totals {}
  for batch in report.batches {
    in_batch = @paid_in_batch((key.0, key.1, batch.number), paid) else return false
    in_branch = in_branch.plus(in_batch)
  }

  in_branch == header.declared and report.batches.size == header.batches
}

type PaidByPage = Map<(BatchNumber, Int), Totals>

fn State.paid_by_page(self, key: (Week, BranchName)) -> PaidByPage {
  var paid = PaidByPage()
  for row in @payments.all_with_key(it => it.release, key) {
    (page, amount) = row.read(
      payment => (
        (payment.place.batch, payment.place.page),
        Totals { lines: 1, hours: payment.line.hours, cents: payment.line.cents },
      )
    )
    edit total = paid.get_or_insert(page, Totals {})
    total = total.plus(amount)
  }

  paid
}

// Returns none unless the payments match each of the batch's pages, and its cover.
fn State.paid_in_batch(self, batch: BatchKey, paid: PaidByPage) -> Totals? {
  saved = try @covers.get(batch)
  var in_batch = Totals {}
  for index, listed in saved.cover.listed {
    on_page = paid.get((batch.2, index + 1)) else Totals {}
    declared =
      try @pages.read((batch.0, batch.1, batch.2, PageNumber(index + 1)), page => page.declared)
    if on_page != declared or on_page != listed { return none }
    in_batch = in_batch.plus(on_page)
  }

  if in_batch == saved.cover.declared { in_batch } else { none }
}

fn Submission.released_header(self) -> BranchHeader? {
  if @verdict is some(report) and report.is_clean() { @header } else { none }
}
