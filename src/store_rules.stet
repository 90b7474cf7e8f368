// The rules that every change to the stored data has to follow.
part of state

pub State is saved_state.Stored {
  // This runs after every change, and nothing is saved if a rule is broken.
  fn rules(before: State, after: State, edit tx: saved_state.Tx) {
    payments_are_final = after.reversals.all_old_rows(before.reversals, _ => false)
      and after.payments.all_old_rows(before.payments, payment => {
        after.reversals.read(payment.id(), reversal => reversal.payment == payment) == true
      })

    kept_payments = tx.keeps_rule(
      "a payment only moves into its reversal, and neither is ever changed or removed",
      payments_are_final,
    )
    proved require kept_payments

    reversals_take_back = after.reversals.all_changes(before.reversals, (id, _, reversal) => {
      reversal is some(now)
        and now.payment.id() == id
        and before.payments.get(id.1) == now.payment
        and after.payments.get(id.1) != now.payment
    })

    tx.guard_rule("a reversal takes back a payment that stood", reversals_take_back)

    // Counting them covers a branch that's held, and one whose own row didn't change.
    lines_are_counted = after.submissions.all_changes(
      before.submissions,
      (key, _, _) => after.has_declared_lines(key),
    )
      and after.payments.all_new_values(
        before.payments,
        payment => (payment.week, payment.place.branch),
        key => after.has_declared_lines(key),
      )
      and after.reversals.all_new_values(
        before.reversals,
        reversal => (reversal.week, reversal.payment.place.branch),
        key => after.has_declared_lines(key),
      )
    tx.guard_rule(
      "a branch has as many payments and reversals as it declared if it's released, or else none",
      lines_are_counted,
    )

    releases_add_up = after.submissions.all_changes(before.submissions, (key, _, submission) => {
      submission is not some(now) or after.release_adds_up(key, now)
    })

    tx.guard_rule(
      "a release adds up to what each page, each cover and the branch declared",
      releases_add_up,
    )

    only_open_runs_change = after.runs.all_old_rows(before.runs, run => not run.is_closed)
      and after.submissions.all_changes(
        before.submissions,
        (key, _, _) => not before.has_closed(key.0),
      )
      and after.covers.all_changes(before.covers, (key, _, _) => not before.has_closed(key.0))
      and after.pages.all_changes(before.pages, (key, _, _) => not before.has_closed(key.0))
    kept_closed_runs =
      tx.keeps_rule("nothing in a run changes after its cutoff", only_open_runs_change)
    proved require kept_closed_runs

    if not tx.skips_proof {
      proved require if before.is_valid() { after.is_valid() }
      proved require if before.is_valid() { after.keeps_clients_of(before) }
    }
  }
}

// **Clients.** For as long as a page is stored, its batch has the client that it was sent for.
pub spec fn State.keeps_clients_of(self, was: State) -> Bool {
  every key: PageKey {
    batch = (key.0, key.1, key.2)
    if @pages.row(key) is not none {
      @covers.row(batch)?.cover.client == was.covers.row(batch)?.cover.client
    }
  }
}

// **Double pay.** No new payment shares time with another that stands for the same branch and
// worker. Those that an earlier version saved may overlap each other. This uses none of the audit's
// arithmetic.
pub spec fn State.pays_no_time_twice_since(self, was: State) -> Bool {
  every shift: Shift {
    every other_shift: Shift {
      if was.payments.row(shift) != @payments.row(shift)
          and other_shift != shift
          and @payments.row(shift) is some(payment)
          and @payments.row(other_shift) is some(other)
          and payment.place.branch == other.place.branch {
        are_apart(payment.line, other.line)
      }
    }
  }
}

spec fn are_apart(a: Line, b: Line) -> Bool {
  a.shift.worker != b.shift.worker or a.hours == 0 or b.hours == 0 or ends_by(a, b) or ends_by(b, a)
}

spec fn ends_by(line: Line, next: Line) -> Bool {
  days = next.shift.date.day_number() - line.shift.date.day_number()
  minutes = days * 24 * 60 + next.shift.start - line.shift.start
  line.hours.units * 60 <= minutes * 100
}

// **Old lines.** No new payment is dated more than 182 days before its run, unless it takes the
// place of its own branch's payment for that shift.
pub spec fn State.pays_nothing_old_since(self, was: State) -> Bool {
  every shift: Shift {
    if @payments.row(shift) is some(payment)
        and payment.week.day_number() - shift.date.day_number() > 182 {
      was.payments.row(shift)?.place.branch == payment.place.branch
    }
  }
}

// **Reversals.** No reversal changes, each new one has a payment that stood, and that's the only
// way that a payment stops standing.
pub spec fn State.takes_back_exactly_since(self, was: State) -> Bool {
  every id: PaymentId {
    @reversals.row(id) == was.reversals.row(id)
      or (was.reversals.row(id) is none
        and @reversals.row(id) is some(reversal)
        and reversal.payment.id() == id
        and was.payments.row(id.1) == reversal.payment)
  }
    and every shift: Shift {
      if was.payments.row(shift) is some(payment) and @payments.row(shift) != payment {
        @reversals.row(payment.id()) is some(reversal) and reversal.payment == payment
      }
    }
}

// **Closed runs.** Each has just the payments and reversals that it had, which are what LINES
// lists.
pub spec fn State.keeps_releases_of(self, was: State) -> Bool {
  every payment: Payment {
    if was.has_closed(payment.week) { @has_payment(payment) == was.has_payment(payment) }
  }
    and every reversal: Reversal {
      if was.has_closed(reversal.week) { @has_reversal(reversal) == was.has_reversal(reversal) }
    }
}

// ## What's true of the stored data, from the start and after every change

pub proof fn new_state_is_valid() { claim State {}.is_valid() }

pub spec fn State.is_valid(self) -> Bool {
  @has_verdicts_when_closed()
    and @has_no_stray_sections()
    and @has_no_tied_batches()
    and @pays_only_balanced_pages()
    and @has_no_stray_reversals()
}

spec fn State.has_verdicts_when_closed(self) -> Bool {
  every key: (Week, BranchName) {
    if @submissions.row(key) is some(submission) {
      @runs.row(key.0) is some(run) and run.is_closed == (submission.verdict is not none)
    }
  }
}

// The audit reaches every stored section, and a new batch comes after all the others.
spec fn State.has_no_stray_sections(self) -> Bool {
  every key: BatchKey {
    if @covers.row(key) is some(saved) {
      @submissions.row((key.0, key.1)) is not none and saved.arrival <= @arrivals
    }
  }
    and every key: PageKey {
      if @pages.row(key) is not none {
        @covers.row((key.0, key.1, key.2)) is some(saved) and key.3 <= saved.cover.listed.size
      }
    }
}

spec fn State.has_no_tied_batches(self) -> Bool {
  every one: BatchKey {
    every other: BatchKey {
      if @covers.row(one) is some(a) and @covers.row(other) is some(b) and a.arrival == b.arrival {
        one == other
      }
    }
  }
}

// **No stray pay.** Each payment is under its own shift, so no shift has two.
spec fn State.pays_only_balanced_pages(self) -> Bool {
  every shift: Shift {
    if @payments.row(shift) is some(payment) {
      payment.line.shift == shift and @backs(payment, :pay)
    }
  }
}

// **No stray reversals.** Each is under its payment, so no payment has two, and that payment no
// longer stands. Its own branch sent its whole line again, for the same client, on a reversal page.
spec fn State.has_no_stray_reversals(self) -> Bool {
  every id: PaymentId {
    if @reversals.row(id) is some(reversal) {
      reversal.payment.id() == id
        and @payments.row(id.1)?.week != id.0
        and @backs(reversal.payment, :pay)
        and @backs(reversal.as_sent(), :reversal)
    }
  }
}

// The payment's branch was released, and its line is on the stored page that it names. That page
// adds up to its own totals and to its entry on a cover that has this kind and its client.
spec fn State.backs(self, payment: Payment, kind: Kind) -> Bool {
  (week, place) = (payment.week, payment.place)
  number = PageNumber.of(place.page) else return false
  report = @submissions.row((week, place.branch))?.verdict else return false
  saved = @covers.row((week, place.branch, place.batch)) else return false
  page = @pages.row((week, place.branch, place.batch, number)) else return false
  report.findings.size == 0
    and saved.cover.kind == kind
    and saved.cover.client == payment.client
    and page.lines.has(payment.line)
    and balance.adds_up(page.lines, page.declared)
    and number <= saved.cover.listed.size
    and balance.adds_up(page.lines, saved.cover.listed[number - 1])
}

// ## Adding up a release

fn State.has_declared_lines(self, key: (Week, BranchName)) -> Bool {
  stored = @payments.count_by(it => it.release, key)
    + @reversals.count_by(it => it.payment_release, key)
    + @reversals.count_by(it => it.release, key)
  declared =
    @submissions.read(key, submission => submission.released_header()?.declared.lines else 0)
  stored == (declared else 0)
}

// Compares a released branch's stored payments and reversals with its stored sections. This
// shares none of the audit's code, so that it's a second opinion.
fn State.release_adds_up(self, key: (Week, BranchName), submission: Submission) -> Bool {
  report = submission.verdict else return true
  if not report.is_clean() { return true }
  header = submission.header else return false

  paid = @paid_by_page(key)
  var in_branch = Totals {}
  for batch in report.batches {
    in_batch = @paid_in_batch((key.0, key.1, batch.number), paid) else return false
    in_branch = in_branch.plus(in_batch)
  }

  in_branch == header.declared and report.batches.size == header.batches
}

// A reversal's hours and cents are negative here.
type PaidByPage = Map<(BatchNumber, Int), Totals>

fn State.paid_by_page(self, key: (Week, BranchName)) -> PaidByPage {
  var paid = PaidByPage()
  for row in @payments.all_with_key(it => it.release, key) {
    (page, amount) = row.read(
      payment => (
        (payment.place.batch, payment.place.page),
        Totals { lines: 1, hours: payment.line.hours, cents: payment.line.cents },
      )
    )
    edit total = paid.get_or_insert(page, Totals {})
    total = total.plus(amount)
  }

  for row in @reversals.all_with_key(it => it.release, key) {
    (page, amount) = row.read(reversal => {
      Line { hours, cents, .. } = reversal.payment.line
      ((reversal.batch, reversal.page), Totals { lines: 1, hours: -hours, cents: -cents })
    })

    edit total = paid.get_or_insert(page, Totals {})
    total = total.plus(amount)
  }

  paid
}

// Returns none unless what was released matches each of the batch's pages, and its cover.
fn State.paid_in_batch(self, batch: BatchKey, paid: PaidByPage) -> Totals? {
  saved = try @covers.get(batch)
  kind = saved.cover.kind
  var in_batch = Totals {}
  for index, listed in saved.cover.listed {
    on_page = paid.get((batch.2, index + 1)) else Totals {}
    declared =
      try @pages.read((batch.0, batch.1, batch.2, PageNumber(index + 1)), page => page.declared)
    if on_page != kind.net(declared) or on_page != kind.net(listed) { return none }
    in_batch = in_batch.plus(on_page)
  }

  if in_batch == kind.net(saved.cover.declared) { in_batch } else { none }
}

fn Submission.released_header(self) -> BranchHeader? {
  if @verdict is some(report) and report.is_clean() { @header } else { none }
}
