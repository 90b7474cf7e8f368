// Closes a run: saves each branch's verdict, and the reversals and payments of those that are
// released.
part of state

// Each of the file's pay lines is its shift's payment, which names the page that it came from.
spec fn State.pays(self, week: Week, file: BranchFile) -> Bool {
  every line in lines_of(file, :pay) {
    @payments.row(line.shift) is some(payment)
      and payment.line == line
      and payments.is_from(payment, week, file, :pay)
  }
}

spec fn State.has_verdict(self, week: Week, audited: Audited) -> Bool {
  @submissions.row((week, audited.file.branch)) is some(submission)
    and submission.verdict is some(report)
    and report.is_of(audited)
}

// A shift that's paid had no payment, or one that's reversed. Any other keeps what it had, unless
// that's reversed.
spec fn State.has_settled(self, was: State, week: Week, all: [Audited]) -> Bool {
  @has_only_released_reversals(was, week, all) and every shift: Shift {
    left = if audit.is_taken_back(all, shift) { none } else { was.payments.row(shift) }
    if audit.times_released(all, shift) > 0 {
      audit.times_released(all, shift) == 1 and left is none
    } else {
      @payments.row(shift) == left
    }
  }
}

// Releases each branch that has nothing against it. Doing it again changes nothing, so it's safe to
// retry after a lost reply.
pub fn State.cut_off(edit self, week: Week) {
  claim succeeds == (old self).runs.has(week)
  claim if succeeds { @has_closed(week) }
  claim if fails or (old self).has_closed(week) { identical(self, old self) }

  // **Cutoff.** Each branch gets the audit's verdict, and each line that it releases is paid.
  claim if succeeds and not (old self).has_closed(week) {
    every each in (old self).audit_run(week) {
      @has_verdict(week, each) and if each.is_releasable() { @pays(week, each.file) }
    }
  }

  claim if succeeds and not (old self).has_closed(week) and (old self).is_valid() {
    @has_every_reversal(old self, week, (old self).audit_run(week))
  }

  // Nothing else is paid, and just the payments that it reverses stop standing.
  claim if succeeds and not (old self).has_closed(week) {
    @has_settled(old self, week, (old self).audit_run(week))
  }

  claim @pays_nothing_old_since(old self)
  claim @takes_back_exactly_since(old self) and @keeps_releases_of(old self)
  claim if (old self).is_valid() and (old self).reads_whole_ranges() {
    @pays_no_time_twice_since(old self)
  }

  claim @differs_only_in_run(old self, week)
  claim if succeeds and (old self).is_valid() { @is_valid() }

  @check_has_run(week)
  if @has_closed(week) { return }
  all = @audit_run(week)
  spec before = self
  @take_back_all(week, all)  // This comes first, to make room for the corrections.
  spec between = self
  proof @saves_every_reversal(before, week, all)
  proof reversals_make_room(before, between, week, all)
  @release_all(week, all)
  _ = @runs.update(week, run => { run.is_closed = true })
  proof @stays_valid(before, week, all)
  proof @pays_no_time_twice(before, week, all)
  proof @pays_nothing_old(before, week, all)
  proof @keeps_releases(before, week, all)
}

// Saves each verdict, and pays the branches that can be released.
fn State.release_all(edit self, week: Week, all: [Audited]) {
  proved require @runs.has(week) and @has_just_branches(week, all.map(each => each.file))
  proved require every shift: Shift {
    audit.times_released(all, shift) <= if @payments.row(shift) is none { 1 } else { 0 }
  }

  claim identical(@runs, old @runs) and identical(@reversals, old @reversals)
  claim @differs_only_in_run(old self, week)
  claim every each in all {
    @has_verdict(week, each) and if each.is_releasable() { @pays(week, each.file) }
  }

  claim every shift: Shift {
    @payments.row(shift) == (old self).payments.row(shift) or audit.times_released(all, shift) > 0
  }

  spec before = self
  for done, audited in all {
    invariant identical(@runs, before.runs) and @differs_only_in_run(before, week)
    invariant every each in all { @submissions.row((week, each.file.branch)) is not none }
    invariant every i in 0..done { @has_verdict(week, all[i]) }

    // No two branches pay the same shift, so a later release leaves an earlier one alone.
    invariant every i in 0..done {
      if all[i].is_releasable() { @pays(week, all[i].file) }
    }

    invariant every shift: Shift {
      @payments.row(shift) == before.payments.row(shift)
        or audit.times_released(all[..done], shift) > 0
    }

    prove every shift: Shift {
      audit.times_released(all[..done + 1], shift) <= audit.times_released(all, shift)
    }

    key = (week, audited.file.branch)
    _ = @submissions.update(key, submission => { submission.verdict = audited.report() })
    if audited.is_releasable() { @release(week, audited.file) }
  }
}

fn State.release(edit self, week: Week, file: BranchFile) {
  // So `insert` can't panic, which would leave a run that could never be closed.
  proved require every line in lines_of(file, :pay) {
    @payments.row(line.shift) is none and times_in(lines_of(file, :pay), line.shift) <= 1
  }

  claim @pays(week, file)
  claim every shift: Shift {
    times_in(lines_of(file, :pay), shift) > 0
      or @payments.row(shift) == (old self).payments.row(shift)
  }

  claim identical(self, State { ..old self, payments: @payments })

  due = payments.for_file(week, file)
  prove every i, line in lines_of(file, :pay) { due[i].line == line }
  for done, payment in due {
    invariant every shift: Shift {
      times_in(lines_of(file, :pay)[..done], shift) > 0
        or @payments.row(shift) == (old self).payments.row(shift)
    }

    // This step is the proof that the shift has no payment yet.
    prove @payments.row(payment.line.shift) is none
    @payments.insert(payment.line.shift, payment)
  }
}

// ## Lemmas

// In these, `self` is `before` after the cutoff whose audit was `all`, and `between` has just its
// reversals.
proof fn reversals_make_room(before: State, between: State, week: Week, all: [Audited]) {
  require between.has_taken_back(before, week, all)
  require every each in all {
    if each.is_releasable() {
      before.is_sound_among(each.file, all.map(other => other.file))
    }
  }

  claim every shift: Shift {
    if audit.times_released(all, shift) > 0 { between.payments.row(shift) is none }
  }
}

proof fn State.pays_only_releases(self, before: State, week: Week, all: [Audited]) {
  require @has_settled(before, week, all)
  require every each in all {
    if each.is_releasable() { @pays(week, each.file) }
  }

  claim every shift: Shift {
    if @payments.row(shift) is some(payment)
        and (before.payments.row(shift) != payment or audit.is_taken_back(all, shift)) {
      payment.week == week
        and payment.line.shift == shift
        and any each in all { releases(each, payment) }
    }
  }
}

proof fn State.keeps_releases(self, before: State, week: Week, all: [Audited]) {
  require before.is_open(week), @has_settled(before, week, all), @takes_back_exactly_since(before)
  require every each in all {
    if each.is_releasable() { @pays(week, each.file) }
  }

  claim @keeps_releases_of(before)

  @pays_only_releases(before, week, all)
}

proof fn State.stays_valid(self, before: State, week: Week, all: [Audited]) {
  require before.is_open(week), @has_closed(week), @differs_only_in_run(before, week)
  require before.has_just_branches(week, all.map(each => each.file))
  require every each in all {
    before.stores_all_of(week, each.file) and @has_verdict(week, each)
  }

  require every each in all {
    if each.is_releasable() { file_balances(each.file) and @pays(week, each.file) }
  }

  require @has_settled(before, week, all)
  require @takes_back_exactly_since(before)
  claim if before.is_valid() { @is_valid() }

  @pays_only_releases(before, week, all)
  prove every each in all {
    if each.is_releasable() {
      every line in lines_of(each.file, :pay) {
        @payments.row(line.shift) is some(payment)
          and payment.line == line
          and @backs(payment, :pay)
      }
    }
  } by {
    @release_is_backed(week, each, :pay)
  }

  prove every each in all {
    if each.is_releasable() {
      every sent: Payment {
        if payments.is_from(sent, week, each.file, :reversal) { @backs(sent, :reversal) }
      }
    }
  }

  if before.is_valid() {
    prove every payment: Payment {
      every kind: Kind {
        if before.backs(payment, kind) { payment.week != week and @backs(payment, kind) }
      }
    }
  }
}

proof fn State.pays_no_time_twice(self, before: State, week: Week, all: [Audited]) {
  require every each in all {
    if each.is_releasable() { @pays(week, each.file) }
  }

  require every each in all {
    if each.is_releasable() and before.reads_whole_ranges() { before.has_no_overlaps(each.file) }
  }

  require all.map(each => each.file).all_distinct(file => file.branch)
  require @has_settled(before, week, all)
  claim if @is_valid() and before.reads_whole_ranges() { @pays_no_time_twice_since(before) }

  if @is_valid() and before.reads_whole_ranges() {
    @pays_only_releases(before, week, all)
    prove every a: Line {
      every b: Line {
        a.shift == b.shift or timeline.overlap(a, b) or are_apart(a, b)
      }
    }
  }
}

proof fn State.pays_nothing_old(self, before: State, week: Week, all: [Audited]) {
  require @has_settled(before, week, all)
  require every each in all {
    if each.is_releasable() { @pays(week, each.file) }
  }

  require every each in all {
    if each.is_releasable() {
      before.can_take_back(each.file) and audit.has_nothing_too_old(each.file, week)
    }
  }

  claim @pays_nothing_old_since(before)

  @pays_only_releases(before, week, all)
  prove every each in all {
    every shift: Shift {
      if each.is_releasable() and reverses(each.file, shift) {
        before.payments.row(shift)?.place.branch == each.file.branch
      }
    }
  }
}

spec fn releases(audited: Audited, payment: Payment) -> Bool {
  audited.findings.size == 0
    and audited.file.branch == payment.place.branch
    and lines_of(audited.file, :pay).has(payment.line)
}

proof fn State.release_is_backed(self, week: Week, audited: Audited, kind: Kind) {
  require audited.findings.size == 0, file_balances(audited.file)
  require every batch in audited.file.batches { @stores_batch(week, audited.file.branch, batch) }
  require @has_verdict(week, audited)
  claim every payment: Payment {
    if payments.is_from(payment, week, audited.file, kind) { @backs(payment, kind) }
  }
}
