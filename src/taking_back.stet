// Moves each payment that a cutoff reverses from those that stand into its reversal.
part of state

// ## What it means to take back

// Each reversal that's new is a line of one of the file's reversal pages.
spec fn State.has_only_reversals_from(self, was: State, week: Week, file: BranchFile) -> Bool {
  every id: PaymentId {
    if was.reversals.row(id) is none and @reversals.row(id) is some(reversal) {
      reverses(file, id.1) and payments.is_from(reversal.as_sent(), week, file, :reversal)
    }
  }
}

// Just the payments that the released branches reverse are gone, and their pages took them back.
spec fn State.has_taken_back(self, was: State, week: Week, all: [Audited]) -> Bool {
  @takes_back_exactly_since(was)
    and every shift: Shift {
      @payments.row(shift)
        == if audit.is_taken_back(all, shift) { none } else { was.payments.row(shift) }
    }
    and @has_only_released_reversals(was, week, all)
}

spec fn State.has_only_released_reversals(self, was: State, week: Week, all: [Audited]) -> Bool {
  every id: PaymentId {
    if was.reversals.row(id) is none and @reversals.row(id) is some(reversal) {
      any each in all {
        each.findings.size == 0
          and reverses(each.file, id.1)
          and payments.is_from(reversal.as_sent(), week, each.file, :reversal)
      }
    }
  }
}

// Each reversal line that's released has its payment in a new reversal.
spec fn State.has_every_reversal(self, was: State, week: Week, all: [Audited]) -> Bool {
  every shift: Shift {
    if audit.is_taken_back(all, shift) {
      was.payments.row(shift) is some(payment)
        and was.reversals.row(payment.id()) is none
        and @reversals.row(payment.id()) is some(reversal)
        and reversal.payment == payment
        and reversal.week == week
    }
  }
}

// ## Taking back

fn State.take_back_all(edit self, week: Week, all: [Audited]) {
  proved require all.map(each => each.file).all_distinct(file => file.branch)
  proved require every each in all {
    if each.is_releasable() { file_balances(each.file) and @can_take_back(each.file) }
  }

  claim @has_taken_back(old self, week, all)
  claim identical(self, State { ..old self, payments: @payments, reversals: @reversals })

  for done, audited in all {
    // A branch takes back only its own payments, so the later branches' reversals still match.
    invariant @has_taken_back(old self, week, all[..done])
    invariant every i in done..all.size {
      if all[i].is_releasable() { @can_take_back(all[i].file) }
    }

    if audited.is_releasable() { @take_back(week, audited.file) }
  }
}

fn State.take_back(edit self, week: Week, file: BranchFile) {
  proved require file_balances(file) and @can_take_back(file)

  claim @takes_back_exactly_since(old self) and @has_only_reversals_from(old self, week, file)
  claim every shift: Shift {
    @payments.row(shift)
      == if reverses(file, shift) { none } else { (old self).payments.row(shift) }
  }

  claim every shift: Shift {
    if (old self).payments.row(shift) is some(payment) and payment.place.branch != file.branch {
      @payments.row(shift) == payment
    }
  }

  claim identical(self, State { ..old self, payments: @payments, reversals: @reversals })

  due = searched.placed_lines(week, file, :reversal)
  proof searched.all_are_searched(file, :reversal)
  prove every i, line in lines_of(file, :reversal) { due[i].line == line }
  prove every placed in due { @can_take_back_line(placed, week, file) } by {
    @placed_line_matches(placed, week, file)
  }

  for done, placed in due {
    invariant @takes_back_exactly_since(old self) and @has_only_reversals_from(old self, week, file)
    invariant every shift: Shift {
      @payments.row(shift)
        == if times_in(lines_of(file, :reversal)[..done], shift) > 0 {
          none
        } else {
          (old self).payments.row(shift)
        }
    }

    invariant every id: PaymentId {
      @reversals.row(id) == (old self).reversals.row(id) or @payments.row(id.1) is none
    }

    PlacedLine { line, batch, page, .. } = placed

    // This step is the proof that the payment is still there.
    prove @payments.row(line.shift) is not none
    payment = @payments.get(line.shift) else panic("the audit matched it with a payment")

    // And this is the proof that `insert` can't panic.
    prove if (old self).is_valid() { @reversals.row(payment.id()) is none }
    @payments.remove(line.shift)
    @reversals.insert(payment.id(), Reversal { week, batch, page, payment })
  }
}

// ## Lemmas

spec fn State.can_take_back_line(self, placed: PlacedLine, week: Week, file: BranchFile) -> Bool {
  payment = @payments.row(placed.line.shift) else return false
  reversal = Reversal { week, batch: placed.batch, page: placed.page, payment }
  payment.place.branch == file.branch
    and times_in(lines_of(file, :reversal), placed.line.shift) <= 1
    and payments.is_from(reversal.as_sent(), week, file, :reversal)
}

proof fn State.placed_line_matches(self, placed: PlacedLine, week: Week, file: BranchFile) {
  require @can_take_back(file)
  require any batch in file.batches {
    batch.kind == :reversal and searched.is_placed_in(placed, week, batch)
  }

  claim @can_take_back_line(placed, week, file)
}

proof fn State.saves_every_reversal(self, was: State, week: Week, all: [Audited]) {
  require @has_taken_back(was, week, all)
  require every each in all {
    if each.is_releasable() { was.can_take_back(each.file) }
  }

  claim if was.is_valid() { @has_every_reversal(was, week, all) }
}
