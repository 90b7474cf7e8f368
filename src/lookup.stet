// Finds what every run released for one worker, without reading any other worker's pay.
part of state

// A branch gets only its own rows, since the others have another branch's hours, pay and clients.
pub fn State.pay_of(self, worker: Code, caller: Caller) -> List<RunPay> {
  // **Privacy.** A branch gets no other branch's group.
  claim every run in result { caller is :payroll or caller == :branch(run.branch) }

  // **Rows.** Each is one that LINES gives for its run and branch, and is listed once.
  claim payments.are_sorted(result)
  claim every run in result { run.has_rows() and @has_rows_of(run) }
  claim if @is_valid() {
    every run in result { @has_released(run.week, run.branch) and run.has_no_repeats() }
  }

  // They're just the worker's rows that the caller may read.
  claim if @is_valid() and @reads_whole_ranges() and @reads_only_ranges() {
    every payment: Payment {
      payments.lists_payment(result, payment)
        == (@has_payment(payment) and is_asked_for(payment, worker, caller))
    }
  }

  claim every reversal: Reversal {
    payments.lists_reversal(result, reversal)
      == (@has_reversal(reversal) and is_asked_for(reversal.payment, worker, caller))
  }

  reversals = @reversals_of(worker, caller)
  paid = @standing_pay_of(worker, caller) + reversals.map(each => each.payment)
  prove every payment in paid {
    @has_payment(payment) and caller.may_read(payment.place.branch)
  }

  prove if @is_valid() { paid.all_distinct(each => each.id()) }
  prove if @is_valid() {
    every payment in paid { @has_released(payment.week, payment.place.branch) }
  }

  prove if @is_valid() and @reads_whole_ranges() and @reads_only_ranges() {
    every payment: Payment {
      paid.has(payment) == (@has_payment(payment) and is_asked_for(payment, worker, caller))
    }
  }

  runs = payments.by_run(paid, reversals)
  prove if @is_valid() {
    every run in runs { @has_released(run.week, run.branch) }
  } by {
    prove every run in runs {
      if run.release.payments.size > 0 {
        paid.has(run.release.payments[0])
          and run.release.payments[0].week == run.week
          and run.release.payments[0].place.branch == run.branch
      }
    }

    prove every run in runs {
      if run.release.reversals.size > 0 {
        reversals.has(run.release.reversals[0])
          and run.release.reversals[0].week == run.week
          and run.release.reversals[0].payment.place.branch == run.branch
      }
    }
  }

  runs
}

// Like `reads_whole_ranges`, this is promised by the store and tested in state.tests. It's a
// condition of the claim that a lookup has just its worker's pay.
spec fn State.reads_only_ranges(self) -> Bool {
  every first: Shift {
    every last: Shift {
      every shift: Shift {
        if @payments.all().from(first).through(last).plan.rows.has(shift) { first <= shift <= last }
      }
    }
  }
}

spec fn is_asked_for(payment: Payment, worker: Code, caller: Caller) -> Bool {
  payment.line.shift.worker == worker
    and (caller is :payroll or caller == :branch(payment.place.branch))
}

// `released` is claimed to give every payment and reversal that passes this test.
spec fn State.has_rows_of(self, run: RunPay) -> Bool {
  every payment in run.release.payments {
    @has_payment(payment) and payment.week == run.week and payment.place.branch == run.branch
  }
    and every reversal in run.release.reversals {
      @has_reversal(reversal)
        and reversal.week == run.week
        and reversal.payment.place.branch == run.branch
    }
}

fn State.standing_pay_of(self, worker: Code, caller: Caller) -> List<Payment> {
  claim every payment in result {
    caller.may_read(payment.place.branch) and any shift: Shift { @payments.row(shift) == payment }
  }

  claim if @is_valid() { result.all_distinct(each => each.id()) }
  claim if @is_valid() and @reads_whole_ranges() and @reads_only_ranges() {
    every payment: Payment {
      result.has(payment)
        == (@payments.row(payment.line.shift) == payment and is_asked_for(payment, worker, caller))
    }
  }

  first = Shift { worker, date: first_date, start: 0 }
  last = Shift { worker, date: last_date, start: 24 * 60 - 1 }
  prove every shift: Shift { (shift.worker == worker) == (first <= shift <= last) }
  rows = @payments.all().from(first).through(last).to_list()
  prove rows.all_distinct(row => row.0)
  prove every row in rows { @payments.row(row.0) == row.1 }
  all = rows.map(row => row.1)
  prove if @is_valid() { all.all_distinct(each => each.id()) }
  prove if @is_valid() and @reads_only_ranges() {
    every each in all { each.line.shift.worker == worker }
  }

  prove if @reads_whole_ranges() {
    every shift: Shift {
      if shift.worker == worker and @payments.row(shift) is some(payment) { all.has(payment) }
    }
  }

  all.filter(each => caller.may_read(each.place.branch))
}

fn State.reversals_of(self, worker: Code, caller: Caller) -> List<Reversal> {
  claim if @is_valid() { result.all_distinct(each => each.payment.id()) }
  claim every reversal: Reversal {
    result.has(reversal)
      == (@has_reversal(reversal) and is_asked_for(reversal.payment, worker, caller))
  }

  rows = @reversals.all_with_key(it => it.worker, worker).to_list()
  all = rows.map(row => row.1)
  prove if @is_valid() { all.all_distinct(each => each.payment.id()) }
  prove every id: PaymentId {
    if @reversals.row(id) is some(reversal) and reversal.payment.line.shift.worker == worker {
      all.has(reversal)
    }
  }

  all.filter(each => caller.may_read(each.payment.place.branch))
}
