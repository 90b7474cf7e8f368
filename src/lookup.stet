// Finds what every run released for one worker, without reading any other worker's pay.
part of state

// A branch gets only its own rows, since the others have another branch's hours, pay and clients.
pub fn State.pay_of(self, worker: Code, caller: Caller) -> List<RunPay> {
  first = Shift { worker, date: first_date, start: 0 }
  last = Shift { worker, date: last_date, start: 24 * 60 - 1 }
  standing = @payments_between(first, last).filter(each => caller.may_read(each.place.branch))
  reversals = @reversals
    .all_with_key(it => it.worker, worker)
    .values()
    .filter(each => caller.may_read(each.payment.place.branch))
  payments.by_run(standing + reversals.map(each => each.payment), reversals)
}
