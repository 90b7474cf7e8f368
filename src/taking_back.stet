// Moves each payment that a cutoff reverses from those that stand into its reversal.
part of state

fn State.take_back_all(edit self, week: Week, all: [Audited]) {
  for audited in all {
    if audited.is_releasable() { @take_back(week, audited.file) }
  }
}

fn State.take_back(edit self, week: Week, file: BranchFile) {
  for placed in duplicates.placed_lines(week, file, :reversal) {
    PlacedLine { line, batch, page, .. } = placed
    payment = @payments.get(line.shift) else panic("the audit matched it with a payment")
    @payments.remove(line.shift)
    @reversals.insert(payment.id(), Reversal { week, batch, page, payment })
  }
}
