// Proves what the audit's report to a branch can give away about the others. None of this runs.
import ./audit { Audited }
import ./balance { file_lines }
import ./evidence { Evidence }
import ./findings { Finding, PageProblem, Place, PlacedLine }
import ./old_lines { is_too_old }
import ./payments { Paid }
import ./reversals { is_payment_for }
import ./searched { searched_in_batch, searched_of_kind, searched_on_page }
import ./sightings { places_in, Sightings }
import ./timeline { Timeline }
import ./timesheet { Batch, BranchFile, BranchName, Code, Line, Shift, Week }

// **Privacy.** Take any two runs in which a branch sent the same file, and has the same released
// lines of its own. The rest of them may differ in any way, as long as each of that file's shifts
// is on the same balanced pages, and was paid by the same run from the same page, or not at all.
// Only its own payments have to be the same in full. Then the branch gets the same report in both.
pub proof fn only_shared_shifts_show(
  week: Week,
  sent: [BranchFile],
  paid: Paid,
  released: [List<PlacedLine>],
  at: Size,
  other_sent: [BranchFile],
  other_paid: Paid,
  other_released: [List<PlacedLine>],
  other_at: Size,
) {
  require at < sent.size, other_at < other_sent.size, sent[at] == other_sent[other_at]
  require released.size == sent.size, other_released.size == other_sent.size
  require released[at] == other_released[other_at]

  spec one = audit.audit(week, sent, paid, released)
  spec other = audit.audit(week, other_sent, other_paid, other_released)
  claim if every line in file_lines(sent[at]) {
    places_in(files_of(one), line.shift) == places_in(files_of(other), line.shift)
      and is_paid_alike(line.shift, sent[at].branch, paid, other_paid)
  } {
    one[at] == other[other_at]
  }

  if every line in file_lines(sent[at]) {
    places_in(files_of(one), line.shift) == places_in(files_of(other), line.shift)
      and is_paid_alike(line.shift, sent[at].branch, paid, other_paid)
  } {
    prove one[at].file == other[other_at].file
    prove every batch in one[at].file.batches { sent[at].batches.has(batch) }
    searched_lines_were_sent(one[at].file, sent[at])
    file_is_matched_alike(one[at].file, paid, other_paid)

    spec file = one[at].file
    spec own = audit.own_lines(week, file, released[at], reversals.matched_in(file, paid))
    spec sightings = Sightings.of(one.map(each => each.file))
    spec other_sightings = Sightings.of(other.map(each => each.file))
    spec evidence = Evidence { week, sightings, paid, own }
    spec other_evidence = Evidence { week, sightings: other_sightings, paid: other_paid, own }
    spec mismatches = balance.check_totals(file) + balance.check_set_aside(file, one[at].set_aside)
    prove identical(other[other_at].file, file)
    prove identical(other[other_at].set_aside, one[at].set_aside)
    prove one[at].findings == mismatches + told_of_file(file, evidence)
    prove other[other_at].findings == mismatches + told_of_file(file, other_evidence)
    file_is_told_alike(file, evidence, other_evidence)
  }
}

spec fn files_of(audited: [Audited]) -> [BranchFile] { audited.map(each => each.file) }

// Unless they're this branch's, the two payments may be for other hours, cents and clients.
spec fn is_paid_alike(shift: Shift, branch: BranchName, paid: Paid, other: Paid) -> Bool {
  paid.get(shift)?.week == other.get(shift)?.week
    and paid.get(shift)?.place == other.get(shift)?.place
    and if paid.get(shift) is some(payment) and payment.place.branch == branch {
      other.get(shift) == payment
    }
}

// ## Exactly what a branch is told about its shifts
// line_checks.stet claims to give these answers, which a proof can compare between two runs.

spec fn told_of_shift(shift: Shift, here: Place, evidence: Evidence) -> PageProblem? {
  if evidence.paid.get(shift) is some(payment) and not evidence.own.freed.has(shift) {
    return :paid(shift, payment.week, payment.place)
  }

  :duplicate(shift, try told_of_repeat(shift, here, evidence.sightings))
}

pub spec fn told_of_repeat(shift: Shift, here: Place, sightings: Sightings) -> Place? {
  places = sightings.places_of(shift)
  if places.size <= 1 { return none }
  places.first_where(place => place != here) else here
}

spec fn told_of_overlap(lines: [Line], own: Timeline) -> PageProblem? {
  first = try lines.first_where(line => not timeline.is_clear(line, own.lines))
  :overlaps(first.shift, try own.first_overlap(first))
}

spec fn told_of_age(lines: [Line], evidence: Evidence) -> PageProblem? {
  first = try lines.first_where(line => is_too_old(line.shift, evidence))
  :too_old(first.shift)
}

pub spec fn told_of_lines(lines: [Line], here: Place, evidence: Evidence) -> PageProblem? {
  first = lines.first_where(line => {
    evidence.is_still_paid(line.shift) or evidence.sightings.count(line.shift) > 1
  }) else return (told_of_overlap(lines, evidence.own.timeline) else told_of_age(lines, evidence))

  told_of_shift(first.shift, here, evidence)
}

pub spec fn told_of_reversals(
  lines: [Line],
  here: Place,
  client: Code,
  evidence: Evidence,
) -> PageProblem? {
  first = try lines.first_where(line => {
    not is_payment_for(evidence.paid.get(line.shift), here.branch, client, line)
      or evidence.own.reversals.count(line.shift) > 1
  })

  if not is_payment_for(evidence.paid.get(first.shift), here.branch, client, first) {
    return :unpaid(first.shift)
  }

  :duplicate(first.shift, try told_of_repeat(first.shift, here, evidence.own.reversals))
}

pub spec fn told_of_page(
  branch: BranchName,
  batch: Batch,
  index: Int,
  evidence: Evidence,
) -> [Finding] {
  if not 0 <= index < batch.slots.size { return [] }
  here = Place { branch, batch: batch.number, page: index + 1 }
  lines = searched_on_page(batch.slots[index])
  told = match batch.kind {
    :pay => told_of_lines(lines, here, evidence)
    :reversal => told_of_reversals(lines, here, batch.client, evidence)
  }

  if told is some(problem) { [:page(batch.number, index + 1, problem)] } else { [] }
}

pub spec fn told_of_batch(branch: BranchName, batch: Batch, evidence: Evidence) -> [Finding] {
  range_list(0, batch.slots.size).flat_map(index => told_of_page(branch, batch, index, evidence))
}

pub spec fn told_of_file(file: BranchFile, evidence: Evidence) -> [Finding] {
  file.batches.flat_map(batch => told_of_batch(file.branch, batch, evidence))
}

// ## Lemmas

proof fn searched_lines_were_sent(counted: BranchFile, sent: BranchFile) {
  require every batch in counted.batches { sent.batches.has(batch) }
  claim every batch in counted.batches {
    every line in searched_in_batch(batch) { file_lines(sent).has(line) }
  }

  prove every batch in counted.batches {
    every line in searched_in_batch(batch) { balance.batch_lines(batch).has(line) }
  }
}

proof fn file_is_matched_alike(file: BranchFile, a_paid: Paid, b_paid: Paid) {
  require every batch in file.batches {
    every line in searched_in_batch(batch) {
      is_paid_alike(line.shift, file.branch, a_paid, b_paid)
    }
  }

  claim identical(reversals.matched_in(file, a_paid), reversals.matched_in(file, b_paid))

  prove every batch in file.batches {
    identical(
      reversals.matched_in_batch(file.branch, batch, a_paid),
      reversals.matched_in_batch(file.branch, batch, b_paid),
    )
  } by {
    lines_are_matched_alike(
      searched_of_kind(batch, :reversal),
      file.branch,
      batch.client,
      a_paid,
      b_paid,
    )
  }
}

proof fn lines_are_matched_alike(
  lines: [Line],
  branch: BranchName,
  client: Code,
  a_paid: Paid,
  b_paid: Paid,
) {
  require every line in lines { is_paid_alike(line.shift, branch, a_paid, b_paid) }
  claim identical(
    lines.filter(line => is_payment_for(a_paid.get(line.shift), branch, client, line)),
    lines.filter(line => is_payment_for(b_paid.get(line.shift), branch, client, line)),
  )

  if lines.size > 0 {
    lines_are_matched_alike(lines[..lines.size - 1], branch, client, a_paid, b_paid)
  }
}

spec fn look_alike(lines: [Line], branch: BranchName, a: Evidence, b: Evidence) -> Bool {
  a.week == b.week and identical(a.own, b.own) and every line in lines {
    a.sightings.places_of(line.shift) == b.sightings.places_of(line.shift)
      and is_paid_alike(line.shift, branch, a.paid, b.paid)
  }
}

proof fn file_is_told_alike(file: BranchFile, a: Evidence, b: Evidence) {
  require every batch in file.batches { look_alike(searched_in_batch(batch), file.branch, a, b) }
  claim told_of_file(file, a) == told_of_file(file, b)

  prove every batch in file.batches {
    told_of_batch(file.branch, batch, a) == told_of_batch(file.branch, batch, b)
  } by {
    batch_is_told_alike(file.branch, batch, a, b)
  }
}

proof fn batch_is_told_alike(branch: BranchName, batch: Batch, a: Evidence, b: Evidence) {
  require look_alike(searched_in_batch(batch), branch, a, b)
  claim told_of_batch(branch, batch, a) == told_of_batch(branch, batch, b)

  prove every index in 0..batch.slots.size {
    told_of_page(branch, batch, index, a) == told_of_page(branch, batch, index, b)
  } by {
    lines_are_told_alike(
      searched_on_page(batch.slots[index]),
      Place { branch, batch: batch.number, page: index + 1 },
      batch.client,
      a,
      b,
    )
  }
}

proof fn lines_are_told_alike(lines: [Line], here: Place, client: Code, a: Evidence, b: Evidence) {
  require look_alike(lines, here.branch, a, b)
  claim told_of_lines(lines, here, a) == told_of_lines(lines, here, b)
  claim told_of_reversals(lines, here, client, a) == told_of_reversals(lines, here, client, b)
}
