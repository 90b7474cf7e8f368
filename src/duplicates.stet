// Finds the shifts that are on more than one pay line of a run, in any of its branches, or that
// another run has paid, and the pay lines that overlap another of their own branch's or are too
// old. Reversal pages are passed to reversals.stet.
import ./evidence { Evidence }
import ./findings { asks_for_page, Finding, PageProblem, Place }
import ./old_lines { is_too_old }
import ./privacy
import ./reversals
import ./searched { lines_to_search, searched_in_batch, searched_on_page, times_in }
import ./timeline
import ./timesheet { Batch, BranchFile, BranchName, Line }

pub spec fn are_payable(lines: [Line], evidence: Evidence) -> Bool {
  every line in lines {
    evidence.sightings.count(line.shift) <= 1
      and not evidence.is_still_paid(line.shift)
      and timeline.is_clear(line, evidence.own.timeline.lines)
      and not is_too_old(line.shift, evidence)
  }
}

// The lines are from that batch of that branch.
pub spec fn are_acceptable(
  lines: [Line],
  branch: BranchName,
  batch: Batch,
  evidence: Evidence,
) -> Bool {
  match batch.kind {
    :pay => are_payable(lines, evidence)
    :reversal => reversals.are_reversible(lines, branch, batch.client, evidence)
  }
}

// The page that's `here` has the shift that's named, and so does the other place.
spec fn is_true_of_lines(
  problem: PageProblem,
  lines: [Line],
  here: Place,
  evidence: Evidence,
) -> Bool {
  match problem {
    :paid(shift, week, place) => times_in(lines, shift) > 0
      and not evidence.own.freed.has(shift)
      and evidence.paid.get(shift) is some(payment)
      and payment.week == week
      and payment.place == place
    :duplicate(shift, other) =>
      times_in(lines, shift) > 0 and evidence.sightings.is_repeat(shift, here, other)
    :overlaps(shift, other) => any line in lines {
      line.shift == shift and timeline.is_first_overlap(other, line, evidence.own.timeline.lines)
    }
    :too_old(shift) => times_in(lines, shift) > 0 and is_too_old(shift, evidence)
    :missing | :off(_) | :differs(_) | :unpaid(_) => false
  }
}

spec fn is_true_of_batch(
  finding: Finding,
  branch: BranchName,
  batch: Batch,
  evidence: Evidence,
) -> Bool {
  :page(named, page, problem) = finding else return false
  if named != batch.number or not 1 <= page <= batch.slots.size { return false }

  here = Place { branch, batch: named, page }
  lines = searched_on_page(batch.slots[page - 1])
  match batch.kind {
    :pay => is_true_of_lines(problem, lines, here, evidence)
    :reversal => reversals.is_true_of_lines(problem, lines, here, batch.client, evidence)
  }
}

pub spec fn is_true_repeat(finding: Finding, file: BranchFile, evidence: Evidence) -> Bool {
  any batch in file.batches { is_true_of_batch(finding, file.branch, batch, evidence) }
}

spec fn asks_for_repeats_in(
  found: [Finding],
  branch: BranchName,
  batch: Batch,
  evidence: Evidence,
) -> Bool {
  every index, slot in batch.slots {
    are_acceptable(searched_on_page(slot), branch, batch, evidence)
      or asks_for_page(found, batch.number, index + 1)
  }
}

pub spec fn asks_for_every_repeat(found: [Finding], file: BranchFile, evidence: Evidence) -> Bool {
  every batch in file.batches { asks_for_repeats_in(found, file.branch, batch, evidence) }
}

// Returns the first paid or repeated shift of the page that's `here`, or else its first overlap,
// or else its first line that's too old.
fn page_problem(lines: [Line], here: Place, evidence: Evidence) -> PageProblem? {
  claim (result is none) == are_payable(lines, evidence)
  claim if result is some(problem) { is_true_of_lines(problem, lines, here, evidence) }
  claim result == privacy.told_of_lines(lines, here, evidence)

  for line in lines {
    if evidence.paid.get(line.shift) is some(payment) and not evidence.own.freed.has(line.shift) {
      return :paid(line.shift, payment.week, payment.place)
    }

    if evidence.sightings.other_place(line.shift, here) is some(other) {
      return :duplicate(line.shift, other)
    }
  }

  for line in lines {
    if evidence.own.timeline.first_overlap(line) is some(other) {
      return :overlaps(line.shift, other)
    }
  }

  too_old = try lines.first_where(line => is_too_old(line.shift, evidence))
  :too_old(too_old.shift)
}

fn check_batch(branch: BranchName, batch: Batch, evidence: Evidence) -> List<Finding> {
  claim result.is_empty() == are_acceptable(searched_in_batch(batch), branch, batch, evidence)
  claim every finding in result { is_true_of_batch(finding, branch, batch, evidence) }
  claim asks_for_repeats_in(result, branch, batch, evidence)
  claim result == privacy.told_of_batch(branch, batch, evidence)

  var found = List<Finding>()
  for index, slot in batch.slots {
    here = Place { branch, batch: batch.number, page: index + 1 }
    lines = lines_to_search(slot)
    first_problem = match batch.kind {
      :pay => page_problem(lines, here, evidence)
      :reversal => reversals.page_problem(lines, here, batch.client, evidence)
    }

    if first_problem is some(problem) { found.push(:page(batch.number, index + 1, problem)) }
  }

  found
}

// Every page that has a repeat or an overlap is asked for, since any of them could be the wrong
// one.
pub fn check_shifts(file: BranchFile, evidence: Evidence) -> List<Finding> {
  claim result.is_empty() == every batch in file.batches {
    are_acceptable(searched_in_batch(batch), file.branch, batch, evidence)
  }

  claim every finding in result { is_true_repeat(finding, file, evidence) }
  claim asks_for_every_repeat(result, file, evidence)
  claim result == privacy.told_of_file(file, evidence)

  var found = List<Finding>()
  for batch in file.batches { found.append(check_batch(file.branch, batch, evidence)) }

  found
}
