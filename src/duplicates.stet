// Finds the shifts that are on more than one pay line of a run, in any of its branches, or that
// another run has paid, and the pay lines that overlap another of their own branch's or are too
// old. Reversal pages are passed to reversals.stet.
import ./findings { asks_for_page, Finding, PageProblem, Place }
import ./payments { Paid }
import ./privacy
import ./reversals
import ./searched { lines_to_search, searched_in_batch, searched_on_page, times_in }
import ./sightings { Sightings }
import ./timeline { Timeline }
import ./timesheet { Batch, BranchFile, BranchName, Line, Shift, Week }

// One branch's lines, which only its own are checked against.
pub data OwnLines {
  week: Week,
  timeline: Timeline,
  reversals: Sightings,
  freed: Set<Shift>,  // Its reversal lines match these shifts' payments.
}

pub spec fn is_still_paid(shift: Shift, paid: Paid, own: OwnLines) -> Bool {
  paid.has(shift) and not own.freed.has(shift)
}

// A correction may be of any age.
pub fn OwnLines.is_too_old(self, shift: Shift) -> Bool {
  claim result == (@week.day_number() - shift.date.day_number() > 182 and not @freed.has(shift))

  shift.is_old(@week) and not @freed.has(shift)
}

pub spec fn are_payable(lines: [Line], sightings: Sightings, paid: Paid, own: OwnLines) -> Bool {
  every line in lines {
    sightings.count(line.shift) <= 1
      and not is_still_paid(line.shift, paid, own)
      and timeline.is_clear(line, own.timeline.lines)
      and not own.is_too_old(line.shift)
  }
}

// The lines are from that batch of that branch.
pub spec fn are_acceptable(
  lines: [Line],
  branch: BranchName,
  batch: Batch,
  sightings: Sightings,
  paid: Paid,
  own: OwnLines,
) -> Bool {
  match batch.kind {
    :pay => are_payable(lines, sightings, paid, own)
    :reversal => reversals.are_reversible(lines, branch, batch.client, paid, own.reversals)
  }
}

// The page that's `here` has the shift that's named, and so does the other place.
spec fn is_true_of_lines(
  problem: PageProblem,
  lines: [Line],
  here: Place,
  sightings: Sightings,
  paid: Paid,
  own: OwnLines,
) -> Bool {
  match problem {
    :paid(shift, week, place) => times_in(lines, shift) > 0
      and not own.freed.has(shift)
      and paid.get(shift) is some(payment)
      and payment.week == week
      and payment.place == place
    :duplicate(shift, other) =>
      times_in(lines, shift) > 0 and sightings.is_repeat(shift, here, other)
    :overlaps(shift, other) => any line in lines {
      line.shift == shift and timeline.is_first_overlap(other, line, own.timeline.lines)
    }
    :too_old(shift) => times_in(lines, shift) > 0 and own.is_too_old(shift)
    :missing | :off(_) | :differs(_) | :unpaid(_) => false
  }
}

spec fn is_true_of_batch(
  finding: Finding,
  branch: BranchName,
  batch: Batch,
  sightings: Sightings,
  paid: Paid,
  own: OwnLines,
) -> Bool {
  :page(named, page, problem) = finding else return false
  if named != batch.number or not 1 <= page <= batch.slots.size { return false }

  here = Place { branch, batch: named, page }
  lines = searched_on_page(batch.slots[page - 1])
  match batch.kind {
    :pay => is_true_of_lines(problem, lines, here, sightings, paid, own)
    :reversal => reversals.is_true_of_lines(problem, lines, here, batch.client, paid, own.reversals)
  }
}

pub spec fn is_true_repeat(
  finding: Finding,
  file: BranchFile,
  sightings: Sightings,
  paid: Paid,
  own: OwnLines,
) -> Bool {
  any batch in file.batches {
    is_true_of_batch(finding, file.branch, batch, sightings, paid, own)
  }
}

spec fn asks_for_repeats_in(
  found: [Finding],
  branch: BranchName,
  batch: Batch,
  sightings: Sightings,
  paid: Paid,
  own: OwnLines,
) -> Bool {
  every index, slot in batch.slots {
    are_acceptable(searched_on_page(slot), branch, batch, sightings, paid, own)
      or asks_for_page(found, batch.number, index + 1)
  }
}

pub spec fn asks_for_every_repeat(
  found: [Finding],
  file: BranchFile,
  sightings: Sightings,
  paid: Paid,
  own: OwnLines,
) -> Bool {
  every batch in file.batches {
    asks_for_repeats_in(found, file.branch, batch, sightings, paid, own)
  }
}

// Returns the first paid or repeated shift of the page that's `here`, or else its first overlap,
// or else its first line that's too old.
fn page_problem(
  lines: [Line],
  here: Place,
  sightings: Sightings,
  paid: Paid,
  own: OwnLines,
) -> PageProblem? {
  claim (result is none) == are_payable(lines, sightings, paid, own)
  claim if result is some(problem) { is_true_of_lines(problem, lines, here, sightings, paid, own) }
  claim result == privacy.told_of_lines(lines, here, sightings, paid, own)

  for line in lines {
    if paid.get(line.shift) is some(payment) and not own.freed.has(line.shift) {
      return :paid(line.shift, payment.week, payment.place)
    }

    if sightings.other_place(line.shift, here) is some(other) {
      return :duplicate(line.shift, other)
    }
  }

  for line in lines {
    if own.timeline.first_overlap(line) is some(other) { return :overlaps(line.shift, other) }
  }

  too_old = try lines.first_where(line => own.is_too_old(line.shift))
  :too_old(too_old.shift)
}

fn check_batch(
  branch: BranchName,
  batch: Batch,
  sightings: Sightings,
  paid: Paid,
  own: OwnLines,
) -> List<Finding> {
  claim result.is_empty()
    == are_acceptable(searched_in_batch(batch), branch, batch, sightings, paid, own)
  claim every finding in result {
    is_true_of_batch(finding, branch, batch, sightings, paid, own)
  }

  claim asks_for_repeats_in(result, branch, batch, sightings, paid, own)
  claim result == privacy.told_of_batch(branch, batch, sightings, paid, own)

  var found = List<Finding>()
  for index, slot in batch.slots {
    here = Place { branch, batch: batch.number, page: index + 1 }
    lines = lines_to_search(slot)
    first_problem = match batch.kind {
      :pay => page_problem(lines, here, sightings, paid, own)
      :reversal => reversals.page_problem(lines, here, batch.client, paid, own.reversals)
    }

    if first_problem is some(problem) { found.push(:page(batch.number, index + 1, problem)) }
  }

  found
}

// Every page that has a repeat or an overlap is asked for, since any of them could be the wrong
// one.
pub fn check_shifts(
  file: BranchFile,
  sightings: Sightings,
  paid: Paid,
  own: OwnLines,
) -> List<Finding> {
  claim result.is_empty() == every batch in file.batches {
    are_acceptable(searched_in_batch(batch), file.branch, batch, sightings, paid, own)
  }

  claim every finding in result { is_true_repeat(finding, file, sightings, paid, own) }
  claim asks_for_every_repeat(result, file, sightings, paid, own)
  claim result == privacy.told_of_file(file, sightings, paid, own)

  var found = List<Finding>()
  for batch in file.batches {
    found.append(check_batch(file.branch, batch, sightings, paid, own))
  }

  found
}
