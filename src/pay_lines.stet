// Checks a page of pay lines. A line can't be paid if its shift is repeated in the run or has been
// paid already, if it overlaps another of its own branch's, or if it's too old.
import ./evidence { Evidence }
import ./findings { PageProblem, Place }
import ./old_lines { is_too_old }
import ./privacy
import ./searched { times_in }
import ./timeline
import ./timesheet { Line }

pub spec fn are_payable(lines: [Line], evidence: Evidence) -> Bool {
  every line in lines {
    evidence.sightings.count(line.shift) <= 1
      and not evidence.is_still_paid(line.shift)
      and timeline.is_clear(line, evidence.own.timeline.lines)
      and not is_too_old(line.shift, evidence)
  }
}

// The page that's `here` has the shift that's named, and so does the other place.
pub spec fn is_true_of_lines(
  problem: PageProblem,
  lines: [Line],
  here: Place,
  evidence: Evidence,
) -> Bool {
  match problem {
    :paid(shift, week, place) => times_in(lines, shift) > 0
      and not evidence.own.freed.has(shift)
      and evidence.paid.get(shift) is some(payment)
      and payment.week == week
      and payment.place == place
    :duplicate(shift, other) =>
      times_in(lines, shift) > 0 and evidence.sightings.is_repeat(shift, here, other)
    :overlaps(shift, other) => any line in lines {
      line.shift == shift and timeline.is_first_overlap(other, line, evidence.own.timeline.lines)
    }
    :too_old(shift) => times_in(lines, shift) > 0 and is_too_old(shift, evidence)
    :missing | :off(_) | :differs(_) | :unpaid(_) => false
  }
}

// Returns the first paid or repeated shift of the page that's `here`, or else its first overlap,
// or else its first line that's too old.
pub fn page_problem(lines: [Line], here: Place, evidence: Evidence) -> PageProblem? {
  claim (result is none) == are_payable(lines, evidence)
  claim if result is some(problem) { is_true_of_lines(problem, lines, here, evidence) }
  claim result == privacy.told_of_lines(lines, here, evidence)

  for line in lines {
    if evidence.paid.get(line.shift) is some(payment) and not evidence.own.freed.has(line.shift) {
      return :paid(line.shift, payment.week, payment.place)
    }

    if evidence.sightings.other_place(line.shift, here) is some(other) {
      return :duplicate(line.shift, other)
    }
  }

  for line in lines {
    if evidence.own.timeline.first_overlap(line) is some(other) {
      return :overlaps(line.shift, other)
    }
  }

  too_old = try lines.first_where(line => is_too_old(line.shift, evidence))
  :too_old(too_old.shift)
}
