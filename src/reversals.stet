// Matches a branch's reversal lines with the payments that stand.
import ./balance { batch_lines, lines_of }
import ./evidence { Evidence }
import ./findings { PageProblem, Place }
import ./payments { Paid, Payment }
import ./privacy
import ./searched { searched_in_batch, searched_of_kind, times_in }
import ./timesheet { Batch, BranchFile, BranchName, Code, Line, Shift }

pub spec fn is_payment_for(found: Payment?, branch: BranchName, client: Code, line: Line) -> Bool {
  found is some(payment)
    and payment.place.branch == branch
    and payment.client == client
    and payment.line == line
}

pub spec fn reverses(file: BranchFile, shift: Shift) -> Bool {
  times_in(lines_of(file, :reversal), shift) > 0
}

// Each of the file's reversal lines matches a payment, and no two match the same one.
pub spec fn all_match_once(file: BranchFile, paid: Paid) -> Bool {
  every batch in file.batches {
    if batch.kind is :reversal {
      every line in batch_lines(batch) {
        is_payment_for(paid.get(line.shift), file.branch, batch.client, line)
          and times_in(lines_of(file, :reversal), line.shift) <= 1
      }
    }
  }
}

pub spec fn are_reversible(
  lines: [Line],
  branch: BranchName,
  client: Code,
  evidence: Evidence,
) -> Bool {
  every line in lines {
    is_payment_for(evidence.paid.get(line.shift), branch, client, line)
      and evidence.own.reversals.count(line.shift) <= 1
  }
}

pub spec fn is_true_of_lines(
  problem: PageProblem,
  lines: [Line],
  here: Place,
  client: Code,
  evidence: Evidence,
) -> Bool {
  match problem {
    :unpaid(shift) => any line in lines {
      line.shift == shift
        and not is_payment_for(evidence.paid.get(shift), here.branch, client, line)
    }
    :duplicate(shift, other) =>
      times_in(lines, shift) > 0 and evidence.own.reversals.is_repeat(shift, here, other)
    :missing | :off(_) | :differs(_) | :paid(_, _, _) | :overlaps(_, _) | :too_old(_) => false
  }
}

fn has_match(line: Line, branch: BranchName, client: Code, paid: Paid) -> Bool {
  claim result == is_payment_for(paid.get(line.shift), branch, client, line)

  payment = paid.get(line.shift) else return false
  payment.place.branch == branch and payment.client == client and payment.line == line
}

// Returns the first unmatched or repeated line of the page that's `here`. An `unpaid` gives no
// reason, so that a branch can't use it to guess another's hours, pay or client.
pub fn page_problem(lines: [Line], here: Place, client: Code, evidence: Evidence) -> PageProblem? {
  claim (result is none) == are_reversible(lines, here.branch, client, evidence)
  claim if result is some(problem) { is_true_of_lines(problem, lines, here, client, evidence) }
  claim result == privacy.told_of_reversals(lines, here, client, evidence)

  for line in lines {
    if not has_match(line, here.branch, client, evidence.paid) { return :unpaid(line.shift) }
    if evidence.own.reversals.other_place(line.shift, here) is some(other) {
      return :duplicate(line.shift, other)
    }
  }

  none
}

// ## What a correction replaces

pub spec fn matched_in(file: BranchFile, paid: Paid) -> [Line] {
  file.batches.flat_map(batch => matched_in_batch(file.branch, batch, paid))
}

pub spec fn matched_in_batch(branch: BranchName, batch: Batch, paid: Paid) -> [Line] {
  searched_of_kind(batch, :reversal)
    .filter(line => is_payment_for(paid.get(line.shift), branch, batch.client, line))
}

// Returns the file's searched reversal lines that match a payment.
pub fn matched_lines(file: BranchFile, paid: Paid) -> List<Line> {
  claim identical(result, matched_in(file, paid))

  var matched = List<Line>()
  for batch in file.batches { matched.append(match_batch(file.branch, batch, paid)) }

  matched
}

fn match_batch(branch: BranchName, batch: Batch, paid: Paid) -> List<Line> {
  claim result == matched_in_batch(branch, batch, paid)

  if batch.kind is :pay { return [] }
  var lines = List<Line>()
  for slot in batch.slots { lines.extend(searched.lines_to_search(slot)) }

  lines.filter(line => has_match(line, branch, batch.client, paid))
}

pub proof fn all_are_matched(file: BranchFile, paid: Paid) {
  claim if balance.file_balances(file) and all_match_once(file, paid) {
    identical(matched_in(file, paid), lines_of(file, :reversal))
  }

  if balance.file_balances(file) and all_match_once(file, paid) {
    prove every batch in file.batches { identical(searched_in_batch(batch), batch_lines(batch)) }

    prove every batch in file.batches {
      identical(matched_in_batch(file.branch, batch, paid), searched_of_kind(batch, :reversal))
    }
  }
}
