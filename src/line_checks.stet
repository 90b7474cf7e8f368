// Checks the lines on each of a file's searched pages, and asks for the pages that have a problem.
// pay_lines.stet and reversals.stet have the rules for the two kinds of line.
import ./evidence { Evidence }
import ./findings { asks_for_page, Finding, Place }
import ./pay_lines
import ./privacy
import ./reversals
import ./searched { lines_to_search, searched_in_batch, searched_on_page }
import ./timesheet { Batch, BranchFile, BranchName, Line }

// The lines are from that batch of that branch.
pub spec fn are_acceptable(
  lines: [Line],
  branch: BranchName,
  batch: Batch,
  evidence: Evidence,
) -> Bool {
  match batch.kind {
    :pay => pay_lines.are_payable(lines, evidence)
    :reversal => reversals.are_reversible(lines, branch, batch.client, evidence)
  }
}

spec fn is_true_of_batch(
  finding: Finding,
  branch: BranchName,
  batch: Batch,
  evidence: Evidence,
) -> Bool {
  :page(named, page, problem) = finding else return false
  if named != batch.number or not 1 <= page <= batch.slots.size { return false }

  here = Place { branch, batch: named, page }
  lines = searched_on_page(batch.slots[page - 1])
  match batch.kind {
    :pay => pay_lines.is_true_of_lines(problem, lines, here, evidence)
    :reversal => reversals.is_true_of_lines(problem, lines, here, batch.client, evidence)
  }
}

pub spec fn is_true_problem(finding: Finding, file: BranchFile, evidence: Evidence) -> Bool {
  any batch in file.batches { is_true_of_batch(finding, file.branch, batch, evidence) }
}

spec fn asks_for_problems_in(
  found: [Finding],
  branch: BranchName,
  batch: Batch,
  evidence: Evidence,
) -> Bool {
  every index, slot in batch.slots {
    are_acceptable(searched_on_page(slot), branch, batch, evidence)
      or asks_for_page(found, batch.number, index + 1)
  }
}

pub spec fn asks_for_every_problem(found: [Finding], file: BranchFile, evidence: Evidence) -> Bool {
  every batch in file.batches { asks_for_problems_in(found, file.branch, batch, evidence) }
}

fn check_batch(branch: BranchName, batch: Batch, evidence: Evidence) -> List<Finding> {
  claim result.is_empty() == are_acceptable(searched_in_batch(batch), branch, batch, evidence)
  claim every finding in result { is_true_of_batch(finding, branch, batch, evidence) }
  claim asks_for_problems_in(result, branch, batch, evidence)
  claim result == privacy.told_of_batch(branch, batch, evidence)

  var found = List<Finding>()
  for index, slot in batch.slots {
    here = Place { branch, batch: batch.number, page: index + 1 }
    lines = lines_to_search(slot)
    first_problem = match batch.kind {
      :pay => pay_lines.page_problem(lines, here, evidence)
      :reversal => reversals.page_problem(lines, here, batch.client, evidence)
    }

    if first_problem is some(problem) { found.push(:page(batch.number, index + 1, problem)) }
  }

  found
}

// If lines on several pages clash, all of those are asked for, since any could be the wrong one.
pub fn check_lines(file: BranchFile, evidence: Evidence) -> List<Finding> {
  claim result.is_empty() == every batch in file.batches {
    are_acceptable(searched_in_batch(batch), file.branch, batch, evidence)
  }

  claim every finding in result { is_true_problem(finding, file, evidence) }
  claim asks_for_every_problem(result, file, evidence)
  claim result == privacy.told_of_file(file, evidence)

  var found = List<Finding>()
  for batch in file.batches { found.append(check_batch(file.branch, batch, evidence)) }

  found
}
