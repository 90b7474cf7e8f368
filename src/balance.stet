// Checks the control totals of a branch's file at each level, and narrows a mismatch down to the
// sections that could explain it.
import ./findings { asks_for_page, Finding, PageProblem }
import ./timesheet { Batch, BranchFile, Kind, Line, Page, Slot }
import ./totals { Totals }

// ## What it means to balance
// Each level is compared with the lines themselves, and not with the level below it.

pub spec fn lines_in(slot: Slot) -> [Line] {
  if slot.received is some(page) { page.lines } else { [] }
}

pub spec fn adds_up(lines: [Line], declared: Totals) -> Bool {
  lines.size == declared.lines
    and lines.sum(line => line.hours.units) == declared.hours.units
    and lines.sum(line => line.cents) == declared.cents
}

pub spec fn page_balances(slot: Slot) -> Bool {
  slot.received is some(page)
    and adds_up(page.lines, page.declared)
    and adds_up(page.lines, slot.listed)
}

pub spec fn batch_lines(batch: Batch) -> [Line] { batch.slots.flat_map(slot => lines_in(slot)) }

pub spec fn batch_balances(batch: Batch) -> Bool {
  every slot in batch.slots { page_balances(slot) } and adds_up(batch_lines(batch), batch.declared)
}

pub spec fn file_lines(file: BranchFile) -> [Line] {
  file.batches.flat_map(batch => batch_lines(batch))
}

pub spec fn lines_of(file: BranchFile, kind: Kind) -> [Line] {
  file.batches.flat_map(batch => if batch.kind == kind { batch_lines(batch) } else { [] })
}

spec fn signed(kind: Kind, amount: Int) -> Int {
  if kind is :reversal { -amount } else { amount }
}

// A reversal line counts as a line, and its hours and cents are subtracted.
pub spec fn nets_to(batches: [Batch], declared: Totals) -> Bool {
  batches.sum(batch => batch_lines(batch).size) == declared.lines
    and batches.sum(batch => signed(batch.kind, batch_lines(batch).sum(line => line.hours.units)))
      == declared.hours.units
    and batches.sum(batch => signed(batch.kind, batch_lines(batch).sum(line => line.cents)))
      == declared.cents
}

pub spec fn file_balances(file: BranchFile) -> Bool {
  file.header is some(header)
    and header.batches == file.batches.size
    and every batch in file.batches { batch_balances(batch) }
    and nets_to(file.batches, header.declared)
}

// ## What has to be asked for

spec fn is_sum(parts: [Totals], declared: Totals) -> Bool {
  parts.sum(part => part.lines) == declared.lines
    and parts.sum(part => part.hours.units) == declared.hours.units
    and parts.sum(part => part.cents) == declared.cents
}

spec fn cover_adds_up(batch: Batch) -> Bool {
  is_sum(batch.slots.map(slot => slot.listed), batch.declared)
}

// The covers' net totals, less those that were declared, are `gap`.
spec fn is_gap_in_covers(gap: Totals, batches: [Batch], declared: Totals) -> Bool {
  gap.lines == batches.sum(batch => batch.declared.lines) - declared.lines
    and gap.hours.units
      == batches.sum(batch => signed(batch.kind, batch.declared.hours.units)) - declared.hours.units
    and gap.cents == batches.sum(batch => signed(batch.kind, batch.declared.cents)) - declared.cents
}

spec fn header_agrees(file: BranchFile) -> Bool {
  file.header is some(header)
    and header.batches == file.batches.size
    and is_gap_in_covers(Totals {}, file.batches, header.declared)
}

// The page is missing, or it contradicts itself, or else a cover that's believed.
spec fn is_wrong(slot: Slot, trusts_cover: Bool) -> Bool {
  page = slot.received else return true
  not adds_up(page.lines, page.declared) or (trusts_cover and not adds_up(page.lines, slot.listed))
}

spec fn asks_for_wrong_pages(found: [Finding], batch: Batch, trusts_cover: Bool) -> Bool {
  every index, slot in batch.slots {
    if is_wrong(slot, trusts_cover) { asks_for_page(found, batch.number, index + 1) }
  }
}

spec fn asks_for_cover(found: [Finding], batch: Int) -> Bool {
  any finding in found { finding is :cover_off(named, _) and named == batch }
}

spec fn asks_for_all_of_batch(found: [Finding], batch: Batch) -> Bool {
  asks_for_wrong_pages(found, batch, cover_adds_up(batch))
    and (cover_adds_up(batch) or asks_for_cover(found, batch.number))
}

pub spec fn asks_for_every_mismatch(found: [Finding], file: BranchFile) -> Bool {
  every batch in file.batches { asks_for_all_of_batch(found, batch) }
    and (header_agrees(file)
      or any finding in found { finding is :header_missing | :header_off(_, _) })
}

// The branch declares more batches than count, so one may have been set aside by mistake.
spec fn lacks_batches(file: BranchFile) -> Bool {
  file.header is some(header) and header.batches > file.batches.size
}

pub spec fn asks_for_all_set_aside(found: [Finding], file: BranchFile, set_aside: [Batch]) -> Bool {
  if lacks_batches(file) {
    every batch in set_aside { asks_for_all_of_batch(found, batch) }
  }
}

// ## What a finding has to say

spec fn is_gap_in_lines(gap: Totals, lines: [Line], declared: Totals) -> Bool {
  gap.lines == lines.size - declared.lines
    and gap.hours.units == lines.sum(line => line.hours.units) - declared.hours.units
    and gap.cents == lines.sum(line => line.cents) - declared.cents
}

spec fn is_gap_in_sum(gap: Totals, parts: [Totals], declared: Totals) -> Bool {
  gap.lines == parts.sum(part => part.lines) - declared.lines
    and gap.hours.units == parts.sum(part => part.hours.units) - declared.hours.units
    and gap.cents == parts.sum(part => part.cents) - declared.cents
}

spec fn is_true_of_page(problem: PageProblem, slot: Slot) -> Bool {
  page = slot.received else return problem is :missing
  if adds_up(page.lines, page.declared) {
    problem is :differs(gap) and is_gap_in_lines(gap, page.lines, slot.listed)
  } else {
    problem is :off(gap) and is_gap_in_lines(gap, page.lines, page.declared)
  }
}

spec fn names_wrong_page(finding: Finding, batch: Batch, trusts_cover: Bool) -> Bool {
  finding is :page(named, number, problem)
    and named == batch.number
    and 1 <= number <= batch.slots.size
    and is_wrong(batch.slots[number - 1], trusts_cover)
    and is_true_of_page(problem, batch.slots[number - 1])
}

spec fn is_true_of_batch(finding: Finding, batch: Batch) -> Bool {
  :cover_off(named, gap) =
    finding else return names_wrong_page(finding, batch, cover_adds_up(batch))
  named == batch.number
    and not cover_adds_up(batch)
    and is_gap_in_sum(gap, batch.slots.map(slot => slot.listed), batch.declared)
}

spec fn is_true_of_header(finding: Finding, file: BranchFile) -> Bool {
  header = file.header else return finding is :header_missing
  finding is :header_off(batches, gap)
    and not header_agrees(file)
    and batches == file.batches.size - header.batches
    and is_gap_in_covers(gap, file.batches, header.declared)
}

pub spec fn is_true_mismatch(finding: Finding, file: BranchFile) -> Bool {
  is_true_of_header(finding, file) or any batch in file.batches { is_true_of_batch(finding, batch) }
}

pub spec fn is_true_of_set_aside(finding: Finding, file: BranchFile, set_aside: [Batch]) -> Bool {
  lacks_batches(file) and any batch in set_aside { is_true_of_batch(finding, batch) }
}

// ## The checks
// The rules are the claims on `check_totals` and `check_set_aside`. The others build up to them.

// A cover that doesn't add up is known to be wrong, so it isn't evidence against a page.
fn page_problem(slot: Slot, trusts_cover: Bool) -> PageProblem? {
  claim (result is not none) == is_wrong(slot, trusts_cover)
  claim if result is some(problem) { is_true_of_page(problem, slot) }

  page = slot.received else return :missing
  counted = timesheet.count(page.lines)
  if counted != page.declared { return :off(counted.minus(page.declared)) }
  if trusts_cover and counted != slot.listed { return :differs(counted.minus(slot.listed)) }
  none
}

pub fn is_page_balanced(slot: Slot) -> Bool {
  claim result == page_balances(slot)

  page_problem(slot, true) is none
}

fn check_pages(batch: Batch, trusts_cover: Bool) -> List<Finding> {
  claim every finding in result { names_wrong_page(finding, batch, trusts_cover) }
  claim asks_for_wrong_pages(result, batch, trusts_cover)

  var found = List<Finding>()
  for index, slot in batch.slots {
    if page_problem(slot, trusts_cover) is some(problem) {
      found.push(:page(batch.number, index + 1, problem))
    }
  }

  found
}

fn check_batch(batch: Batch) -> List<Finding> {
  // A batch passes only if each page does by itself, so errors can't cancel out.
  claim result.is_empty() == batch_balances(batch)
  claim every finding in result { is_true_of_batch(finding, batch) }
  claim asks_for_all_of_batch(result, batch)

  listed = totals.sum(batch.slots.map(slot => slot.listed))
  proof pieces_add_up(batch.slots, slot => lines_in(slot), slot => slot.listed, listed)
  if listed == batch.declared { return check_pages(batch, true) }

  var found: List<Finding> = [:cover_off(batch.number, listed.minus(batch.declared))]
  found.append(check_pages(batch, false))
  found
}

fn net_of_covers(batches: [Batch]) -> Totals {
  claim is_gap_in_covers(Totals {}, batches, result)

  // This is only a step toward the first claim on `check_totals`.
  claim if every batch in batches { batch_balances(batch) } { nets_to(batches, result) }

  var net = Totals {}
  for batch in batches { net = net.plus(batch.kind.net(batch.declared)) }

  net
}

// No page of a batch that counts can explain this mismatch by itself, since changing it would
// unbalance its batch.
fn check_header(file: BranchFile) -> Finding? {
  claim (result is none) == header_agrees(file)
  claim if result is some(finding) { is_true_of_header(finding, file) }

  // This is only a step toward the first claim on `check_totals`.
  claim if every batch in file.batches { batch_balances(batch) } {
    (result is none) == file_balances(file)
  }

  header = file.header else return :header_missing
  covers = net_of_covers(file.batches)
  if file.batches.size == header.batches and covers == header.declared { return none }
  :header_off(file.batches.size - header.batches, covers.minus(header.declared))
}

pub fn check_totals(file: BranchFile) -> List<Finding> {
  // **Totals.** There's nothing to ask for exactly when the lines add up at every level.
  claim result.is_empty() == file_balances(file)

  // **Requests.** Each is for a section that's wrong, with the right figures, and none is left out.
  claim every finding in result { is_true_mismatch(finding, file) }
  claim asks_for_every_mismatch(result, file)

  var found = List<Finding>()
  for index, batch in file.batches {
    invariant found.is_empty() == every i in 0..index { batch_balances(file.batches[i]) }

    found.append(check_batch(batch))
  }

  if check_header(file) is some(finding) { found.push(finding) }
  found
}

// A lost or misnumbered page can make a batch look like a resend. So while the branch declares more
// batches than count, whatever is wrong in those that were set aside could explain it.
pub fn check_set_aside(file: BranchFile, set_aside: [Batch]) -> List<Finding> {
  claim if file_balances(file) { result.is_empty() }
  claim every finding in result { is_true_of_set_aside(finding, file, set_aside) }
  claim asks_for_all_set_aside(result, file, set_aside)

  header = file.header else return []
  if header.batches <= file.batches.size { return [] }

  var found = List<Finding>()
  for batch in set_aside { found.append(check_batch(batch)) }

  found
}

// ## Lemmas

// If each piece's lines add up to its totals, all of the lines add up to the sum of those.
proof fn pieces_add_up<T: Exact>(
  pieces: [T],
  lines_of: fn(T) -> [Line],
  totals_of: fn(T) -> Totals,
  sum: Totals,
) {
  require sum.lines == pieces.map(totals_of).sum(part => part.lines)
  require sum.hours.units == pieces.map(totals_of).sum(part => part.hours.units)
  require sum.cents == pieces.map(totals_of).sum(part => part.cents)
  claim if every piece in pieces { adds_up(lines_of(piece), totals_of(piece)) } {
    adds_up(pieces.flat_map(lines_of), sum)
  }

  if every piece in pieces { adds_up(lines_of(piece), totals_of(piece)) } {
    sums_of_pieces(pieces, lines_of, totals_of)
  }
}

proof fn sums_of_pieces<T: Exact>(
  pieces: [T],
  lines_of: fn(T) -> [Line],
  totals_of: fn(T) -> Totals,
) {
  require every piece in pieces { adds_up(lines_of(piece), totals_of(piece)) }

  spec lines = pieces.flat_map(lines_of)
  spec parts = pieces.map(totals_of)
  claim lines.size == parts.sum(part => part.lines)
  claim lines.sum(line => line.hours.units) == parts.sum(part => part.hours.units)
  claim lines.sum(line => line.cents) == parts.sum(part => part.cents)

  if pieces.size > 0 {
    sums_of_pieces(pieces[..pieces.size - 1], lines_of, totals_of)
  }
}
