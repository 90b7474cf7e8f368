// Which of a file's lines are searched for repeats, overlaps and the other problems that a line can
// have.
//
// Only pages that balance are searched. The others have to be sent again anyway, and a line that's
// on one by mistake shouldn't cast doubt on a good page.
import ./balance { lines_in, page_balances }
import ./findings { PlacedLine }
import ./timesheet { Batch, BranchFile, Kind, Line, Shift, Slot, Week }

// ## What it means to be searched

pub spec fn times_in(lines: [Line], shift: Shift) -> Int {
  lines.count(line => line.shift == shift)
}

pub spec fn searched_on_page(slot: Slot) -> [Line] {
  if page_balances(slot) { lines_in(slot) } else { [] }
}

pub spec fn searched_in_batch(batch: Batch) -> [Line] {
  batch.slots.flat_map(slot => searched_on_page(slot))
}

pub spec fn searched_of_kind(batch: Batch, kind: Kind) -> [Line] {
  if batch.kind == kind { searched_in_batch(batch) } else { [] }
}

pub spec fn searched_in(file: BranchFile, kind: Kind) -> [Line] {
  file.batches.flat_map(batch => searched_of_kind(batch, kind))
}

pub spec fn times_sent(files: [BranchFile], shift: Shift) -> Int {
  files.sum(file => times_in(searched_in(file, :pay), shift))
}

pub proof fn all_are_searched(file: BranchFile, kind: Kind) {
  claim if balance.file_balances(file) {
    identical(searched_in(file, kind), balance.lines_of(file, kind))
  }

  if balance.file_balances(file) {
    prove every batch in file.batches {
      identical(searched_in_batch(batch), balance.batch_lines(batch))
    }
  }
}

// ## Collecting the lines

pub fn lines_to_search(slot: Slot) -> [Line] {
  claim result == searched_on_page(slot)

  if balance.is_page_balanced(slot) { slot.lines() } else { [] }
}

// The file's searched lines of one kind, in the order of its batches and pages.
pub fn placed_lines(week: Week, file: BranchFile, kind: Kind) -> List<PlacedLine> {
  claim result.map(each => each.line) == searched_in(file, kind)
  claim every each in result {
    any batch in file.batches { batch.kind == kind and is_placed_in(each, week, batch) }
  }

  var placed = List<PlacedLine>()
  for batch in file.batches {
    if batch.kind == kind { placed.append(placed_in_batch(week, batch)) }
  }

  placed
}

pub spec fn is_placed_in(placed: PlacedLine, week: Week, batch: Batch) -> Bool {
  placed.week == week
    and placed.batch == batch.number
    and 1 <= placed.page <= batch.slots.size
    and searched_on_page(batch.slots[placed.page - 1]).has(placed.line)
}

fn placed_in_batch(week: Week, batch: Batch) -> List<PlacedLine> {
  claim result.map(each => each.line) == searched_in_batch(batch)
  claim every each in result { is_placed_in(each, week, batch) }

  var placed = List<PlacedLine>()
  for index, slot in batch.slots {
    lines = lines_to_search(slot)
    placed.append(lines.map(line => PlacedLine {
      line,
      week,
      batch: batch.number,
      page: index + 1,
    }))
  }

  placed
}
