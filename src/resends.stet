// Recognizes a batch that was sent again under a new number, so that only the new one is counted.
//
// Batches are matched by their shifts, and not by their totals or their pages. So a resend may
// have other page breaks, another order or corrected pay, and two batches that only happen to have
// the same totals are both counted.
import ./timesheet { Batch, BatchNumber, BranchFile, Shift }

pub data Resend { old_number: BatchNumber, new_number: BatchNumber }

// `file` has only the batches that count.
pub data Counted { file: BranchFile, resends: List<Resend> }

spec fn has_all_shifts(later: Batch, earlier: Batch) -> Bool {
  every shift in earlier.shifts() { later.shifts().has(shift) }
}

// Returns the position of the last batch that replaces the one at `index`. Whatever replaced that
// batch would replace this one too, so the last is always counted.
fn replacement(batches: [Batch], shifts: [Set<Shift>], index: Size) -> Size? {
  require index < batches.size, shifts.size == batches.size
  claim if result is some(later) {
    index < later < batches.size
      and batches[later].client == batches[index].client
      and every shift in shifts[index] { shifts[later].has(shift) }
  }

  // Until one of its lines has arrived, nothing says which batch this is.
  if shifts[index].is_empty() { return none }
  for later in reverse index + 1..batches.size {
    if batches[later].client == batches[index].client and shifts[later].has_all(shifts[index]) {
      return later
    }
  }

  none
}

pub fn set_aside_resent(file: BranchFile) -> Counted {
  claim result.file.branch == file.branch and result.file.header == file.header
  claim every batch in result.file.batches { file.batches.has(batch) }

  // **Resends.** No shift is lost by setting a batch aside.
  claim every batch in file.batches {
    any counted in result.file.batches {
      counted.client == batch.client and has_all_shifts(counted, batch)
    }
  }

  shifts = file.batches.map(batch => Set.of(batch.shifts()))
  var batches = List<Batch>(), resends = List<Resend>()
  for index, batch in reverse file.batches {
    invariant every i in index..file.batches.size {
      any counted in batches {
        counted.client == file.batches[i].client and has_all_shifts(counted, file.batches[i])
      }
    }

    if replacement(file.batches, shifts, index) is some(later) {
      prove has_all_shifts(file.batches[later], batch)
      resends.push(Resend { old_number: batch.number, new_number: file.batches[later].number })
    } else {
      batches.push(batch)
    }
  }

  batches.reverse()
  resends.reverse()
  Counted { file: BranchFile { branch: file.branch, header: file.header, batches }, resends }
}
