// Recognizes a batch that was sent again under a new number, so that only the new one is counted.
//
// Batches are matched by their shifts, and not by their totals or their pages. So a resend may
// have other page breaks, another order or corrected pay, and two batches that only happen to have
// the same totals are both counted.
import ./timesheet { Batch, BatchNumber, BranchFile, Shift }

pub data Resend { old_number: BatchNumber, new_number: BatchNumber }

// `file` has only the batches that count, and `set_aside` has the others.
pub data Counted { file: BranchFile, set_aside: List<Batch>, resends: List<Resend> }

spec fn has_all_shifts(later: Batch, earlier: Batch) -> Bool {
  every shift in earlier.shifts() { later.shifts().has(shift) }
}

// `later` would be a resend of `earlier`, if it came after it.
pub spec fn repeats(later: Batch, earlier: Batch) -> Bool {
  later.kind == earlier.kind
    and later.client == earlier.client
    and earlier.shifts().size > 0
    and has_all_shifts(later, earlier)
}

pub spec fn is_resent(batches: [Batch], index: Int) -> Bool {
  0 <= index < batches.size
    and any later in index + 1..batches.size { repeats(batches[later], batches[index]) }
}

// The entry names the batch at `index`, and a later one that repeats it and isn't resent itself.
spec fn tells_of(resend: Resend, batches: [Batch], index: Int) -> Bool {
  0 <= index < batches.size
    and resend.old_number == batches[index].number
    and any later in index + 1..batches.size {
      resend.new_number == batches[later].number
        and repeats(batches[later], batches[index])
        and not is_resent(batches, later)
    }
}

// Returns the position of the last batch that replaces the one at `index`. Whatever replaced that
// batch would replace this one too, so the last is always counted.
fn replacement(batches: [Batch], shifts: [Set<Shift>], index: Size) -> Size? {
  require index < batches.size, shifts.size == batches.size
  proved require every i, batch in batches {
    every shift: Shift { shifts[i].has(shift) == batch.shifts().has(shift) }
  }

  claim (result is not none) == is_resent(batches, index)
  claim if result is some(later) {
    index < later < batches.size
      and repeats(batches[later], batches[index])
      and not is_resent(batches, later)
  }

  // Until one of its lines has arrived, nothing says which batch this is.
  if shifts[index].is_empty() { return none }
  for later in reverse index + 1..batches.size {
    if batches[later].kind == batches[index].kind
        and batches[later].client == batches[index].client
        and shifts[later].has_all(shifts[index]) {
      return later
    }
  }

  none
}

pub fn set_aside_resent(file: BranchFile) -> Counted {
  claim result.file.branch == file.branch and result.file.header == file.header
  claim every batch in result.file.batches { file.batches.has(batch) }

  // **Resends.** A batch counts exactly when no later one repeats it.
  spec positions = range_list(0, file.batches.size)
  claim result.file.batches
    == positions.filter(i => not is_resent(file.batches, i)).map(i => file.batches[i])

  // Each of the others is listed once, with the batch that counts in its place.
  spec set_aside = positions.filter(i => is_resent(file.batches, i))
  claim result.set_aside == set_aside.map(i => file.batches[i])
  claim result.resends.size == set_aside.size
  claim every at, resend in result.resends { tells_of(resend, file.batches, set_aside[at]) }

  // A batch isn't set aside before any of its lines has come.
  claim every batch in file.batches {
    if batch.shifts().size == 0 { result.file.batches.has(batch) }
  }

  // No shift is lost by setting a batch aside.
  claim every batch in file.batches {
    any counted in result.file.batches {
      counted.kind == batch.kind
        and counted.client == batch.client
        and has_all_shifts(counted, batch)
    }
  }

  shifts = file.batches.map(batch => Set.of(batch.shifts()))
  var batches = List<Batch>(), replaced = List<Batch>(), resends = List<Resend>()
  for index, batch in file.batches {
    spec done = range_list(0, index)
    spec aside = done.filter(i => is_resent(file.batches, i))

    invariant batches == done.filter(i => not is_resent(file.batches, i)).map(i => file.batches[i])
    invariant replaced == aside.map(i => file.batches[i])
    invariant resends.size == aside.size
    invariant every at, resend in resends { tells_of(resend, file.batches, aside[at]) }
    invariant every i in 0..index { is_resent(file.batches, i) or batches.has(file.batches[i]) }
    invariant every i in 0..index {
      if is_resent(file.batches, i) {
        any later in i + 1..file.batches.size {
          repeats(file.batches[later], file.batches[i]) and not is_resent(file.batches, later)
        }
      }
    }

    if replacement(file.batches, shifts, index) is some(later) {
      replaced.push(batch)
      resends.push(Resend { old_number: batch.number, new_number: file.batches[later].number })
    } else {
      batches.push(batch)
    }
  }

  counted = BranchFile { branch: file.branch, header: file.header, batches }
  Counted { file: counted, set_aside: replaced, resends }
}
