// Finds the shifts that are on more than one line of a run, in any of its branches, or that
// another run has paid.
//
// Only pages that balance are searched. The others have to be sent again anyway, and a line that's
// on one by mistake shouldn't cast doubt on a good page.
import ./balance { lines_in, page_balances }
import ./findings { Finding, PageProblem, Place }
import ./payments { Payment }
import ./timesheet { Batch, BranchFile, BranchName, Line, Shift, Slot }

pub spec fn times_in(lines: [Line], shift: Shift) -> Int {
  lines.count(line => line.shift == shift)
}

spec fn searched_on_page(slot: Slot) -> [Line] {
  if page_balances(slot) { lines_in(slot) } else { [] }
}

spec fn searched_in_batch(batch: Batch) -> [Line] {
  batch.slots.flat_map(slot => searched_on_page(slot))
}

pub spec fn searched_in(file: BranchFile) -> [Line] {
  file.batches.flat_map(batch => searched_in_batch(batch))
}

pub spec fn times_sent(files: [BranchFile], shift: Shift) -> Int {
  files.sum(file => times_in(searched_in(file), shift))
}

pub proof fn all_are_searched(file: BranchFile) {
  claim if balance.file_balances(file) { identical(searched_in(file), balance.file_lines(file)) }

  if balance.file_balances(file) {
    prove every batch in file.batches {
      identical(searched_in_batch(batch), balance.batch_lines(batch))
    }
  }
}

// ## Where each shift is

// Each shift has a place here for each line that it's on.
pub type Sightings { places: Map<Shift, List<Place>> = Map() }

pub spec fn Sightings.count(self, shift: Shift) -> Int {
  if @places.get(shift) is some(places) { places.size } else { 0 }
}

pub fn Sightings.of(files: [BranchFile]) -> Sightings {
  claim every shift: Shift { result.count(shift) == times_sent(files, shift) }

  var sightings = Sightings {}
  for file in files { sightings.add_file(file) }

  sightings
}

fn Sightings.add_file(edit self, file: BranchFile) {
  claim every shift: Shift {
    @count(shift) == (old self).count(shift) + times_in(searched_in(file), shift)
  }

  for index, batch in file.batches {
    invariant every shift: Shift {
      @count(shift)
        == (old self).count(shift)
          + times_in(file.batches[..index].flat_map(done => searched_in_batch(done)), shift)
    }

    @add_batch(file.branch, batch)
  }
}

fn Sightings.add_batch(edit self, branch: BranchName, batch: Batch) {
  claim every shift: Shift {
    @count(shift) == (old self).count(shift) + times_in(searched_in_batch(batch), shift)
  }

  for index, slot in batch.slots {
    invariant every shift: Shift {
      @count(shift)
        == (old self).count(shift)
          + times_in(batch.slots[..index].flat_map(done => searched_on_page(done)), shift)
    }

    @add_lines(lines_to_search(slot), Place { branch, batch: batch.number, page: index + 1 })
  }
}

fn Sightings.add_lines(edit self, lines: [Line], place: Place) {
  claim every shift: Shift {
    @count(shift) == (old self).count(shift) + times_in(lines, shift)
  }

  for line in lines { @places.get_or_insert(line.shift, []).push(place) }
}

fn lines_to_search(slot: Slot) -> [Line] {
  claim result == searched_on_page(slot)

  if balance.is_page_balanced(slot) { slot.lines() } else { [] }
}

// ## The check

// Of the shifts in this run, those that another has released.
pub type Paid = Map<Shift, Payment>

pub spec fn are_payable(lines: [Line], sightings: Sightings, paid: Paid) -> Bool {
  every line in lines {
    sightings.count(line.shift) <= 1 and not paid.has(line.shift)
  }
}

// Returns the first problem with the lines of the page that's `here`.
fn page_problem(lines: [Line], here: Place, sightings: Sightings, paid: Paid) -> PageProblem? {
  claim (result is none) == are_payable(lines, sightings, paid)

  for line in lines {
    if paid.get(line.shift) is some(payment) {
      return :paid(line.shift, payment.week, payment.place)
    }

    if sightings.places.get(line.shift) is some(places) and places.size > 1 {
      other = places.first_where(place => place != here) else here  // It may be twice on one page.
      return :duplicate(line.shift, other)
    }
  }

  none
}

fn check_batch(
  branch: BranchName,
  batch: Batch,
  sightings: Sightings,
  paid: Paid,
) -> List<Finding> {
  claim result.is_empty() == are_payable(searched_in_batch(batch), sightings, paid)

  var found = List<Finding>()
  for index, slot in batch.slots {
    here = Place { branch, batch: batch.number, page: index + 1 }
    if page_problem(lines_to_search(slot), here, sightings, paid) is some(problem) {
      found.push(:page(batch.number, index + 1, problem))
    }
  }

  found
}

// Every page that has a repeated shift is asked for, since any of them could be the wrong one.
pub fn check_shifts(file: BranchFile, sightings: Sightings, paid: Paid) -> List<Finding> {
  claim result.is_empty() == are_payable(searched_in(file), sightings, paid)

  var found = List<Finding>()
  for batch in file.batches {
    found.append(check_batch(file.branch, batch, sightings, paid))
  }

  found
}
