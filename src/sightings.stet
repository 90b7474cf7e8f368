// An index of the pages that each shift is on, for finding those that are on more than one line.
import ./findings { Place }
import ./privacy
import ./searched {
  lines_to_search, searched_in, searched_in_batch, searched_of_kind, searched_on_page, times_in,
  times_sent,
}
import ./timesheet { Batch, BranchFile, BranchName, Kind, Line, Shift }

// ## Where each shift is

// The pay page at `place` balances, and has the shift.
spec fn is_at(files: [BranchFile], place: Place, shift: Shift) -> Bool {
  any file in files { is_in_file(file, :pay, place, shift) }
}

spec fn is_in_file(file: BranchFile, kind: Kind, place: Place, shift: Shift) -> Bool {
  any batch in file.batches {
    batch.kind == kind and is_in_batch(file.branch, batch, place, shift)
  }
}

spec fn is_in_batch(branch: BranchName, batch: Batch, place: Place, shift: Shift) -> Bool {
  place.branch == branch
    and place.batch == batch.number
    and 1 <= place.page <= batch.slots.size
    and times_in(searched_on_page(batch.slots[place.page - 1]), shift) > 0
}

// The place of each searched pay line that's for this shift, in order.
pub spec fn places_in(files: [BranchFile], shift: Shift) -> [Place] {
  files.flat_map(file => places_in_file(file, :pay, shift))
}

spec fn places_in_file(file: BranchFile, kind: Kind, shift: Shift) -> [Place] {
  file.batches.flat_map(batch => places_of_kind(file.branch, batch, kind, shift))
}

spec fn places_of_kind(branch: BranchName, batch: Batch, kind: Kind, shift: Shift) -> [Place] {
  if batch.kind == kind { places_in_batch(branch, batch, shift) } else { [] }
}

spec fn places_in_batch(branch: BranchName, batch: Batch, shift: Shift) -> [Place] {
  range_list(0, batch.slots.size).flat_map(index => places_on_page(branch, batch, index, shift))
}

spec fn places_on_page(branch: BranchName, batch: Batch, index: Int, shift: Shift) -> [Place] {
  if not 0 <= index < batch.slots.size { return [] }
  place = Place { branch, batch: batch.number, page: index + 1 }
  searched_on_page(batch.slots[index]).filter(line => line.shift == shift).map(_ => place)
}

proof fn places_are_true(files: [BranchFile], shift: Shift) {
  claim every place in places_in(files, shift) { is_at(files, place, shift) }

  prove every file in files {
    every place in places_in_file(file, :pay, shift) { is_in_file(file, :pay, place, shift) }
  } by {
    places_in_file_are_true(file, :pay, shift)
  }
}

proof fn places_in_file_are_true(file: BranchFile, kind: Kind, shift: Shift) {
  claim every place in places_in_file(file, kind, shift) { is_in_file(file, kind, place, shift) }

  prove every batch in file.batches {
    every place in places_in_batch(file.branch, batch, shift) {
      is_in_batch(file.branch, batch, place, shift)
    }
  }
}

// ## The index

// Each shift has a place here for each line that it's on.
pub type Sightings { places: Map<Shift, List<Place>> = Map() }

pub spec fn Sightings.places_of(self, shift: Shift) -> [Place] {
  if @places.get(shift) is some(places) { places } else { [] }
}

pub spec fn Sightings.count(self, shift: Shift) -> Int { @places_of(shift).size }

// The shift is on two lines, and `other` has one. That's only `here` if the shift is nowhere else.
pub spec fn Sightings.is_repeat(self, shift: Shift, here: Place, other: Place) -> Bool {
  @count(shift) > 1
    and @places_of(shift).has(other)
    and (other != here or every place in @places_of(shift) { place == here })
}

// Returns where else a shift of the page that's `here` is.
pub fn Sightings.other_place(self, shift: Shift, here: Place) -> Place? {
  claim if result is some(other) { @is_repeat(shift, here, other) } else { @count(shift) <= 1 }
  claim result == privacy.told_of_repeat(shift, here, self)

  places = try @places.get(shift)
  if places.size <= 1 { return none }
  places.first_where(place => place != here) else here  // It may be twice on one page.
}

// These are of the whole run's pay lines.
pub fn Sightings.of(files: [BranchFile]) -> Sightings {
  claim every shift: Shift { result.count(shift) == times_sent(files, shift) }
  claim every shift: Shift { result.places_of(shift) == places_in(files, shift) }
  claim every shift: Shift {
    every place in result.places_of(shift) { is_at(files, place, shift) }
  }

  var sightings = Sightings {}
  for file in files { sightings.add_file(file, :pay) }

  prove every shift: Shift {
    every place in places_in(files, shift) { is_at(files, place, shift) }
  } by {
    places_are_true(files, shift)
  }

  sightings
}

pub spec fn Sightings.are_reversals_of(self, file: BranchFile) -> Bool {
  every shift: Shift {
    @count(shift) == times_in(searched_in(file, :reversal), shift)
      and every place in @places_of(shift) { is_in_file(file, :reversal, place, shift) }
  }
}

pub fn Sightings.of_reversals(file: BranchFile) -> Sightings {
  claim result.are_reversals_of(file)

  prove every shift: Shift {
    every place in places_in_file(file, :reversal, shift) {
      is_in_file(file, :reversal, place, shift)
    }
  } by {
    places_in_file_are_true(file, :reversal, shift)
  }

  var sightings = Sightings {}
  sightings.add_file(file, :reversal)
  sightings
}

fn Sightings.add_file(edit self, file: BranchFile, kind: Kind) {
  claim every shift: Shift {
    @count(shift) == (old self).count(shift) + times_in(searched_in(file, kind), shift)
  }

  claim every shift: Shift {
    @places_of(shift) == (old self).places_of(shift) + places_in_file(file, kind, shift)
  }

  for index, batch in file.batches {
    invariant every shift: Shift {
      @places_of(shift)
        == (old self).places_of(shift)
          + file.batches[..index].flat_map(done => places_of_kind(file.branch, done, kind, shift))
    }

    invariant every shift: Shift {
      @count(shift)
        == (old self).count(shift)
          + times_in(file.batches[..index].flat_map(done => searched_of_kind(done, kind)), shift)
    }

    if batch.kind == kind { @add_batch(file.branch, batch) }
  }
}

fn Sightings.add_batch(edit self, branch: BranchName, batch: Batch) {
  claim every shift: Shift {
    @count(shift) == (old self).count(shift) + times_in(searched_in_batch(batch), shift)
  }

  claim every shift: Shift {
    @places_of(shift) == (old self).places_of(shift) + places_in_batch(branch, batch, shift)
  }

  for index, slot in batch.slots {
    invariant every shift: Shift {
      @count(shift)
        == (old self).count(shift)
          + times_in(batch.slots[..index].flat_map(done => searched_on_page(done)), shift)
    }

    @add_lines(lines_to_search(slot), Place { branch, batch: batch.number, page: index + 1 })
  }
}

fn Sightings.add_lines(edit self, lines: [Line], place: Place) {
  claim every shift: Shift {
    @count(shift) == (old self).count(shift) + times_in(lines, shift)
  }

  claim every shift: Shift {
    @places_of(shift)
      == (old self).places_of(shift) + lines.filter(line => line.shift == shift).map(_ => place)
  }

  for line in lines { @places.get_or_insert(line.shift, []).push(place) }
}
