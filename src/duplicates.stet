// Finds the shifts that are on more than one pay line of a run, in any of its branches, or that
// another run has paid, and the pay lines that overlap another of their own branch's or are too
// old. Reversal pages are passed to reversals.stet.
//
// Only pages that balance are searched. The others have to be sent again anyway, and a line that's
// on one by mistake shouldn't cast doubt on a good page.
import ./balance { lines_in, page_balances }
import ./findings { asks_for_page, Finding, PageProblem, Place, PlacedLine }
import ./payments { Payment }
import ./privacy
import ./reversals
import ./timeline { Timeline }
import ./timesheet { Batch, BranchFile, BranchName, Kind, Line, Shift, Slot, Week }

pub spec fn times_in(lines: [Line], shift: Shift) -> Int {
  lines.count(line => line.shift == shift)
}

pub spec fn searched_on_page(slot: Slot) -> [Line] {
  if page_balances(slot) { lines_in(slot) } else { [] }
}

pub spec fn searched_in_batch(batch: Batch) -> [Line] {
  batch.slots.flat_map(slot => searched_on_page(slot))
}

pub spec fn searched_of_kind(batch: Batch, kind: Kind) -> [Line] {
  if batch.kind == kind { searched_in_batch(batch) } else { [] }
}

pub spec fn searched_in(file: BranchFile, kind: Kind) -> [Line] {
  file.batches.flat_map(batch => searched_of_kind(batch, kind))
}

pub spec fn times_sent(files: [BranchFile], shift: Shift) -> Int {
  files.sum(file => times_in(searched_in(file, :pay), shift))
}

pub proof fn all_are_searched(file: BranchFile, kind: Kind) {
  claim if balance.file_balances(file) {
    identical(searched_in(file, kind), balance.lines_of(file, kind))
  }

  if balance.file_balances(file) {
    prove every batch in file.batches {
      identical(searched_in_batch(batch), balance.batch_lines(batch))
    }
  }
}

// ## Where each shift is

// The pay page at `place` balances, and has the shift.
spec fn is_at(files: [BranchFile], place: Place, shift: Shift) -> Bool {
  any file in files { is_in_file(file, :pay, place, shift) }
}

spec fn is_in_file(file: BranchFile, kind: Kind, place: Place, shift: Shift) -> Bool {
  any batch in file.batches {
    batch.kind == kind and is_in_batch(file.branch, batch, place, shift)
  }
}

spec fn is_in_batch(branch: BranchName, batch: Batch, place: Place, shift: Shift) -> Bool {
  place.branch == branch
    and place.batch == batch.number
    and 1 <= place.page <= batch.slots.size
    and times_in(searched_on_page(batch.slots[place.page - 1]), shift) > 0
}

// The place of each searched pay line that's for this shift, in order.
pub spec fn places_in(files: [BranchFile], shift: Shift) -> [Place] {
  files.flat_map(file => places_in_file(file, :pay, shift))
}

spec fn places_in_file(file: BranchFile, kind: Kind, shift: Shift) -> [Place] {
  file.batches.flat_map(batch => places_of_kind(file.branch, batch, kind, shift))
}

spec fn places_of_kind(branch: BranchName, batch: Batch, kind: Kind, shift: Shift) -> [Place] {
  if batch.kind == kind { places_in_batch(branch, batch, shift) } else { [] }
}

spec fn places_in_batch(branch: BranchName, batch: Batch, shift: Shift) -> [Place] {
  range_list(0, batch.slots.size).flat_map(index => places_on_page(branch, batch, index, shift))
}

spec fn places_on_page(branch: BranchName, batch: Batch, index: Int, shift: Shift) -> [Place] {
  if not 0 <= index < batch.slots.size { return [] }
  place = Place { branch, batch: batch.number, page: index + 1 }
  searched_on_page(batch.slots[index]).filter(line => line.shift == shift).map(_ => place)
}

proof fn places_are_true(files: [BranchFile], shift: Shift) {
  claim every place in places_in(files, shift) { is_at(files, place, shift) }

  prove every file in files {
    every place in places_in_file(file, :pay, shift) { is_in_file(file, :pay, place, shift) }
  } by {
    places_in_file_are_true(file, :pay, shift)
  }
}

proof fn places_in_file_are_true(file: BranchFile, kind: Kind, shift: Shift) {
  claim every place in places_in_file(file, kind, shift) { is_in_file(file, kind, place, shift) }

  prove every batch in file.batches {
    every place in places_in_batch(file.branch, batch, shift) {
      is_in_batch(file.branch, batch, place, shift)
    }
  }
}

// Each shift has a place here for each line that it's on.
pub type Sightings { places: Map<Shift, List<Place>> = Map() }

pub spec fn Sightings.places_of(self, shift: Shift) -> [Place] {
  if @places.get(shift) is some(places) { places } else { [] }
}

pub spec fn Sightings.count(self, shift: Shift) -> Int { @places_of(shift).size }

// The shift is on two lines, and `other` has one. That's only `here` if the shift is nowhere else.
pub spec fn Sightings.is_repeat(self, shift: Shift, here: Place, other: Place) -> Bool {
  @count(shift) > 1
    and @places_of(shift).has(other)
    and (other != here or every place in @places_of(shift) { place == here })
}

// Returns where else a shift of the page that's `here` is.
pub fn Sightings.other_place(self, shift: Shift, here: Place) -> Place? {
  claim if result is some(other) { @is_repeat(shift, here, other) } else { @count(shift) <= 1 }
  claim result == privacy.told_of_repeat(shift, here, self)

  places = try @places.get(shift)
  if places.size <= 1 { return none }
  places.first_where(place => place != here) else here  // It may be twice on one page.
}

// These are of the whole run's pay lines.
pub fn Sightings.of(files: [BranchFile]) -> Sightings {
  claim every shift: Shift { result.count(shift) == times_sent(files, shift) }
  claim every shift: Shift { result.places_of(shift) == places_in(files, shift) }
  claim every shift: Shift {
    every place in result.places_of(shift) { is_at(files, place, shift) }
  }

  var sightings = Sightings {}
  for file in files { sightings.add_file(file, :pay) }

  prove every shift: Shift {
    every place in places_in(files, shift) { is_at(files, place, shift) }
  } by {
    places_are_true(files, shift)
  }

  sightings
}

pub spec fn Sightings.are_reversals_of(self, file: BranchFile) -> Bool {
  every shift: Shift {
    @count(shift) == times_in(searched_in(file, :reversal), shift)
      and every place in @places_of(shift) { is_in_file(file, :reversal, place, shift) }
  }
}

pub fn Sightings.of_reversals(file: BranchFile) -> Sightings {
  claim result.are_reversals_of(file)

  prove every shift: Shift {
    every place in places_in_file(file, :reversal, shift) {
      is_in_file(file, :reversal, place, shift)
    }
  } by {
    places_in_file_are_true(file, :reversal, shift)
  }

  var sightings = Sightings {}
  sightings.add_file(file, :reversal)
  sightings
}

fn Sightings.add_file(edit self, file: BranchFile, kind: Kind) {
  claim every shift: Shift {
    @count(shift) == (old self).count(shift) + times_in(searched_in(file, kind), shift)
  }

  claim every shift: Shift {
    @places_of(shift) == (old self).places_of(shift) + places_in_file(file, kind, shift)
  }

  for index, batch in file.batches {
    invariant every shift: Shift {
      @places_of(shift)
        == (old self).places_of(shift)
          + file.batches[..index].flat_map(done => places_of_kind(file.branch, done, kind, shift))
    }

    invariant every shift: Shift {
      @count(shift)
        == (old self).count(shift)
          + times_in(file.batches[..index].flat_map(done => searched_of_kind(done, kind)), shift)
    }

    if batch.kind == kind { @add_batch(file.branch, batch) }
  }
}

fn Sightings.add_batch(edit self, branch: BranchName, batch: Batch) {
  claim every shift: Shift {
    @count(shift) == (old self).count(shift) + times_in(searched_in_batch(batch), shift)
  }

  claim every shift: Shift {
    @places_of(shift) == (old self).places_of(shift) + places_in_batch(branch, batch, shift)
  }

  for index, slot in batch.slots {
    invariant every shift: Shift {
      @count(shift)
        == (old self).count(shift)
          + times_in(batch.slots[..index].flat_map(done => searched_on_page(done)), shift)
    }

    @add_lines(lines_to_search(slot), Place { branch, batch: batch.number, page: index + 1 })
  }
}

fn Sightings.add_lines(edit self, lines: [Line], place: Place) {
  claim every shift: Shift {
    @count(shift) == (old self).count(shift) + times_in(lines, shift)
  }

  claim every shift: Shift {
    @places_of(shift)
      == (old self).places_of(shift) + lines.filter(line => line.shift == shift).map(_ => place)
  }

  for line in lines { @places.get_or_insert(line.shift, []).push(place) }
}

pub fn lines_to_search(slot: Slot) -> [Line] {
  claim result == searched_on_page(slot)

  if balance.is_page_balanced(slot) { slot.lines() } else { [] }
}

// The file's searched lines of one kind, in the order of its batches and pages.
pub fn placed_lines(week: Week, file: BranchFile, kind: Kind) -> List<PlacedLine> {
  claim result.map(each => each.line) == searched_in(file, kind)
  claim every each in result {
    any batch in file.batches { batch.kind == kind and is_placed_in(each, week, batch) }
  }

  var placed = List<PlacedLine>()
  for batch in file.batches {
    if batch.kind == kind { placed.append(placed_in_batch(week, batch)) }
  }

  placed
}

pub spec fn is_placed_in(placed: PlacedLine, week: Week, batch: Batch) -> Bool {
  placed.week == week
    and placed.batch == batch.number
    and 1 <= placed.page <= batch.slots.size
    and searched_on_page(batch.slots[placed.page - 1]).has(placed.line)
}

fn placed_in_batch(week: Week, batch: Batch) -> List<PlacedLine> {
  claim result.map(each => each.line) == searched_in_batch(batch)
  claim every each in result { is_placed_in(each, week, batch) }

  var placed = List<PlacedLine>()
  for index, slot in batch.slots {
    lines = lines_to_search(slot)
    placed.append(lines.map(line => PlacedLine {
      line,
      week,
      batch: batch.number,
      page: index + 1,
    }))
  }

  placed
}

// ## The check

// The payments that stand for the shifts in this run.
pub type Paid = Map<Shift, Payment>

// One branch's lines, which only its own are checked against.
pub data OwnLines {
  week: Week,
  timeline: Timeline,
  reversals: Sightings,
  freed: Set<Shift>,  // Its reversal lines match these shifts' payments.
}

pub spec fn is_still_paid(shift: Shift, paid: Paid, own: OwnLines) -> Bool {
  paid.has(shift) and not own.freed.has(shift)
}

// A correction may be of any age.
pub fn OwnLines.is_too_old(self, shift: Shift) -> Bool {
  claim result == (@week.day_number() - shift.date.day_number() > 182 and not @freed.has(shift))

  shift.is_old(@week) and not @freed.has(shift)
}

pub spec fn are_payable(lines: [Line], sightings: Sightings, paid: Paid, own: OwnLines) -> Bool {
  every line in lines {
    sightings.count(line.shift) <= 1
      and not is_still_paid(line.shift, paid, own)
      and timeline.is_clear(line, own.timeline.lines)
      and not own.is_too_old(line.shift)
  }
}

// The lines are from that batch of that branch.
pub spec fn are_acceptable(
  lines: [Line],
  branch: BranchName,
  batch: Batch,
  sightings: Sightings,
  paid: Paid,
  own: OwnLines,
) -> Bool {
  match batch.kind {
    :pay => are_payable(lines, sightings, paid, own)
    :reversal => reversals.are_reversible(lines, branch, batch.client, paid, own.reversals)
  }
}

// The page that's `here` has the shift that's named, and so does the other place.
spec fn is_true_of_lines(
  problem: PageProblem,
  lines: [Line],
  here: Place,
  sightings: Sightings,
  paid: Paid,
  own: OwnLines,
) -> Bool {
  match problem {
    :paid(shift, week, place) => times_in(lines, shift) > 0
      and not own.freed.has(shift)
      and paid.get(shift) is some(payment)
      and payment.week == week
      and payment.place == place
    :duplicate(shift, other) =>
      times_in(lines, shift) > 0 and sightings.is_repeat(shift, here, other)
    :overlaps(shift, other) => any line in lines {
      line.shift == shift and timeline.is_first_overlap(other, line, own.timeline.lines)
    }
    :too_old(shift) => times_in(lines, shift) > 0 and own.is_too_old(shift)
    :missing | :off(_) | :differs(_) | :unpaid(_) => false
  }
}

spec fn is_true_of_batch(
  finding: Finding,
  branch: BranchName,
  batch: Batch,
  sightings: Sightings,
  paid: Paid,
  own: OwnLines,
) -> Bool {
  :page(named, page, problem) = finding else return false
  if named != batch.number or not 1 <= page <= batch.slots.size { return false }

  here = Place { branch, batch: named, page }
  lines = searched_on_page(batch.slots[page - 1])
  match batch.kind {
    :pay => is_true_of_lines(problem, lines, here, sightings, paid, own)
    :reversal => reversals.is_true_of_lines(problem, lines, here, batch.client, paid, own.reversals)
  }
}

pub spec fn is_true_repeat(
  finding: Finding,
  file: BranchFile,
  sightings: Sightings,
  paid: Paid,
  own: OwnLines,
) -> Bool {
  any batch in file.batches {
    is_true_of_batch(finding, file.branch, batch, sightings, paid, own)
  }
}

spec fn asks_for_repeats_in(
  found: [Finding],
  branch: BranchName,
  batch: Batch,
  sightings: Sightings,
  paid: Paid,
  own: OwnLines,
) -> Bool {
  every index, slot in batch.slots {
    are_acceptable(searched_on_page(slot), branch, batch, sightings, paid, own)
      or asks_for_page(found, batch.number, index + 1)
  }
}

pub spec fn asks_for_every_repeat(
  found: [Finding],
  file: BranchFile,
  sightings: Sightings,
  paid: Paid,
  own: OwnLines,
) -> Bool {
  every batch in file.batches {
    asks_for_repeats_in(found, file.branch, batch, sightings, paid, own)
  }
}

// Returns the first paid or repeated shift of the page that's `here`, or else its first overlap,
// or else its first line that's too old.
fn page_problem(
  lines: [Line],
  here: Place,
  sightings: Sightings,
  paid: Paid,
  own: OwnLines,
) -> PageProblem? {
  claim (result is none) == are_payable(lines, sightings, paid, own)
  claim if result is some(problem) { is_true_of_lines(problem, lines, here, sightings, paid, own) }
  claim result == privacy.told_of_lines(lines, here, sightings, paid, own)

  for line in lines {
    if paid.get(line.shift) is some(payment) and not own.freed.has(line.shift) {
      return :paid(line.shift, payment.week, payment.place)
    }

    if sightings.other_place(line.shift, here) is some(other) {
      return :duplicate(line.shift, other)
    }
  }

  for line in lines {
    if own.timeline.first_overlap(line) is some(other) { return :overlaps(line.shift, other) }
  }

  too_old = try lines.first_where(line => own.is_too_old(line.shift))
  :too_old(too_old.shift)
}

fn check_batch(
  branch: BranchName,
  batch: Batch,
  sightings: Sightings,
  paid: Paid,
  own: OwnLines,
) -> List<Finding> {
  claim result.is_empty()
    == are_acceptable(searched_in_batch(batch), branch, batch, sightings, paid, own)
  claim every finding in result {
    is_true_of_batch(finding, branch, batch, sightings, paid, own)
  }

  claim asks_for_repeats_in(result, branch, batch, sightings, paid, own)
  claim result == privacy.told_of_batch(branch, batch, sightings, paid, own)

  var found = List<Finding>()
  for index, slot in batch.slots {
    here = Place { branch, batch: batch.number, page: index + 1 }
    lines = lines_to_search(slot)
    first_problem = match batch.kind {
      :pay => page_problem(lines, here, sightings, paid, own)
      :reversal => reversals.page_problem(lines, here, batch.client, paid, own.reversals)
    }

    if first_problem is some(problem) { found.push(:page(batch.number, index + 1, problem)) }
  }

  found
}

// Every page that has a repeat or an overlap is asked for, since any of them could be the wrong
// one.
pub fn check_shifts(
  file: BranchFile,
  sightings: Sightings,
  paid: Paid,
  own: OwnLines,
) -> List<Finding> {
  claim result.is_empty() == every batch in file.batches {
    are_acceptable(searched_in_batch(batch), file.branch, batch, sightings, paid, own)
  }

  claim every finding in result { is_true_repeat(finding, file, sightings, paid, own) }
  claim asks_for_every_repeat(result, file, sightings, paid, own)
  claim result == privacy.told_of_file(file, sightings, paid, own)

  var found = List<Finding>()
  for batch in file.batches {
    found.append(check_batch(file.branch, batch, sightings, paid, own))
  }

  found
}
