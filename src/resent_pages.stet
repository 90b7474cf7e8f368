// Refuses a page that would have no effect, because a later batch counts in place of its own.
part of state

// ## Which stored batches count

// The lines that have come for the pages that the batch's cover lists.
spec fn State.lines_in(self, batch: BatchKey) -> [Line] {
  saved = @covers.row(batch) else return []
  range_list(0, saved.cover.listed.size).flat_map(index => @lines_on(batch, index + 1))
}

spec fn State.lines_on(self, batch: BatchKey, page: Int) -> [Line] {
  if not 1 <= page <= timesheet.max_pages_per_batch { return [] }
  if @pages.row((batch.0, batch.1, batch.2, PageNumber(page))) is some(saved) {
    saved.lines
  } else {
    []
  }
}

spec fn State.shifts_in(self, batch: BatchKey) -> [Shift] {
  @lines_in(batch).map(line => line.shift)
}

// They're in the same file, of the same kind and for the same client.
spec fn State.are_alike(self, one: BatchKey, other: BatchKey) -> Bool {
  one.0 == other.0
    and one.1 == other.1
    and @covers.row(one) is some(a)
    and @covers.row(other) is some(b)
    and a.cover.kind == b.cover.kind
    and a.cover.client == b.cover.client
}

spec fn State.is_resend_of(self, later: BatchKey, batch: BatchKey) -> Bool {
  @are_alike(later, batch)
    and @arrival(later) > @arrival(batch)
    and @shifts_in(batch).size > 0
    and every shift in @shifts_in(batch) { @shifts_in(later).has(shift) }
}

spec fn State.counts(self, batch: BatchKey) -> Bool {
  every later: BatchKey { not @is_resend_of(later, batch) }
}

// Each of these lines is in a batch that counts, which is this one or one like it.
spec fn State.counts_lines(self, batch: BatchKey, lines: [Line]) -> Bool {
  every line in lines {
    any counted: BatchKey {
      @counts(counted) and @are_alike(counted, batch) and @lines_in(counted).has(line)
    }
  }
}

// The section is a page of a batch whose latest resend has this number, and lacks one of its lines.
pub spec fn State.ignores(
  self,
  week: Week,
  branch: BranchName,
  section: Section,
  resend: BatchNumber,
) -> Bool {
  section is :page(batch, _, page)
    and @is_latest_resend((week, branch, resend), (week, branch, batch))
    and any line in page.lines { not @lines_in((week, branch, resend)).has(line) }
}

spec fn State.is_latest_resend(self, later: BatchKey, batch: BatchKey) -> Bool {
  @is_resend_of(later, batch) and every other: BatchKey {
    if @is_resend_of(other, batch) { @arrival(other) <= @arrival(later) }
  }
}

// ## The check
// This runs for every page, so it doesn't gather the file as the audit does. While batches come one
// after another, it reads no other page.

fn State.check_page_counts(self, batch: BatchKey, page: Page) {
  proved require @covers.row(batch) is not none
    and every line in page.lines { @lines_in(batch).has(line) }
  claim if succeeds {
    @counts_lines(batch, page.lines)
  } else {
    fails Rejection.resent(number)
      and @is_latest_resend((batch.0, batch.1, number), batch)
      and any line in page.lines { not @lines_in((batch.0, batch.1, number)).has(line) }
  }

  first = page.lines.first() else return
  resend = @resends_of(batch, first.shift).max_by(later => @saved_cover(later).arrival) else return
  proof @latest_resend_counts(resend, batch)
  counted = Set.of(@gather(resend).slots.flat_map(slot => copy slot.lines()))
  if not page.lines.all(line => counted.has(line)) { fail Rejection.resent(resend.2) }
}

// `known` is any of the batch's shifts, which few other batches will have.
fn State.resends_of(self, batch: BatchKey, known: Shift) -> List<BatchKey> {
  proved require @shifts_in(batch).has(known)
  claim every later in result { @is_resend_of(later, batch) }
  claim every later: BatchKey {
    if @is_resend_of(later, batch) { result.has(later) }
  }

  candidates = @later_and_alike(batch).filter(later => @finds_shift(later, known))
  if candidates.is_empty() { return [] }

  shifts = Set.of(@gather(batch).shifts())
  candidates.filter(later => @has_all(later, shifts))
}

fn State.has_all(self, batch: BatchKey, shifts: Set<Shift>) -> Bool {
  claim result == every shift in shifts { @shifts_in(batch).has(shift) }

  Set.of(@gather(batch).shifts()).has_all(shifts)
}

fn State.later_and_alike(self, batch: BatchKey) -> List<BatchKey> {
  claim every later: BatchKey {
    result.has(later) == (@are_alike(later, batch) and @arrival(later) > @arrival(batch))
  }

  SavedCover { arrival, cover } = @saved_cover(batch)
  @batches_since(batch.1, arrival).filter(later => {
    later.0 == batch.0
      and @covers.read(
        later,
        saved => saved.cover.kind == cover.kind and saved.cover.client == cover.client,
      ) == true
  })
}

fn State.saved_cover(self, batch: BatchKey) -> SavedCover {
  claim @covers.row(batch) == result

  @covers.get(batch) else panic("a batch that has pages has a cover")
}

// These may be of any run.
fn State.batches_since(self, branch: BranchName, arrival: Int) -> List<BatchKey> {
  claim every batch: BatchKey {
    if batch.1 == branch and @covers.row(batch) is some(saved) and saved.arrival > arrival {
      result.has(batch)
    }
  }

  claim every batch in result { batch.1 == branch and @arrival(batch) > arrival }

  @covers.all_by(it => it.arrival).under(branch).after((branch, arrival)).keys()
}

fn State.finds_shift(self, batch: BatchKey, shift: Shift) -> Bool {
  claim if @shifts_in(batch).has(shift) { result }

  for row in @pages.all().under(batch) {
    if row.read(page => page.lines.any(line => line.shift == shift)) { return true }
  }

  false
}

fn State.gather(self, batch: BatchKey) -> Batch {
  claim balance.batch_lines(result) == @lines_in(batch)

  gathered = @batch(batch.0, batch.1, batch.2, @saved_cover(batch).cover)
  proof @gathers_its_lines(batch.0, batch.1, gathered)
  gathered
}

// ## The audit agrees

// If a stored batch counts, its lines are in the file that a status and a cutoff go by.
pub proof fn State.audits_what_counts(
  self,
  week: Week,
  file: BranchFile,
  number: BatchNumber,
  line: Line,
) {
  require @has_no_tied_batches(), @stores_file(week, file)
  require @counts((week, file.branch, number)), @lines_in((week, file.branch, number)).has(line)
  claim any batch in resends.set_aside_resent(file).file.batches {
    batch.number == number and balance.batch_lines(batch).has(line)
  }

  prove every j, later in file.batches {
    every i in 0..j {
      @arrival((week, file.branch, file.batches[i].number))
        <= @arrival((week, file.branch, later.number))
    }
  }

  at = file.batches.find_where(batch => batch.number == number) else return
  @gathers_its_lines(week, file.branch, file.batches[at])
  prove every later in at + 1..file.batches.size {
    not resends.repeats(file.batches[later], file.batches[at])
  } by {
    @repeat_is_resend(week, file.branch, file.batches[later], file.batches[at])
  }

  prove not resends.is_resent(file.batches, at)
  prove range_list(0, file.batches.size).filter(i => not resends.is_resent(file.batches, i)).has(at)
}

// ## Lemmas

// Whatever resent it would be a later resend of the batch.
proof fn State.latest_resend_counts(self, resend: BatchKey, batch: BatchKey) {
  require @is_latest_resend(resend, batch)
  claim @counts(resend)
}

proof fn State.page_is_in_its_batch(self, batch: BatchKey, number: PageNumber, page: Page) {
  require @covers.row(batch) is some(saved) and number <= saved.cover.listed.size
  require @pages.row((batch.0, batch.1, batch.2, number)) == page
  claim every line in page.lines { @lines_in(batch).has(line) }

  saved = @covers.row(batch) else return
  prove range_list(0, saved.cover.listed.size)[number - 1] == number - 1
}

proof fn State.repeat_is_resend(self, week: Week, branch: BranchName, later: Batch, batch: Batch) {
  require @stores_batch(week, branch, later), @stores_batch(week, branch, batch)
  require @arrival((week, branch, later.number)) > @arrival((week, branch, batch.number))
  claim if resends.repeats(later, batch) {
    @is_resend_of((week, branch, later.number), (week, branch, batch.number))
  }

  // The audit and the check see the same lines in each.
  @gathers_its_lines(week, branch, later)
  @gathers_its_lines(week, branch, batch)
}

proof fn State.gathers_its_lines(self, week: Week, branch: BranchName, batch: Batch) {
  require @stores_batch(week, branch, batch)
  claim balance.batch_lines(batch) == @lines_in((week, branch, batch.number))

  @gathers_pages((week, branch, batch.number), batch.slots)
}

proof fn State.gathers_pages(self, batch: BatchKey, slots: [Slot]) {
  require every index, slot in slots { balance.lines_in(slot) == @lines_on(batch, index + 1) }
  claim slots.flat_map(slot => balance.lines_in(slot))
    == range_list(0, slots.size).flat_map(index => @lines_on(batch, index + 1))

  if slots.size > 0 { @gathers_pages(batch, slots[..slots.size - 1]) }
}
