// Gathers a run's stored sections, and the payments of earlier runs, and audits them.
part of state

// ## What it means to be what's stored

spec fn State.stores_batch(self, week: Week, branch: BranchName, batch: Batch) -> Bool {
  @covers.row((week, branch, batch.number)) is some(saved)
    and @is_batch_of(week, branch, batch, saved.cover)
}

spec fn State.is_batch_of(
  self,
  week: Week,
  branch: BranchName,
  batch: Batch,
  cover: Cover,
) -> Bool {
  batch.kind == cover.kind
    and batch.client == cover.client
    and batch.declared == cover.declared
    and batch.slots.size == cover.listed.size
    and every index, slot in batch.slots {
      slot.listed == cover.listed[index]
        and index < timesheet.max_pages_per_batch
        and slot.received == @pages.row((week, branch, batch.number, PageNumber(index + 1)))
    }
}

// The file has each of the branch's batches once, in the order that they arrived, and no others.
spec fn State.stores_batches(self, week: Week, branch: BranchName, batches: [Batch]) -> Bool {
  every batch in batches { @stores_batch(week, branch, batch) }
    and every number: BatchNumber {
      if @covers.row((week, branch, number)) is not none {
        any batch in batches { batch.number == number }
      }
    }
    and batches.all_distinct(batch => batch.number)
    and every i in 1..batches.size {
      @arrival((week, branch, batches[i - 1].number)) <= @arrival((week, branch, batches[i].number))
    }
}

spec fn State.stores_file(self, week: Week, file: BranchFile) -> Bool {
  @submissions.row((week, file.branch)) is some(submission)
    and file.header == submission.header
    and @stores_batches(week, file.branch, file.batches)
}

// The file has the branch's stored declaration, and only batches that are stored for it.
spec fn State.stores_all_of(self, week: Week, file: BranchFile) -> Bool {
  @submissions.row((week, file.branch)) is some(submission)
    and file.header == submission.header
    and every batch in file.batches { @stores_batch(week, file.branch, batch) }
}

// There's one file for each branch in the run.
spec fn State.has_just_branches(self, week: Week, files: [BranchFile]) -> Bool {
  files.all_distinct(file => file.branch)
    and every file in files { @submissions.row((week, file.branch)) is not none }
    and every branch: BranchName {
      if @submissions.row((week, branch)) is not none {
        any file in files { file.branch == branch }
      }
    }
}

// Each of the file's reversal lines matches a payment that stands, and no two match the same one.
spec fn State.can_take_back(self, file: BranchFile) -> Bool {
  every batch in file.batches {
    if batch.kind is :reversal {
      every line in balance.batch_lines(batch) {
        is_payment_for(@payments.row(line.shift), file.branch, batch.client, line)
          and times_in(lines_of(file, :reversal), line.shift) <= 1
      }
    }
  }
}

// The file balances, its reversals match, and no shift that it pays is repeated among `files` or
// has a stored payment that it doesn't reverse.
spec fn State.is_sound_among(self, file: BranchFile, files: [BranchFile]) -> Bool {
  file_balances(file) and @can_take_back(file) and every line in lines_of(file, :pay) {
    times_sent(files, line.shift) <= 1
      and (@payments.row(line.shift) is none or reverses(file, line.shift))
  }
}

// None of the file's pay lines overlaps another, or a stored payment of its branch's that it
// doesn't reverse.
spec fn State.has_no_overlaps(self, file: BranchFile) -> Bool {
  every line in lines_of(file, :pay) {
    every other in lines_of(file, :pay) { not timeline.overlap(line, other) }
      and every shift: Shift {
        if @payments.row(shift) is some(payment)
            and payment.line.shift == shift
            and payment.place.branch == file.branch {
          reverses(file, shift) or not timeline.overlap(line, payment.line)
        }
      }
  }
}

// ## Gathering

fn State.audit_run(self, week: Week) -> List<Audited> {
  spec counted = result.map(each => each.file)
  claim result == audit.audit(
    week,
    @files(week),
    @paid_among(@files(week)),
    @files(week).map(file => @released_near(file)),
  )
  claim @has_just_branches(week, counted)
  claim every each in result { @stores_all_of(week, each.file) }
  claim every each in result {
    if each.is_releasable() {
      @is_sound_among(each.file, counted) and audit.has_nothing_too_old(each.file, week)
    }
  }

  claim every each in result {
    if each.is_releasable() and @reads_whole_ranges() { @has_no_overlaps(each.file) }
  }

  claim every each in result {
    if @is_valid()
        and @is_sound_among(each.file, counted)
        and @has_no_overlaps(each.file)
        and audit.has_nothing_too_old(each.file, week) {
      each.is_releasable()
    }
  }

  claim every shift: Shift { audit.times_released(result, shift) <= 1 }

  files = @files(week)
  paid = @paid_among(files)
  released = files.map(file => @released_near(file))
  audited = audit.audit(week, files, paid, released)
  prove every i, each in audited {
    each.file.branch == files[i].branch and each.file.header == files[i].header
  }

  prove every i, each in audited {
    every batch in each.file.batches { files[i].batches.has(batch) }
  }

  prove every i, each in audited {
    every line in file_lines(each.file) { file_lines(files[i]).has(line) }
  } by {
    counted_lines_were_sent(each.file, files[i])
  }

  prove every each in audited {
    audit.is_sound_among(each.file, audited.map(other => other.file), paid)
      == @is_sound_among(each.file, audited.map(other => other.file))
  } by {
    @looked_up_payments_decide(each.file, audited.map(other => other.file), paid)
  }

  prove every i, each in audited {
    if audit.has_no_overlaps(each.file, released[i]) {
      if @reads_whole_ranges() { @has_no_overlaps(each.file) }
    } else {
      if @is_valid() { not @has_no_overlaps(each.file) }
    }
  } by {
    @near_lines_decide(each.file, released[i])
  }

  audited
}

fn State.paid_among(self, files: [BranchFile]) -> Paid {
  // **Earlier runs.** The audit is told of each payment for one of these shifts, and of no false
  // one.
  claim every file in files {
    every line in file_lines(file) { result.get(line.shift) == @payments.row(line.shift) }
  }

  claim every shift, payment in result { @payments.row(shift) == payment }

  var paid = Paid()
  for done, file in files {
    invariant every shift, payment in paid { @payments.row(shift) == payment }
    invariant every i in 0..done {
      every line in file_lines(files[i]) { paid.get(line.shift) == @payments.row(line.shift) }
    }

    @look_up(file.shifts(), edit paid)
  }

  paid
}

fn State.look_up(self, shifts: [Shift], edit paid: Paid) {
  claim every shift: Shift {
    paid.get(shift)
      == if shifts.has(shift) and @payments.row(shift) is not none {
        @payments.row(shift)
      } else {
        (old paid).get(shift)
      }
  }

  for shift in shifts {
    if @payments.get(shift) is some(payment) { paid[shift] = payment }
  }
}

fn State.files(self, week: Week) -> List<BranchFile> {
  // **Files.** The audit gets one file for each branch in the run, with just what's stored for it.
  claim every file in result { @stores_file(week, file) }
  claim @has_just_branches(week, result)

  rows = @submissions.all().under(week).to_list()
  prove rows.all_distinct(row => row.0)
  prove every row in rows { row.0.0 == week }
  prove rows.all_distinct(row => row.0.1)
  rows.map(((key, submission)) => @file(week, key.1, submission.header))
}

fn State.file(self, week: Week, branch: BranchName, header: BranchHeader?) -> BranchFile {
  claim result.branch == branch and result.header == header
  claim @stores_batches(week, branch, result.batches)

  var covers = @covers.all().under((week, branch)).to_list()
  prove covers.all_distinct(row => row.0)
  prove every row in covers { row.0 == (week, branch, row.0.2) }
  prove covers.all_distinct(row => row.0.2)
  prove @are_covers_of(week, branch, covers)
  covers.sort_by(((_, saved)) => saved.arrival)
  prove @are_covers_of(week, branch, covers)
  batches = covers.map(((key, saved)) => @batch(week, branch, key.2, saved.cover))
  proof @covers_make_batches(week, branch, covers, batches)
  BranchFile { branch, header, batches }
}

fn State.batch(self, week: Week, branch: BranchName, number: BatchNumber, cover: Cover) -> Batch {
  claim result.number == number and @is_batch_of(week, branch, result, cover)

  var slots = List<Slot>()
  for index, listed in cover.listed {
    slots.push(Slot { listed, received: @pages.get((week, branch, number, PageNumber(index + 1))) })
  }

  Batch { number, kind: cover.kind, client: cover.client, declared: cover.declared, slots }
}

// ## Lemmas

proof fn counted_lines_were_sent(counted: BranchFile, sent: BranchFile) {
  require every batch in counted.batches { sent.batches.has(batch) }
  claim every line in file_lines(counted) { file_lines(sent).has(line) }
}

proof fn State.looked_up_payments_decide(self, file: BranchFile, files: [BranchFile], paid: Paid) {
  require every line in file_lines(file) { paid.get(line.shift) == @payments.row(line.shift) }
  claim audit.is_sound_among(file, files, paid) == @is_sound_among(file, files)

  prove every batch in file.batches {
    every line in balance.batch_lines(batch) { file_lines(file).has(line) }
  }

  prove every line in lines_of(file, :pay) { file_lines(file).has(line) }
}

proof fn State.near_lines_decide(self, file: BranchFile, released: [PlacedLine]) {
  require every each in released { @has_paid(file.branch, each) }
  require if @reads_whole_ranges() {
    every line in file_lines(file) { @lists_overlaps(released, file.branch, line) }
  }

  claim if audit.has_no_overlaps(file, released) {
    if @reads_whole_ranges() { @has_no_overlaps(file) }
  } else {
    if @is_valid() { not @has_no_overlaps(file) }
  }
}

spec fn State.are_covers_of(
  self,
  week: Week,
  branch: BranchName,
  rows: [(BatchKey, SavedCover)],
) -> Bool {
  rows.all_distinct(row => row.0.2)
    and every row in rows { @covers.row((week, branch, row.0.2)) == row.1 }
    and every number: BatchNumber {
      if @covers.row((week, branch, number)) is not none {
        any row in rows { row.0.2 == number }
      }
    }
}

proof fn State.covers_make_batches(
  self,
  week: Week,
  branch: BranchName,
  rows: [(BatchKey, SavedCover)],
  batches: [Batch],
) {
  require @are_covers_of(week, branch, rows), batches.size == rows.size
  require every i in 1..rows.size { rows[i - 1].1.arrival <= rows[i].1.arrival }
  require every i, batch in batches {
    batch.number == rows[i].0.2 and @is_batch_of(week, branch, batch, rows[i].1.cover)
  }

  claim @stores_batches(week, branch, batches)
}
