// Stores the sections that a branch sends.
part of state

// ## What a section may change

pub spec fn State.is_open(self, week: Week) -> Bool {
  @runs.row(week) is some(run) and not run.is_closed
}

// No run was opened or closed, nothing was paid or reversed, and only this branch's file in this
// run may differ.
pub spec fn State.differs_only_in_file(self, was: State, week: Week, branch: BranchName) -> Bool {
  @has_same_pay(was)
    and every other: Week {
      @runs.row(other)?.is_closed == was.runs.row(other)?.is_closed
        and (other == week or @runs.row(other) == was.runs.row(other))
    }
    and every key: (Week, BranchName) {
      key == (week, branch) or @submissions.row(key) == was.submissions.row(key)
    }
    and @submissions.row((week, branch))?.verdict == was.submissions.row((week, branch))?.verdict
    and every key: BatchKey {
      (key.0 == week and key.1 == branch) or @covers.row(key) == was.covers.row(key)
    }
    and every key: PageKey {
      (key.0 == week and key.1 == branch) or @pages.row(key) == was.pages.row(key)
    }
}

pub spec fn State.has_place_for(self, week: Week, branch: BranchName, section: Section) -> Bool {
  match section {
    :header(_) | :cover(_, _) => true
    :page(batch, number, _) =>
      @covers.row((week, branch, batch)) is some(saved) and number <= saved.cover.listed.size
    :drop(batch) => @covers.row((week, branch, batch)) is not none
  }
}

pub spec fn State.has_received(
  self,
  was: State,
  week: Week,
  branch: BranchName,
  section: Section,
) -> Bool {
  submission = @submissions.row((week, branch)) else return false
  keeps_header = submission.header == was.submissions.row((week, branch))?.header
  match section {
    :header(header) => submission.header == header
      and identical(@covers, was.covers)
      and identical(@pages, was.pages)
    :cover(batch, cover) => keeps_header and @has_new_cover(was, (week, branch, batch), cover)
    :page(batch, number, page) => keeps_header
      and identical(@covers, was.covers)
      and @pages.differs_only_at(was.pages, (week, branch, batch, number))
      and @pages.row((week, branch, batch, number)) == page
    :drop(batch) => keeps_header and @has_dropped(was, (week, branch, batch))
  }
}

// A batch keeps its place in the order of arrival. One that's new, or has a new client, goes last
// and has no pages.
spec fn State.has_new_cover(self, was: State, batch: BatchKey, cover: Cover) -> Bool {
  saved = @covers.row(batch) else return false
  saved.cover == cover
    and @covers.differs_only_at(was.covers, batch)
    and if was.changes_client(batch, cover) {
      saved.arrival == @arrivals and @arrivals > was.arrivals and @keeps_pages_up_to(was, batch, 0)
    } else if was.covers.row(batch) is some(earlier) {
      saved.arrival == earlier.arrival and @keeps_pages_up_to(was, batch, cover.listed.size)
    } else {
      saved.arrival == @arrivals and @arrivals > was.arrivals and identical(@pages, was.pages)
    }
}

spec fn State.has_dropped(self, was: State, batch: BatchKey) -> Bool {
  @covers.row(batch) is none
    and @covers.differs_only_at(was.covers, batch)
    and @keeps_pages_up_to(was, batch, 0)
}

// The batch's pages after `last` are gone, and every other page is as it was.
spec fn State.keeps_pages_up_to(self, was: State, batch: BatchKey, last: Int) -> Bool {
  every key: PageKey {
    @pages.row(key)
      == if (key.0, key.1, key.2) == batch and key.3 > last { none } else { was.pages.row(key) }
  }
}

// ## Receiving

// If this fails, discard the State, since the section may be in it.
pub fn State.receive(
  edit self,
  week: Week,
  branch: BranchName,
  section: Section,
  baseline: Baseline,
) {
  // **Ownership.** No other branch's file changes, and nothing in another run.
  claim @differs_only_in_file(old self, week, branch)
  claim if not (old self).is_open(week) { fails and identical(self, old self) }

  claim if (old self).is_open(week) and (old self).has_place_for(week, branch, section) {
    succeeds
      or fails Rejection.over_quota
      or (fails Rejection.stale and (old self).is_stale(week, branch, section, baseline))
      or (fails Rejection.resent(later) and @ignores(week, branch, section, later))
  }

  // **Corrections.** The section replaces its earlier copy, and the rest of the file is kept.
  claim if succeeds or fails Rejection.resent(_) { @has_received(old self, week, branch, section) }
  claim if succeeds and (old self).is_valid() { @is_valid() and @keeps_clients_of(old self) }

  // **Stale copies.** A page or a cover that was overtaken changes no page or cover.
  claim if succeeds
      and section is :cover(_, _) | :page(_, _, _)
      and section.spot(week) is some(spot)
      and (old self).history_of(branch).has_changed(spot, baseline.changes)
      and (old self).is_valid() {
    every key: BatchKey { @covers.row(key) == (old self).covers.row(key) }
      and every key: PageKey { @pages.row(key) == (old self).pages.row(key) }
  }

  // And one that's saved overtakes the copies that have begun.
  claim if succeeds and section.spot(week) is some(spot) {
    @history_of(branch).has_changed(spot, (old self).history_of(branch).changes)
  }

  // **Confirmed pages.** None is ignored: its lines count, with their hours and cents.
  claim if succeeds and section is :page(batch, _, page) {
    @counts_lines((week, branch, batch), page.lines)
  }

  is_stale = @is_stale(week, branch, section, baseline)
  changed = @spot_changed_by(week, branch, section)
  @put_section(week, branch, section)  // Its refusals come first.
  if is_stale { fail Rejection.stale }
  if changed is some(spot) { @record_change(branch, spot, baseline) }

  if section is :page(batch, number, page) {
    proof @page_is_in_its_batch((week, branch, batch), number, page)
    @check_page_counts((week, branch, batch), page)
  }
}

// Stores the section if there's a place and room for it.
fn State.put_section(edit self, week: Week, branch: BranchName, section: Section) {
  claim @differs_only_in_file(old self, week, branch)
  claim if not (old self).is_open(week) { fails and identical(self, old self) }
  claim if (old self).is_open(week) and (old self).has_place_for(week, branch, section) {
    succeeds or fails Rejection.over_quota
  } else {
    fails
  }

  claim if succeeds { @has_received(old self, week, branch, section) }
  claim if succeeds and (old self).is_valid() { @is_valid() and @keeps_clients_of(old self) }

  var run = @runs.get(week) else fail Rejection.no_such_run
  if run.is_closed { fail Rejection.run_closed }

  var submission = @submissions.get((week, branch)) else Submission {}
  growth = match section {
    :header(header) => {
      submission.header = header
      Usage {}
    }
    :cover(batch, cover) => @put_cover((week, branch, batch), cover)
    :page(batch, number, page) => @put_page((week, branch, batch), number, page)
    :drop(batch) => @drop_batch((week, branch, batch))
  }

  submission.usage.add(growth)
  run.usage.add(growth)
  if not quota.allows(submission.usage, run.usage) { fail Rejection.over_quota }
  @submissions.put((week, branch), submission)
  @runs.put(week, run)
}

fn State.changes_client(self, batch: BatchKey, cover: Cover) -> Bool {
  claim result == (@covers.row(batch) is some(saved) and saved.cover.client != cover.client)

  @covers.read(batch, saved => saved.cover.client != cover.client) == true
}

// Each of these three returns how much it added to the run.
fn State.put_cover(edit self, batch: BatchKey, cover: Cover) -> Usage {
  claim succeeds and @has_new_cover(old self, batch, cover)
  claim identical(self, State { ..old self, covers: @covers, pages: @pages, arrivals: @arrivals })

  var growth = if @changes_client(batch, cover) { @drop_batch(batch) } else { Usage {} }
  earlier = @covers.get(batch) else {
    @arrivals += 1
    @covers.insert(batch, SavedCover { arrival: @arrivals, cover })
    growth.add(Usage { batches: 1, pages: cover.listed.size })
    return growth
  }

  @covers.put(batch, SavedCover { arrival: earlier.arrival, cover })
  removed = @remove_pages_after(batch, cover.listed.size)
  Usage { pages: cover.listed.size - earlier.cover.listed.size, lines: -removed }
}

fn State.put_page(edit self, batch: BatchKey, number: PageNumber, page: Page) -> Usage {
  saved = @covers.get(batch) else fail Rejection.no_such_batch
  if number > saved.cover.listed.size { fail Rejection.no_such_page }

  key = (batch.0, batch.1, batch.2, number)
  replaced = if @pages.get(key) is some(earlier) { earlier.lines.size } else { 0 }
  @pages.put(key, page)
  Usage { lines: page.lines.size - replaced }
}

fn State.drop_batch(edit self, batch: BatchKey) -> Usage {
  claim if succeeds { @has_dropped(old self, batch) } else { identical(self, old self) }
  claim identical(self, State { ..old self, covers: @covers, pages: @pages })

  saved = @covers.get(batch) else fail Rejection.no_such_batch
  @covers.remove(batch)
  Usage { batches: -1, pages: -saved.cover.listed.size, lines: -@remove_pages_after(batch, 0) }
}

// Returns how many lines were on them.
fn State.remove_pages_after(edit self, batch: BatchKey, last: Int) -> Int {
  claim @keeps_pages_up_to(old self, batch, last)
  claim identical(self, State { ..old self, pages: @pages })

  var lines = 0
  rows = @pages.all().under(batch).to_list()
  for done, (key, page) in rows {
    invariant every other: PageKey {
      @pages.row(other)
        == if other.3 > last and rows[..done].any(row => row.0 == other) {
          none
        } else {
          (old self).pages.row(other)
        }
    }

    if key.3 <= last { continue }
    @pages.remove(key)
    lines += page.lines.size
  }

  lines
}
