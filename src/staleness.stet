// Tells whether a page or a cover was overtaken by another connection while it was arriving.
//
// A section takes a while to arrive, so an old copy on a stalled connection could finish after its
// correction, and replace it. Three files work together to refuse it as `stale`:
//
// 1. On a request's first line, unfinished.stet lists its section as unfinished, and takes a
//    Baseline, which says how many of its branch's changes have been saved.
// 2. On its END, `State.receive` calls `is_stale`, below. That asks the branch's History, which is
//    in history.stet, whether the section has changed since the Baseline.
// 3. If the section is accepted, `record_change` adds it to the History, for the other requests
//    that have begun. The History then forgets the changes that no unfinished section will ask
//    about.
//
// A History is kept in the State, so that a change which isn't saved isn't recorded either.
part of state

pub fn State.history_of(self, branch: BranchName) -> History {
  @histories.get(branch) else History.new()
}

pub fn State.is_stale(
  self,
  week: Week,
  branch: BranchName,
  section: Section,
  baseline: Baseline,
) -> Bool {
  claim if result {
    section is :cover(_, _) | :page(_, _, _)
      and section.spot(week) is some(own)
      and @history_of(branch).has_changed(own, baseline.changes)
  }

  spot = section.spot(week) else return false
  if not @history_of(branch).has_changed(spot, since: baseline.changes) { return false }
  match section {
    :cover(batch, cover) => @covers.get((week, branch, batch))?.cover != cover
    :page(batch, number, page) => @pages.get((week, branch, batch, number)) != page
    :header(_) | :drop(_) => false  // Each is one line, so it arrives whole.
  }
}

// Returns what storing the section would overtake.
fn State.spot_changed_by(self, week: Week, branch: BranchName, section: Section) -> Spot? {
  spot = try section.spot(week)
  is_new_client = section is :cover(batch, cover) and @changes_client((week, branch, batch), cover)
  if is_new_client { spot.whole_batch() } else { spot }
}

fn State.record_change(edit self, branch: BranchName, changed: Spot, baseline: Baseline) {
  claim identical(self, State { ..old self, histories: @histories })
  claim @history_of(branch).has_changed(changed, (old self).history_of(branch).changes)

  var history = @history_of(branch)
  history.record(changed, baseline)
  @histories.put(branch, history)
}
