// Tells whether a page or a cover was overtaken by another connection while it was arriving.
part of state

pub fn State.history_of(self, branch: BranchName) -> History {
  @histories.get(branch) else History.new()
}

pub fn State.is_stale(
  self,
  week: Week,
  branch: BranchName,
  section: Section,
  start: Start,
) -> Bool {
  claim if result {
    section is :cover(_, _) | :page(_, _, _)
      and section.spot(week) is some(own)
      and @history_of(branch).has_changed(own, start.changes)
  }

  spot = section.spot(week) else return false
  if not @history_of(branch).has_changed(spot, since: start.changes) { return false }
  match section {
    :cover(batch, cover) => @covers.get((week, branch, batch))?.cover != cover
    :page(batch, number, page) => @pages.get((week, branch, batch, number)) != page
    :header(_) | :drop(_) => false  // Each is one line, so it arrives whole.
  }
}

// Returns what storing the section would overtake.
fn State.spot_changed_by(self, week: Week, branch: BranchName, section: Section) -> Spot? {
  spot = try section.spot(week)
  is_new_client = section is :cover(batch, cover) and @changes_client((week, branch, batch), cover)
  if is_new_client { spot.whole_batch() } else { spot }
}

fn State.record_change(edit self, branch: BranchName, changed: Spot, start: Start) {
  claim identical(self, State { ..old self, histories: @histories })
  claim @history_of(branch).has_changed(changed, (old self).history_of(branch).changes)

  var history = @history_of(branch)
  history.record(changed, start)
  @histories.put(branch, history)
}
