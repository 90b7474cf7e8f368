// The stored data, and the rules that every change to it has to follow.
import server/saved_state
import server/store
import ./protocol { Section }
import ./rejection { Rejection }
import ./timesheet {
  Batch, BatchNumber, BranchFile, BranchHeader, BranchName, Cover, Page, PageNumber, Slot, Week,
}

data Run { is_closed: Bool = false }

// `arrival` orders the batches by when each one's first cover came.
data SavedCover { arrival: Int, cover: Cover }

// A section is stored under its number, so a new copy replaces the old one and isn't added to it.
pub type State {
  runs: store.Table<Week, Run> = store.Table(),
  headers: store.Table<(Week, BranchName), BranchHeader> = store.Table(),
  covers: store.Table<(Week, BranchName, BatchNumber), SavedCover> = store.Table(),
  pages: store.Table<(Week, BranchName, BatchNumber, PageNumber), Page> = store.Table(),
  arrivals: Int = 0,
}

pub State is store.Tables

pub const database = saved_state.Database<State>.new()

pub State is saved_state.Stored {
  fn rules(_before: State, _after: State, edit _tx: saved_state.Tx) {}
}

pub fn State.open_run(edit self, week: Week) {
  if @runs.has(week) { fail Rejection.run_exists }
  @runs.insert(week, Run {})
}

// ## Receiving sections

pub fn State.receive(edit self, week: Week, branch: BranchName, section: Section) {
  if not @runs.has(week) { fail Rejection.no_such_run }
  match section {
    :header(header) => @headers.put((week, branch), header)
    :cover(batch, cover) => {
      arrival = @covers.get((week, branch, batch))?.arrival else @next_arrival()
      @covers.put((week, branch, batch), SavedCover { arrival, cover })
      @remove_pages_after(week, branch, batch, cover.listed.size)
    }
    :page(batch, number, page) => {
      saved = @covers.get((week, branch, batch)) else fail Rejection.no_such_batch
      if number > saved.cover.listed.size { fail Rejection.no_such_page }
      @pages.put((week, branch, batch, number), page)
    }
    :drop(batch) => {
      if not @covers.has((week, branch, batch)) { fail Rejection.no_such_batch }
      @covers.remove((week, branch, batch))
      @remove_pages_after(week, branch, batch, 0)
    }
  }
}

fn State.next_arrival(edit self) -> Int {
  @arrivals += 1
  @arrivals
}

fn State.remove_pages_after(
  edit self,
  week: Week,
  branch: BranchName,
  batch: BatchNumber,
  last: Int,
) {
  for key in @pages.all().under((week, branch, batch)).keys() {
    if key.3 > last { @pages.remove(key) }
  }
}

// ## Reading them back

pub fn State.file(self, week: Week, branch: BranchName) -> BranchFile {
  var covers = @covers.all().under((week, branch)).to_list()
  covers.sort_by(((_, saved)) => saved.arrival)
  BranchFile {
    branch,
    header: @headers.get((week, branch)),
    batches: covers.map(((key, saved)) => @batch(week, branch, key.2, saved.cover)),
  }
}

fn State.batch(self, week: Week, branch: BranchName, number: BatchNumber, cover: Cover) -> Batch {
  var slots = List<Slot>()
  for index, listed in cover.listed {
    slots.push(Slot { listed, received: @pages.get((week, branch, number, index + 1)) })
  }

  Batch { number, client: cover.client, declared: cover.declared, slots }
}
