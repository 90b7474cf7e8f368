// The stored data, and the rules that every change to it has to follow.
import server/saved_state
import server/store
import ./audit { Report }
import ./protocol { Section }
import ./rejection { Rejection }
import ./timesheet {
  Batch, BatchNumber, BranchFile, BranchHeader, BranchName, Cover, Page, PageNumber, Slot, Week,
}

data Run { is_closed: Bool = false }

// A branch's part in a run.
data Submission { header: BranchHeader? = none }

// `arrival` orders the batches by when each one's first cover came.
data SavedCover { arrival: Int, cover: Cover }

// A section is stored under its number, so a new copy replaces the old one and isn't added to it.
pub type State {
  runs: store.Table<Week, Run> = store.Table(),
  submissions: store.Table<(Week, BranchName), Submission> = store.Table(),
  covers: store.Table<(Week, BranchName, BatchNumber), SavedCover> = store.Table(),
  pages: store.Table<(Week, BranchName, BatchNumber, PageNumber), Page> = store.Table(),
  arrivals: Int = 0,
}

pub State is store.Tables

pub const database = saved_state.Database<State>.new()

pub fn State.new() -> State { State {} }

pub State is saved_state.Stored {
  fn rules(_before: State, _after: State, edit _tx: saved_state.Tx) {}
}

// Each of the branches is expected to send a file, so one that stays silent is still listed.
pub fn State.open_run(edit self, week: Week, branches: [BranchName]) {
  if @runs.has(week) { fail Rejection.run_exists }
  @runs.insert(week, Run {})
  for branch in branches { @submissions.put((week, branch), Submission {}) }
}

// ## Receiving sections

pub fn State.receive(edit self, week: Week, branch: BranchName, section: Section) {
  if not @runs.has(week) { fail Rejection.no_such_run }
  var submission = @submissions.get((week, branch)) else Submission {}
  match section {
    :header(header) => submission.header = header
    :cover(batch, cover) => {
      arrival = @covers.get((week, branch, batch))?.arrival else @next_arrival()
      @covers.put((week, branch, batch), SavedCover { arrival, cover })
      @remove_pages_after(week, branch, batch, cover.listed.size)
    }
    :page(batch, number, page) => {
      saved = @covers.get((week, branch, batch)) else fail Rejection.no_such_batch
      if number > saved.cover.listed.size { fail Rejection.no_such_page }
      @pages.put((week, branch, batch, number), page)
    }
    :drop(batch) => {
      if not @covers.has((week, branch, batch)) { fail Rejection.no_such_batch }
      @covers.remove((week, branch, batch))
      @remove_pages_after(week, branch, batch, 0)
    }
  }

  @submissions.put((week, branch), submission)
}

fn State.next_arrival(edit self) -> Int {
  @arrivals += 1
  @arrivals
}

fn State.remove_pages_after(
  edit self,
  week: Week,
  branch: BranchName,
  batch: BatchNumber,
  last: Int,
) {
  for key in @pages.all().under((week, branch, batch)).keys() {
    if key.3 > last { @pages.remove(key) }
  }
}

// ## Reading them back

pub fn State.report(self, week: Week, branch: BranchName) -> Report {
  if not @runs.has(week) { fail Rejection.no_such_run }
  all = audit.audit(@files(week))
  audited = all.first_where(each => each.file.branch == branch) else fail Rejection.no_such_branch
  audited.report()
}

fn State.files(self, week: Week) -> List<BranchFile> {
  @submissions.all().under(week).map(row => @file(week, row.key().1, row.value().header))
}

fn State.file(self, week: Week, branch: BranchName, header: BranchHeader?) -> BranchFile {
  var covers = @covers.all().under((week, branch)).to_list()
  covers.sort_by(((_, saved)) => saved.arrival)
  BranchFile {
    branch,
    header,
    batches: covers.map(((key, saved)) => @batch(week, branch, key.2, saved.cover)),
  }
}

fn State.batch(self, week: Week, branch: BranchName, number: BatchNumber, cover: Cover) -> Batch {
  var slots = List<Slot>()
  for index, listed in cover.listed {
    slots.push(Slot { listed, received: @pages.get((week, branch, number, PageNumber(index + 1))) })
  }

  Batch { number, client: cover.client, declared: cover.declared, slots }
}
