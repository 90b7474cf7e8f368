// The stored data, and the rules that every change to it has to follow.
import time
import server/saved_state
import server/store
import ./rejection { Rejection }

// A run is named by the last day of its week.
pub type Week = time.Date

data Run { is_closed: Bool = false }

pub type State { runs: store.Table<Week, Run> = store.Table() }

pub State is store.Tables

pub const database = saved_state.Database<State>.new()

pub State is saved_state.Stored {
  fn rules(_before: State, _after: State, edit _tx: saved_state.Tx) {}
}

pub fn State.open_run(edit self, week: Week) {
  if @runs.has(week) { fail Rejection.run_exists }
  @runs.insert(week, Run {})
}
