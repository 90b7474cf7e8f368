// Carries out each request for its caller, and returns the reply. Nothing here waits.
import ./access { Caller }
import ./protocol { Command, Query }
import ./replies
import ./state { State }
import ./timesheet { BranchName }

// This edits a draft of the State, which is discarded if the command is rejected.
pub fn apply(edit state: State, caller: Caller, command: Command, branches: [BranchName]) -> Text {
  match command {
    :open(week) => {
      caller.check_is_payroll()
      state.open_run(week, branches)
      "OK"
    }
    :send(week, section) => {
      state.receive(week, caller.own_branch(), section)
      "OK"
    }
    :cutoff(week) => {
      caller.check_is_payroll()
      state.cut_off(week)
      replies.cutoff(state.verdicts(week))
    }
  }
}

pub fn answer(state: State, caller: Caller, query: Query) -> Text {
  match query {
    :status(week, branch) => {
      caller.check_may_read(branch)
      replies.status(state.report(week, branch), state.is_closed(week))
    }
    :lines(week, branch) => {
      caller.check_may_read(branch)
      replies.lines(state.released(week, branch))
    }
  }
}
