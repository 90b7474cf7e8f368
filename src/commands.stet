// Carries out each request for its caller, and returns the reply. Nothing here waits.
import ./access { Caller }
import ./history { Baseline }
import ./protocol { Command, Query }
import ./rejection { Rejection }
import ./replies
import ./state { State }
import ./timesheet { BranchName }

// This edits a draft of the State, which is discarded if the command is rejected.
pub fn apply(
  edit state: State,
  caller: Caller,
  command: Command,
  baseline: Baseline?,
  branches: [BranchName],
) -> Text {
  proved require caller is :payroll or baseline is not none

  // **Ownership.** A branch can change only its own file. It can't open, close or pay a run.
  claim if caller is :branch(own) {
    if command is :send(week, section) {
      state.differs_only_in_file(old state, week, own)
        and if succeeds { state.has_received(old state, week, own, section) }
    } else {
      fails and identical(state, old state)
    }
  }

  // Payroll can't change a branch's timesheets.
  claim if caller is :payroll {
    match command {
      :open(week) | :cutoff(week) => state.differs_only_in_run(old state, week)
      :send(_, _) => fails and identical(state, old state)
    }
  }

  // **Refusals.** A caller who may give a command isn't refused without a reason.
  claim match command {
    :open(week) => succeeds == (caller is :payroll and not (old state).has_run(week))
    :cutoff(week) => succeeds == (caller is :payroll and (old state).has_run(week))
    :send(week, section) => if caller is :branch(own)
        and (old state).is_open(week)
        and (old state).has_place_for(week, own, section) {
      succeeds
        or fails Rejection.over_quota
        or (fails Rejection.stale
          and baseline is some(since)
          and (old state).is_stale(week, own, section, since))
        or (fails Rejection.resent(later) and state.ignores(week, own, section, later))
    }
  }

  // A run is opened or closed when that's confirmed, and a cutoff's reply has the saved verdicts.
  claim if succeeds and command is :open(week) { state.is_open(week) }
  claim if succeeds and command is :cutoff(week) {
    state.has_closed(week) and result == replies.cutoff(state.verdicts(week))
  }

  claim if succeeds and (old state).is_valid() {
    state.is_valid() and state.keeps_clients_of(old state)
  }

  claim if (old state).is_valid() and (old state).reads_whole_ranges() {
    state.pays_no_time_twice_since(old state)
  }

  claim state.pays_nothing_old_since(old state)
  claim state.takes_back_exactly_since(old state) and state.keeps_releases_of(old state)

  match command {
    :open(week) => {
      caller.check_is_payroll()
      state.open_run(week, branches)
      "OK"
    }
    :send(week, section) => {
      branch = caller.own_branch()
      state.receive(week, branch, section, baseline else panic("a branch's request has a baseline"))
      "OK"
    }
    :cutoff(week) => {
      caller.check_is_payroll()
      state.cut_off(week)
      replies.cutoff(state.verdicts(week))
    }
  }
}

pub fn answer(state: State, caller: Caller, query: Query) -> Text {
  // **Privacy.** A branch that asks about another gets the same refusal, whatever is stored.
  claim if caller is :branch(own)
      and query is :status(_, named) | :lines(_, named)
      and named != own {
    fails Rejection.forbidden
  }

  // **Refusals.** Payroll and the branch itself get an answer whenever there is one.
  claim if query is :status(_, named) | :lines(_, named)
      and (caller is :payroll or caller == :branch(named)) {
    match query {
      :status(week, branch) => succeeds == state.has_branch(week, branch)
      :lines(week, branch) => succeeds == state.has_released(week, branch)
      :worker(_) => true
    }
  }

  claim if query is :worker(_) { succeeds }

  claim if succeeds {
    match query {
      :status(week, branch) =>
        result == replies.status(state.report(week, branch), state.has_closed(week))
      :lines(week, branch) => result == replies.lines(state.released(week, branch))
      :worker(worker) => result == replies.worker(state.pay_of(worker, caller))
    }
  }

  match query {
    :status(week, branch) => {
      caller.check_may_read(branch)
      replies.status(state.report(week, branch), state.has_closed(week))
    }
    :lines(week, branch) => {
      caller.check_may_read(branch)
      replies.lines(state.released(week, branch))
    }
    :worker(worker) => replies.worker(state.pay_of(worker, caller))
  }
}
