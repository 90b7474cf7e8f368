// Keeps track of the pages and covers that the server has begun to read, and hasn't yet answered.
// staleness.stet describes the rule that this is for.
import ./access { Caller }
import ./history { Baseline, Spot }
import ./protocol
import ./state { database }
import ./timesheet { BranchName }

type Sections { by_id: Map<Int, (BranchName, Spot)> = Map(), last_id: Int = 0 }

shared port Unfinished = Sections { add, remove, of_branch }

default Unfinished = Sections {}

// Its section is unfinished until this is dropped.
unique type Entry { id: Int } cleanup Unfinished.remove(id)

fn Sections.add(edit self, branch: BranchName, spot: Spot) -> Entry {
  @last_id += 1
  @by_id[@last_id] = (branch, spot)
  Entry { id: @last_id }
}

fn Sections.remove(edit self, id: Int) { _ = @by_id.swap_remove(id) }

fn Sections.of_branch(self, branch: BranchName) -> List<Spot> {
  @by_id.filter_map((_, (sender, spot)) => if sender == branch { spot } else { none })
}

// A branch's request, from its first line until it's decided.
pub unique type Pending {
  pub readonly baseline: Baseline,

  // Nothing reads this, but holding it keeps the section listed. Without that, the branch's History
  // could forget what overtook it.
  entry: Entry?,
}

// Call this with a request's first line. Payroll sends no sections, so it has nothing to track.
pub fn begin(caller: Caller, line: [u8]) -> Pending? {
  claim (result is none) == (caller is :payroll)

  :branch(branch) = caller else return none
  entry = protocol.spot_begun_by(line).map(spot => Unfinished.add(branch, spot))
  changes = database.state().history_of(branch).changes
  Pending { baseline: Baseline { changes, unfinished: Unfinished.of_branch(branch) }, entry }
}
