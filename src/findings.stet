// What the server asks a branch to send, and why. Each finding is a reason to hold the branch back.
import ./timesheet { BatchNumber, BranchName, Line, Shift, Week }
import ./totals { Totals }

pub data Place { branch: BranchName, batch: BatchNumber, page: Int }

// One of a branch's own lines, with the run and the page that it's on.
pub data PlacedLine { line: Line, week: Week, batch: BatchNumber, page: Int }

// Each Totals is a difference: what was added up, less what was declared for it.
pub type PageProblem =
  | missing
  | off(Totals)                  // Its lines don't add up to its own totals.
  | differs(Totals)              // They do, but its batch's cover lists other totals for it.
  | duplicate(Shift, Place)      // This shift of its is at that place too.
  | paid(Shift, Week, Place)     // Another run has released this shift, from that place.
  | overlaps(Shift, PlacedLine)  // This shift of its shares some time with that line.
  | unpaid(Shift)                // Its reversal of this shift matches no payment that stands.
  | too_old(Shift)               // This shift of its is dated too long before the run.

pub type Finding =
  | page(batch: BatchNumber, number: Int, problem: PageProblem)
  | cover_off(batch: BatchNumber, gap: Totals)  // The listed pages don't add up to the batch.
  | header_missing
  | header_off(batches: Int, gap: Totals)  // The batches don't add up to the branch.

pub spec fn asks_for_page(findings: [Finding], batch: Int, page: Int) -> Bool {
  any finding in findings {
    finding is :page(named, number, _) and named == batch and number == page
  }
}
