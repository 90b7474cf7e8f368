// Why a request was rejected. A rejected request changes nothing.
import ./timesheet { BatchNumber }

pub type Rejection =
  | unknown_command  // There's no such command.
  | bad_arguments    // An argument is missing, malformed or out of range.
  | bad_line(Int)    // The same is true of this line of the body, counting from 1.
  | forbidden        // The caller may not do that.
  | run_exists       // That week's run was opened before.
  | no_such_run      // That week's run hasn't been opened.
  | run_closed       // That week's run is past its cutoff.
  | not_released     // The run is still open, or the branch was held back.
  | no_such_branch   // That branch has no part in the run.
  | no_such_batch    // The branch has no cover with that number.
  | no_such_page     // The batch's cover doesn't list that many pages.
  | over_quota       // The branch or the run would hold too much.
  | stale            // Another connection overtook the page or the cover while it was arriving.
  // That batch counts in place of the page's own, and lacks one of its lines.
  | resent(BatchNumber)

// The reply that the client gets.
pub fn Rejection.reply(self) -> Text {
  match self {
    :bad_line(number) => "ERR bad_line {number}"
    :resent(batch) => "ERR resent {batch}"
    else => "ERR {self}"
  }
}
