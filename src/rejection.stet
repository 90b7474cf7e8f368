// Why a request was rejected. A rejected request changes nothing.
pub type Rejection =
  | unknown_command  // There's no such command.
  | bad_arguments    // An argument is missing, malformed or out of range.
  | forbidden        // The caller may not do that.
  | run_exists       // That week's run was opened before.

// The reply that the client gets.
pub fn Rejection.reply(self) -> Text { "ERR {@name}" }
