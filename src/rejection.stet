// Why a request was rejected. A rejected request changes nothing.
pub type Rejection = unknown_command | bad_arguments | run_exists

// The reply that the client gets.
pub fn Rejection.reply(self) -> Text { "ERR {@name}" }
