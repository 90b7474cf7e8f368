// TOKENS=payroll:TOKEN,BRANCH:TOKEN,… [DATA=DIR] payrun --listen HOST:PORT
//
// Receives the branches' timesheets for a weekly pay run, and releases those that balance.
// README.md describes the protocol.
import cli
import net
import system
import tasks
import server/listener
import server/saved_state
import ./access { Accounts }
import ./state { database }
import ./talk

// Nothing is saved except in answer to a request, so there is no way around the claims on commands.
claim never uses saved_state.Database.change except [talk.respond]

data Options is cli.Cli {
  listen: net.Address,  // where clients connect
}

fn serve(address: net.Address, accounts: Accounts) {
  has_listened = listener.serve(
    address.host,
    address.port,
    talk.options,
    port => Console.line("listening on {address.line_with_port(port)}"),
    connection => talk.handle_connection(edit connection, accounts),
    talk.send_goodbye,
  )
  if not has_listened { tasks.quit(1) }
}

fn main() {
  system.private_file_modes()  // so that this machine's other users can't read anyone's pay
  options = cli.read<Options>("payrun")
  accounts = Accounts.from_env()
  with saved_state.Store = database.open() {
    database.upkeep().run(() => serve(options.listen, accounts))
  }
}
