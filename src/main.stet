// transporter --listen HOST:PORT --staff FILE
//
// Plans where cars ride on a transporter, and prompts its driver. README.md lists the commands.
import cli
import net
import system
import tasks
import server/listener
import server/saved_state
import ./lobby { Lobby }
import ./staff { Staff }
import ./state { database }
import ./talk

data Options is cli.Cli {
  listen: net.Address,  // where clients connect
  // who may sign in: a name, a role (1 driver, 2 dispatcher) and a token on each line
  staff: cli.File,
}

fn serve(address: net.Address, everyone: Staff) {
  has_listened = listener.serve(
    address.host,
    address.port,
    talk.options,
    port => Console.line("listening on {address.line_with_port(port)}"),
    connection => talk.handle_connection(edit connection, everyone),
    talk.send_goodbye,
  )
  if not has_listened { tasks.quit(1) }
}

// The exit code is 2 for a bad setting, 3 if the data is in use, 4 if it's damaged, and 1 for any
// other failure.
fn main() {
  system.private_file_modes()  // so that this machine's other users can't read what it saves
  options = cli.read<Options>("transporter")
  everyone = staff.read(options.staff.path())
  with saved_state.Store = database.open(), Lobby = lobby.new() {
    database.upkeep().run(() => serve(options.listen, everyone))
  }
}
