// lanes --listen HOST:PORT [--data DIR]
//
// A simulated bank of sorting lanes between a paint shop and an assembly line. README.md describes
// its protocol.
import cli
import net
import system
import tasks
import server/listener
import server/saved_state
import ./state { database }
import ./talk

// Only a line that a client sent changes the saved data. `attend` is the store's own upkeep.
claim never uses saved_state.Store except [
  talk.run_and_save,
  saved_state.Database.state,
  saved_state.Database.attend,
]

claim never uses talk.run_and_save except [talk.respond]

claim before talk.respond(line) inside talk.handle_connection {
  last listener.Connection.read_line returned read and read == line
}

data Options is cli.Cli {
  listen: net.Address,  // where clients connect
  data: cli.File?,      // the folder that holds the bank and its records (data by default)
}

fn main() {
  system.private_file_modes()  // so that this machine's other users can't read what it saves
  options = cli.read<Options>("lanes")
  folder: Path = options.data?.path() else "data"
  with saved_state.Store = database.open_in(folder) {
    database.upkeep().run(() => serve(options.listen))
  }
}

fn serve(address: net.Address) {
  has_listened = listener.serve(
    address.host,
    address.port,
    talk.options,
    port => Console.line("listening on {address.line_with_port(port)}"),
    connection => talk.handle_connection(edit connection),
    talk.send_goodbye,
  )
  if not has_listened { tasks.quit(1) }
}
