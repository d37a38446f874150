// replica --listen HOST:PORT [--data DIR] [--peer HOST:PORT]
//
// One copy of a table, which a peer can compare with its own and repair (see README.md).
import cli
import net
import settings
import system
import tasks
import server/listener
import server/saved_state
import ./state { database }
import ./talk

data Options is cli.Cli {
  listen: net.Address,   // where clients and peers connect
  data: cli.File?,       // the folder that holds the table (data by default)
  peer: settings.Peer?,  // the replica that a REPAIR request calls
}

fn main() {
  system.private_file_modes()  // so that this machine's other users can't read what it saves
  options = cli.read<Options>("replica")
  data: Path = options.data?.path() else "data"
  with saved_state.Store = database.open_in(data) {
    database.upkeep().run(() => listen(options.listen, options.peer))
  }
}

fn listen(address: net.Address, peer: settings.Peer?) {
  has_listened = listener.serve(
    address.host,
    address.port,
    talk.options,
    port => Console.line("listening on {address.line_with_port(port)}"),
    connection => talk.handle_connection(edit connection, peer),
    talk.send_goodbye,
  )
  if not has_listened { tasks.quit(1) }
}
