// replica --listen HOST:PORT [--data DIR] [--peer HOST:PORT]... [--table NAME] [--every SECONDS]
//
// One copy of a table, which a peer can compare with its own and repair (see README.md).
import cli
import net
import semaphore
import settings
import system
import tasks
import server/listener
import server/saved_state
import ./identity { Identity, ThisReplica }
import ./memory/holds { Holds, Ledger }
import ./memory/rewrites { Backlog, Rewrites }
import ./peers { Peer, ReplicaSet }
import ./protocol { TableName }
import ./rounds { RoundTurn }
import ./schedule
import ./state { database, State }
import ./status { CallHistory, Status }
import ./talk

part proofs/callers

data Options {
  listen: net.Address,       // where clients and peers connect
  data: cli.File?,           // the folder that holds the table (data by default)
  peer: List<cli.Setting>,   // a replica that this one may call (up to 8)
  table_name: cli.AnyText?,  // the table's name, which a peer has to share
  pause: cli.AnyText?,       // run rounds unasked, this many seconds apart (1 to 86400)
}

Options is cli.Cli {
  peer as "--peer HOST:PORT", table_name as "--table NAME", pause as "--every SECONDS"
}

fn main() {
  system.private_file_modes()  // so that this machine's other users can't read what it saves
  options = cli.read<Options>("replica")
  set = ReplicaSet {
    peers: parse_peers(options.peer),
    table_name: options.table_name.map(word => parse_table_name(word.text())),
  }

  pause = options.pause.map(word => parse_pause(word.text()))
  if pause is not none and set.peers.is_empty() {
    fail cli.invalid("replica", "--every needs a --peer")
  }

  with saved_state.Store = load_table(options.data?.path() else "data"),
      ThisReplica = Identity(),
      Status = CallHistory(),
      Holds = Ledger(),
      Rewrites = Backlog(),
      RoundTurn = semaphore.Semaphore(1) {
    database.upkeep().run(() => listen(options.listen, set, pause))
  }
}

// Loading a log can take more memory than the table had, unless the log has just been rewritten.
fn load_table(folder: Path) -> saved_state.OpenStore<State> {
  load_unless_overfull(folder) else database.open_in(folder)
}

// If the table overfills the memory, this rewrites its log, and frees it to be loaded again.
fn load_unless_overfull(folder: Path) -> saved_state.OpenStore<State>? {
  var loaded = database.open_in(folder)
  with saved_state.Store = edit loaded {
    if rewrites.close_if_overfull() { return none }
  }

  loaded
}

fn parse_peers(given: [cli.Setting]) -> List<Peer> {
  if given.size > peers.max_peers {
    fail cli.invalid("replica", "--peer may be given up to 8 times")
  }

  var parsed = List<Peer>()
  for word in given {
    address = settings.parse_peer(word.setting())
      else fail cli.invalid("replica", "--peer has to be HOST:PORT, with both parts")
    if parsed.any(peer => peer.name == word.text()) {
      fail cli.invalid("replica", "the same --peer is given twice")
    }

    parsed.push(Peer { name: word.text(), address })
  }

  parsed
}

fn parse_table_name(word: Str) -> TableName {
  TableName.of(word)
    else fail cli.invalid("replica", "--table takes 1 to 64 ASCII letters, digits, -, _ or .")
}

fn parse_pause(word: Str) -> Duration {
  schedule.parse_pause(word)
    else fail cli.invalid("replica", "--every takes a whole number of seconds, from 1 to 86400")
}

fn listen(address: net.Address, set: ReplicaSet, pause: Duration?) {
  has_listened = listener.serve(
    address.host,
    address.port,
    talk.options,
    port => Console.line("listening on {address.line_with_port(port)}"),
    connection => talk.handle_connection(edit connection, set),
    talk.send_goodbye,
    background: () => {
      _ = tasks.all(rewrites.run, () => {
        if pause is some(time) { schedule.run(time, set) }
      })
    },
  )
  if not has_listened { tasks.quit(1) }
}
