// Handles one connection, and sends each request to the module that answers it. A write gets its
// reply only once it's on disk.
import error
import net
import server/listener { Connection }
import server/slots
import ./calls
import ./failures { FailureKind, Unsaved }
import ./identity { ThisReplica }
import ./memory/room
import ./peers { ReplicaSet }
import ./pieces
import ./protocol
import ./ranges { Range }
import ./records
import ./requests
import ./responder { serve_session }
import ./rounds
import ./session_limit
import ./state { database }
import ./status { Status }

const max_batch_bytes = records.max_batch_size * protocol.max_line_size

// A request has no time limit of its own, since a full batch can take minutes on a slow link.
pub const options: listener.Options = listener.Options {
  memory_per_connection: max_batch_bytes,
  shutdown_timeout: 4s,
}

pub fn handle_connection(edit connection: Connection, set: ReplicaSet) {
  serve_requests(edit connection, set) catch e {
    match e {
      listener.EndReason(reason) => fail reason

      // The client may be speaking another protocol, so its later lines mustn't run as commands.
      protocol.Malformed(_) => connection.send("ERR malformed\n")
      room.GaveWay(reason) => {
        Log.line("can't finish a peer's repair: {reason}")
        fail listener.EndReason.aborted
      }
      Unsaved(why) => {
        Log.line("can't finish a peer's repair: {why}")
        connection.send("ERR {why.kind(if_crowded_out: :not_saved).name}\n")
      }
      FailureKind(kind) => connection.send("ERR {kind.name}\n")
      error.Error(failure) => {
        Log.line("can't save a change: {failure}")
        connection.send("ERR {failures.kind_of_save(failure).name}\n")
      }
    }
  }
}

fn serve_requests(edit connection: Connection, set: ReplicaSet) {
  // A session begins with the summary that the peer sent, and only if it named this very table.
  claim before serve_session(_, compared) {
    last requests.next returned request and request == :begin(compared, set.table_name)
  }

  // A repair gives this table's name to the peer.
  claim before protocol.send_begin(_, _, named) { named == set.table_name }

  loop {
    reply = match requests.next(edit connection) {
      :get(key) if ThisReplica.is_own_key(key) => "ERR own_peer"
      :get(key) => look_up(key)
      :write(batch) => "OK {room.save_for_client(batch)}"
      :sum(range) => "OK {database.state().summary(range).text()}"
      :begin(theirs, named) if named == set.table_name => {
        ThisReplica.count_begin()
        session_limit.try_run(hold => serve_session(edit connection, theirs, hold)) else "ERR busy"
      }
      :begin(_, named) => {
        Log.line("refused a session: the caller has another table, {named else "with no name"}")
        "ERR wrong_table"
      }
      :step(step) => {
        if step is :swap(chosen, count) { pieces.skip(edit connection, chosen, count) }
        "ERR no_session"
      }
      :repair(name, wanted) => {
        connection.flush()  // Earlier replies shouldn't wait for the whole repair.
        call_peer(set, name, wanted)
      }
      :sync if set.peers.is_empty() => "ERR no_peer"
      :sync => {
        connection.flush()
        within_call_limit(() => rounds.reply(set, rounds.run(set)))
      }
      :status => status_text(set)
    }

    connection.send("{reply}\n")
  }
}

fn look_up(key: Str) -> Text {
  record = database.state().get(key) else return "OK 0"
  "OK 1\n{record.line()}"
}

fn call_peer(set: ReplicaSet, name: Text?, wanted: Range) -> Text {
  peer = set.choose(name) catch unchosen { return "ERR {unchosen.name}" }
  within_call_limit(() => "OK {calls.call(peer, wanted, set.table_name).text}") catch kind {
    if kind is :not_saved | :unsure { fail kind }  // These close the connection, as after a write.
    "ERR {kind.name}"
  }
}

// A SYNC or a REPAIR keeps its connection for as long as a peer makes it wait. So they only get
// half of the connections, and the rest stay free for reads and writes.
fn within_call_limit<E>(reply: fn() -> Text fails E) -> Text fails E {
  half = options.effective_max_connections().ceil_div(2)
  slots.try_run(slots.Limit { name: "calls", max_per_key: half }, "", reply) else "ERR busy"
}

fn status_text(set: ReplicaSet) -> Text {
  var text = "OK {set.peers.size}"
  for peer in set.peers {
    text.add("\n{peer.name} {Status.standing(peer.name).text(now: Clock.monotonic())}")
  }

  text
}

pub fn send_goodbye(socket: net.Conn, reason: listener.EndReason) {
  match reason {
    :full => _ = Net.write(socket, "ERR busy\n")
    :too_long => _ = Net.write(socket, "ERR malformed\n")
    :draining | :idle | :stopped(_) | :closed | :aborted => {}
  }
}
