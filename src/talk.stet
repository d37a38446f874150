// Handles one connection. A write gets its reply only once it's on disk.
import error
import net
import server/listener { Connection }
import server/saved_state
import server/slots
import ./calls
import ./corrections { Corrections }
import ./failures { FailureKind, Unsaved }
import ./memory/holds { HoldId }
import ./identity { ThisReplica }
import ./peers { ReplicaSet }
import ./pieces
import ./protocol { RecordCount }
import ./ranges { Range }
import ./records { Record }
import ./memory/room
import ./requests
import ./rounds
import ./session_limit
import ./sessions { Session }
import ./state { database }
import ./status { Status }
import ./summaries { PartSummaries, Summary }

const max_batch_bytes = records.max_batch_size * protocol.max_line_size

// A request has no time limit of its own, since a full batch can take minutes on a slow link.
pub const options: listener.Options = listener.Options {
  memory_per_connection: max_batch_bytes,
  shutdown_timeout: 4s,
}

pub fn handle_connection(edit connection: Connection, set: ReplicaSet) {
  serve_requests(edit connection, set) catch e {
    match e {
      listener.EndReason(reason) => fail reason

      // The client may be speaking another protocol, so its later lines mustn't run as commands.
      protocol.Malformed(_) => connection.send("ERR malformed\n")
      room.GaveWay(reason) => {
        Log.line("can't finish a peer's repair: {reason}")
        fail listener.EndReason.aborted
      }
      Unsaved(why) => {
        Log.line("can't finish a peer's repair: {why}")
        connection.send("ERR {why.kind(if_crowded_out: :not_saved).name}\n")
      }
      FailureKind(kind) => connection.send("ERR {kind.name}\n")
      error.Error(failure) => {
        Log.line("can't save a change: {failure}")
        connection.send("ERR {failures.kind_of_save(failure).name}\n")
      }
    }
  }
}

fn serve_requests(edit connection: Connection, set: ReplicaSet) {
  // A session begins with the summary that the peer sent, and only if it named this very table.
  claim before serve_session(_, compared) {
    last requests.next returned request and request == :begin(compared, set.table_name)
  }

  // A repair gives this table's name to the peer.
  claim before protocol.send_begin(_, _, named) { named == set.table_name }

  loop {
    reply = match requests.next(edit connection) {
      :get(key) if ThisReplica.is_own_key(key) => "ERR own_peer"
      :get(key) => look_up(key)
      :write(batch) => "OK {room.save_for_client(batch)}"
      :sum(range) => "OK {database.state().summary(range).text()}"
      :begin(theirs, named) if named == set.table_name => {
        ThisReplica.count_begin()
        session_limit.try_run(hold => serve_session(edit connection, theirs, hold)) else "ERR busy"
      }
      :begin(_, named) => {
        Log.line("refused a session: the caller has another table, {named else "with no name"}")
        "ERR wrong_table"
      }
      :step(step) => {
        if step is :swap(chosen, count) { pieces.skip(edit connection, chosen, count) }
        "ERR no_session"
      }
      :repair(name, wanted) => {
        connection.flush()  // Earlier replies shouldn't wait for the whole repair.
        call_peer(set, name, wanted)
      }
      :sync if set.peers.is_empty() => "ERR no_peer"
      :sync => {
        connection.flush()
        within_call_limit(() => rounds.reply(set, rounds.run(set)))
      }
      :status => status_text(set)
    }

    connection.send("{reply}\n")
  }
}

fn look_up(key: Str) -> Text {
  record = database.state().get(key) else return "OK 0"
  "OK 1\n{record.line()}"
}

fn call_peer(set: ReplicaSet, name: Text?, wanted: Range) -> Text {
  peer = set.choose(name) catch unchosen { return "ERR {unchosen.name}" }
  within_call_limit(() => "OK {calls.call(peer, wanted, set.table_name).text}") catch kind {
    if kind is :not_saved | :unsure { fail kind }  // These close the connection, as after a write.
    "ERR {kind.name}"
  }
}

// A SYNC or a REPAIR keeps its connection for as long as a peer makes it wait. So they only get
// half of the connections, and the rest stay free for reads and writes.
fn within_call_limit<E>(reply: fn() -> Text fails E) -> Text fails E {
  half = options.effective_max_connections().ceil_div(2)
  slots.try_run(slots.Limit { name: "calls", max_per_key: half }, "", reply) else "ERR busy"
}

fn status_text(set: ReplicaSet) -> Text {
  var text = "OK {set.peers.size}"
  for peer in set.peers {
    text.add("\n{peer.name} {Status.standing(peer.name).text(now: Clock.monotonic())}")
  }

  text
}

// Replies to BEGIN and to the steps after it, and returns the reply to END.
fn serve_session(edit connection: Connection, theirs: Summary, hold: HoldId) -> Text {
  // It never takes a second view of the table, and only reads the live one to save to it.
  claim state.take_view.calls.size <= 1
  claim never uses saved_state.Database.state except [state.take_view, Corrections.save]

  // It compares with the summaries that the peer sent, and saves the records that the peer sent.
  claim before Session.new(_, compared) { compared == theirs }
  claim before Session.split(_, named, compared) {
    last requests.next returned request and request == :step(:split(named, compared))
  }

  claim never uses state.save except [pieces.receive]

  // It hands over the ranges that the peer named, and goes by what the peer sent from them.
  claim before Session.hand_over(_, named) {
    last requests.next returned request and request is :step(:swap(sent, _)) and named == sent
  }

  // It only lists records that the session has just handed over.
  claim before protocol.send_listing(_, _, places) {
    last Session.hand_over returned offer and every place in places { offer.has(place) }
  }

  // It only reports if it saved all of its swaps.
  claim Corrections.new.calls.size <= 1
  claim before Session.report_text(_) { Corrections.confirm returned _ }

  view = state.take_view()
  connection.send("OK {view.summary(ranges.root).text()}\n")

  var session = Session(view, theirs), saver = Corrections(hold)
  loop {
    room.note_open_ranges(hold, session.open_count())
    match requests.next(edit connection) {
      :step(:split(range, parts)) => connection.send("{split(edit session, range, parts)}\n")
      :step(:swap(chosen, count)) =>
        swap_records(edit connection, edit session, edit saver, chosen, count)
      :step(:end) => {
        saver.confirm()
        return "OK {session.report_text()}"
      }
      :get(key) if ThisReplica.is_own_key(key) => connection.send("ERR own_peer\n")
      else => connection.send("ERR in_session\n")
    }
  }
}

fn split(edit session: Session, range: Range, theirs: PartSummaries) -> Text {
  session.split(range, theirs) catch refusal { return "ERR {refusal.name}" }
  "OK {protocol.parts_text(session.part_summaries(range))}"
}

// Outgoing records come from the session's view. Incoming ones are merged into the live table,
// which may have newer records by now.
fn swap_records(
  edit connection: Connection,
  edit session: Session,
  edit saver: Corrections,
  chosen: [Range],
  count: RecordCount,
) {
  claim before protocol.send_listing(_, source, _) { identical(source, (old session).view) }

  // It only leaves out records that the peer has shown it has, or has newer.
  claim before protocol.send_listing(_, source, places) {
    last Session.hand_over returned offer and pieces.is_left_of(offer, source, places)
  }

  offer = session.hand_over(chosen) catch refusal {
    pieces.skip(edit connection, chosen, count)
    connection.send("ERR {refusal.name}\n")
    return
  }

  needed = pieces.receive(edit connection, edit session, edit saver, chosen, count, offer)
  protocol.send_listing(edit connection, session.view, needed)
}

pub fn send_goodbye(socket: net.Conn, reason: listener.EndReason) {
  match reason {
    :full => _ = Net.write(socket, "ERR busy\n")
    :too_long => _ = Net.write(socket, "ERR malformed\n")
    :draining | :idle | :stopped(_) | :closed | :aborted => {}
  }
}
