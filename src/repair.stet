// The calling side of a session, which repairs this replica and its peer against each other.
import net
import settings
import server/listener { Connection }
import server/saved_state
import ./corrections { Corrections }
import ./descent
import ./differences
import ./failures { Failure, Unsaved }
import ./identity { ThisReplica }
import ./memory/holds { HoldId }
import ./pieces
import ./protocol { TableName }
import ./ranges { Range }
import ./sessions { Session }
import ./state
import ./summaries { Summary }

const reply_timeout = 30s

pub data Finished {
  text: Text,  // the whole report, as REPAIR gives it
  corrected: Int,
  peer_corrected: Int,
  has_delivered_all: Bool,  // The peer is known to have each record of the view, or a newer one.
}

// Runs a whole session with the peer to repair that range, and returns the report. If it fails
// partway, the corrections so far stay saved, and the next repair has less to do.
pub fn run(peer: settings.Peer, wanted: Range, table_name: TableName?, hold: HoldId) -> Finished {
  claim if succeeds {
    last converse(_, _, wanted, _) returned finished and result == finished
  }

  // It takes one view of the table, and only reads or changes the live one to save a swap.
  claim state.take_view.calls.size <= 1
  claim never uses saved_state.Database.state except [state.take_view, Corrections.save]
  claim never uses state.save except [pieces.receive]

  socket = net.connect(peer.host, peer.port) catch e { fail Failure { why: "{e}" } }
  var connection = listener.wrap_outgoing(socket.id(), reply_timeout)
  var saver = Corrections(hold)
  converse(edit connection, edit saver, wanted, table_name) catch e {
    // This came first, whatever went wrong afterward.
    if saver.unsaved is some(why) { fail failure_to_save(why) }

    match e {
      listener.EndReason(reason) => fail Failure { why: "{reason}" }
      protocol.Refused(refused) => fail Failure { why: "it answered ERR {refused.word}" }
      protocol.Malformed(_) | sessions.Refusal(_) => fail Failure { why: "it broke the protocol" }
      Failure(failure) => fail failure
      Unsaved(why) => fail failure_to_save(why)
    }
  }
}

fn failure_to_save(why: Unsaved) -> Failure {
  Failure { kind: why.kind(if_crowded_out: :peer_failed), why: "{why}" }
}

fn converse(
  edit connection: Connection,
  edit saver: Corrections,
  wanted: Range,
  table_name: TableName?,
) -> Finished {
  // It compares with the summary that the peer sent, and keeps inside its range.
  claim before Session.new(_, compared) {
    last begin(_, _, table_name) returned sent and compared == sent
  }

  claim before protocol.send_swap(_, named, _, _) { named.all(range => range.is_inside(wanted)) }
  claim before state.save(batch, _) { batch.all(record => wanted.has(record.position)) }

  // Whatever the peer answers, a repair that reports has saved all, and left nothing open there.
  claim before Session.report_text(finished) { descent.leaves_open_only(finished, [], wanted) }
  claim if succeeds {
    saver.unsaved is none and last finish returned done and result == done
  }

  claim if succeeds and wanted == ranges.root { result.has_delivered_all }

  view = state.take_view()
  ours = view.summary(ranges.root)
  theirs = begin(edit connection, ours, table_name)

  var session = Session(view, theirs)
  at_root = differences.among([ranges.root], [ours], [theirs])
  found = descent.approach(edit connection, edit session, at_root, wanted)
  descent.descend(edit connection, edit session, edit saver, found)
  saver.confirm()
  finish(edit connection, session)
}

// Starts a session, and returns the peer's summary of its table.
fn begin(edit connection: Connection, ours: Summary, table_name: TableName?) -> Summary {
  // The peer has been told the table's name and has accepted, and it isn't this replica.
  claim if succeeds {
    protocol.send_begin(_, _, table_name) returned _
      and rule_out_self returned _
      and (last protocol.read_begin_reply returned sent and result == sent)
  }

  earlier_begins = ThisReplica.begin_count()
  protocol.send_begin(edit connection, ours, table_name)
  theirs = protocol.read_begin_reply(edit connection) catch protocol.Refused(refused) {
    if refused.word == "wrong_table" {
      fail Failure { kind: :wrong_table, why: "it has another table" }
    }

    // This very repair may have taken the last of its sessions.
    if refused.word == "busy" { rule_out_self(edit connection, earlier_begins) }
    fail refused
  }

  rule_out_self(edit connection, earlier_begins)
  theirs
}

// If this replica hasn't been sent a BEGIN since it sent its own, then another one answered, and
// there's no need to ask.
fn rule_out_self(edit connection: Connection, earlier_begins: Int) {
  claim if succeeds {
    (last ThisReplica.begin_count returned count and count == earlier_begins)
      or (last ThisReplica.own_key returned key and protocol.ask_if_own_key(_, key) returned false)
  }

  if ThisReplica.begin_count() == earlier_begins { return }
  if protocol.ask_if_own_key(edit connection, ThisReplica.own_key()) {
    fail Failure { kind: :own_peer, why: "it is this replica" }
  }
}

// Ends the session, and puts both sides' reports together.
fn finish(edit connection: Connection, session: Session) -> Finished {
  // It only says that it delivered everything if the ended session does, as one with nothing open
  // will.
  claim before Session.has_unresolved_records(_) { protocol.read_end_reply returned _ }
  claim if succeeds {
    last Session.has_unresolved_records returned has_some
      and result.has_delivered_all == not has_some
  }

  claim if succeeds and not result.has_delivered_all {
    any range: Range { session.is_open(range) }
  }

  connection.send("END\n")
  peer_corrected = protocol.read_end_reply(edit connection)
  text = "{session.report_text()} peer_corrected={peer_corrected}"
  has_delivered_all = not session.has_unresolved_records()
  Finished { text, corrected: session.report.corrected, peer_corrected, has_delivered_all }
}
