// The calling side of a session, which repairs this replica and its peer against each other.
import net
import settings
import server/listener { Connection }
import server/saved_state
import ./corrections { Corrections }
import ./differences { Difference }
import ./failures { Failure, Unsaved }
import ./identity { ThisReplica }
import ./memory/holds { HoldId }
import ./pieces
import ./protocol { TableName }
import ./ranges { Range }
import ./sessions { Session }
import ./state { database }
import ./summaries { Summary }

const reply_timeout = 30s

// This many splits are sent before any reply is read, to save round trips. They take under 40 KB,
// so the sockets can hold them, and neither side is stuck writing to the other.
const splits_per_round = 64

pub data Finished {
  text: Text,  // the whole report, as REPAIR gives it
  corrected: Int,
  peer_corrected: Int,
  has_delivered_all: Bool,  // The peer is known to have each record of the view, or a newer one.
}

// Runs a whole session with the peer to repair that range, and returns the report. If it fails
// partway, the corrections so far stay saved, and the next repair has less to do.
pub fn run(peer: settings.Peer, wanted: Range, table_name: TableName?, hold: HoldId) -> Finished {
  claim if succeeds {
    last converse(_, _, wanted, _) returned finished and result == finished
  }

  socket = net.connect(peer.host, peer.port) catch e { fail Failure { why: "{e}" } }
  var connection = listener.wrap_outgoing(socket.id(), reply_timeout)
  var saver = Corrections(hold)
  converse(edit connection, edit saver, wanted, table_name) catch e {
    // This came first, whatever went wrong afterward.
    if saver.unsaved is some(why) { fail failure_to_save(why) }

    match e {
      listener.EndReason(reason) => fail Failure { why: "{reason}" }
      protocol.Refused(refused) => fail Failure { why: "it answered ERR {refused.word}" }
      protocol.Malformed(_) | sessions.Refusal(_) => fail Failure { why: "it broke the protocol" }
      Failure(failure) => fail failure
      Unsaved(why) => fail failure_to_save(why)
    }
  }
}

fn failure_to_save(why: Unsaved) -> Failure {
  Failure { kind: why.kind(if_crowded_out: :peer_failed), why: "{why}" }
}

fn converse(
  edit connection: Connection,
  edit saver: Corrections,
  wanted: Range,
  table_name: TableName?,
) -> Finished {
  // Whatever the peer answers, a repair that reports has left nothing open in its range.
  claim before Session.report_text(finished) {
    every range: Range {
      if finished.is_open(range) { range.is_apart_from(wanted) }
    }
  }

  // It only says that it delivered everything if the finished session does, as a whole one will.
  claim if succeeds {
    last Session.has_unresolved_records returned has_some
      and result.has_delivered_all == not has_some
  }

  claim before Session.has_unresolved_records(_) { protocol.read_end_reply returned _ }
  claim if succeeds and wanted == ranges.root { result.has_delivered_all }

  // It only swaps inside its range, and saves no record from outside it.
  claim before protocol.send_swap(_, named, _, _) {
    every range in named { range.is_inside(wanted) }
  }

  claim before state.save(batch, _) {
    every record in batch { wanted.has(record.position) }
  }

  // No record moves until the peer has been told the table's name, and has accepted.
  claim before Session.new(_, _) { protocol.send_begin(_, _, table_name) returned _ }

  // It only compares once it has ruled out that it's talking to itself.
  claim before Session.new(_, _) { rule_out_self returned _ }

  // It never takes a second view of the table, and only reads the live one to save to it.
  claim state.take_view.calls.size <= 1
  claim never uses saved_state.Database.state except [state.take_view, Corrections.save]

  // It compares with the summaries that the peer sent, and saves the records that the peer sent.
  claim before Session.new(_, compared) {
    last protocol.read_begin_reply returned sent and compared == sent
  }

  claim before Session.split(_, _, compared) {
    last protocol.read_split_reply returned sent and compared == sent
  }

  claim never uses state.save except [pieces.receive]

  // It goes first in a swap, so it can't know of any record that the peer has no use for.
  claim before Session.hold_back(_, offer, _) { offer.is_empty() }

  // It only lists records that the session has just handed over.
  claim before protocol.send_swap(_, named, _, places) {
    last Session.hand_over(_, chosen) returned outgoing and chosen == named and outgoing == places
  }

  // It only reports if it saved all of its swaps.
  claim if succeeds { saver.unsaved is none }

  view = state.take_view()
  ours = view.summary(ranges.root)
  theirs = begin(edit connection, ours, table_name)

  var session = Session(view, theirs)
  at_root = differences.among([ranges.root], [ours], [theirs])
  found = approach(edit connection, edit session, at_root, wanted)
  descend(edit connection, edit session, edit saver, found)
  saver.confirm()

  connection.send("END\n")
  peer_corrected = protocol.read_end_reply(edit connection)
  text = "{session.report_text()} peer_corrected={peer_corrected}"
  has_delivered_all = not session.has_unresolved_records()
  Finished { text, corrected: session.report.corrected, peer_corrected, has_delivered_all }
}

// Starts a session, and returns the peer's summary of its table.
fn begin(edit connection: Connection, ours: Summary, table_name: TableName?) -> Summary {
  earlier_begins = ThisReplica.begin_count()
  protocol.send_begin(edit connection, ours, table_name)
  theirs = protocol.read_begin_reply(edit connection) catch protocol.Refused(refused) {
    if refused.word == "wrong_table" {
      fail Failure { kind: :wrong_table, why: "it has another table" }
    }

    // This very repair may have taken the last of its sessions.
    if refused.word == "busy" { rule_out_self(edit connection, earlier_begins) }
    fail refused
  }

  rule_out_self(edit connection, earlier_begins)
  theirs
}

// If this replica hasn't been sent a BEGIN since it sent its own, then another one answered, and
// there's no need to ask.
fn rule_out_self(edit connection: Connection, earlier_begins: Int) {
  claim if succeeds {
    (last ThisReplica.begin_count returned count and count == earlier_begins)
      or (last ThisReplica.own_key returned key and protocol.ask_if_own_key(_, key) returned false)
  }

  if ThisReplica.begin_count() == earlier_begins { return }
  if protocol.ask_if_own_key(edit connection, ThisReplica.own_key()) {
    fail Failure { kind: :own_peer, why: "it is this replica" }
  }
}

// Splits each range above the wanted one, and leaves their other parts alone. Returns the wanted
// range's difference, or nothing if it or a range above it matched.
fn approach(
  edit connection: Connection,
  edit session: Session,
  at_root: [Difference],
  wanted: Range,
) -> List<Difference> {
  proved require every difference in at_root { difference.range == ranges.root }
  proved require every range: Range {
    if session.is_open(range) { differences.lists(at_root, range) }
  }

  claim if succeeds {
    (every difference in result { difference.range == wanted })
      and leaves_open_only(session, result, wanted)
  }

  var found = copy at_root
  for depth in 0..wanted.depth {
    invariant every difference in found {
      difference.range.depth == depth and difference.range.has(wanted.start)
    }

    invariant leaves_open_only(session, found, wanted)

    above = found.first() else break
    parts = split_all(edit connection, edit session, [above.range])
    prove every part in parts {
      part.range.has(wanted.start) or part.range.is_apart_from(wanted)
    } by {
      ranges.ranges_nest_or_are_apart(part.range, wanted)
    }

    found = parts.filter(it => it.range.has(wanted.start))
  }

  found
}

// Of the ranges that reach into the wanted one, only those that were found may be open.
spec fn leaves_open_only(session: Session, found: [Difference], wanted: Range) -> Bool {
  every range: Range {
    if session.is_open(range) {
      range.is_apart_from(wanted) or differences.lists(found, range)
    }
  }
}

// Swaps the differences that are narrow enough, and splits the others, depth first.
fn descend(
  edit connection: Connection,
  edit session: Session,
  edit saver: Corrections,
  found: [Difference],
) {
  // It closes each of them, and whatever it opens on the way.
  claim if succeeds {
    every range: Range {
      if session.is_open(range) {
        (old session).is_open(range) and not differences.lists(found, range)
      }
    }
  }

  // It keeps inside them.
  claim before protocol.send_swap(_, named, _, _) {
    every range in named { differences.surround(found, range) }
  }

  claim before state.save(batch, _) {
    every record in batch {
      any difference in found { difference.range.has(record.position) }
    }
  }

  groups = differences.batches(found.filter(it => it.is_ready_to_swap()))
  for done, chosen in groups {
    invariant every range: Range {
      if session.is_open(range) {
        (old session).is_open(range) and every group in groups[..done] { not group.has(range) }
      }
    }

    swap_records(edit connection, edit session, edit saver, chosen)
  }

  wide = found.filter(it => not it.is_ready_to_swap()).map(it => it.range)
  prove every difference in found { difference.is_ready_to_swap() or wide.has(difference.range) }
  proof rounds_leave_nothing_out(wide)

  for round in wide.chunks(splits_per_round) {
    invariant every range: Range {
      if session.is_open(range) {
        (old session).is_open(range)
          and (not differences.lists(found, range)
            or any later in _rest.remaining() { later.has(range) })
      }
    }

    narrower = split_all(edit connection, edit session, round)

    // allow(may-not-terminate): Each call is one level deeper, and the tree has 15 below its root.
    descend(edit connection, edit session, edit saver, narrower)
  }
}

proof fn rounds_leave_nothing_out(wide: List<Range>) {
  claim every range in wide {
    any round in wide.chunks(splits_per_round).remaining() { round.has(range) }
  }
}

// Returns the parts of these ranges that differ.
fn split_all(
  edit connection: Connection,
  edit session: Session,
  wide: [Range],
) -> List<Difference> {
  claim if succeeds {
    every range: Range {
      if session.is_open(range) {
        ((old session).is_open(range) and not wide.has(range)) or differences.lists(result, range)
      }
    }
  }

  claim if succeeds {
    every difference in result {
      any range in wide { difference.range.is_part_of(range) }
    }
  }

  ours = wide.map(range => session.part_summaries(range))
  var requests = ""
  for i, range in wide {
    requests.add("SPLIT {range.text()} {protocol.parts_text(ours[i])}\n")
  }

  connection.send(requests)

  var found = List<Difference>()
  for i, range in wide {
    invariant identical(session.view, (old session).view)
    invariant every open: Range {
      if session.is_open(open) {
        ((old session).is_open(open) and not wide[..i].has(open)) or differences.lists(found, open)
      }
    }

    theirs = protocol.read_split_reply(edit connection)
    session.split(range, theirs)
    found.append(differences.among(range.parts(), ours[i], theirs))
  }

  found
}

fn swap_records(
  edit connection: Connection,
  edit session: Session,
  edit saver: Corrections,
  chosen: [Range],
) {
  claim if succeeds {
    every range: Range {
      session.is_open(range) == ((old session).is_open(range) and not chosen.has(range))
    }
  }

  claim before protocol.send_swap(_, _, source, _) { identical(source, (old session).view) }

  // Each record that it saves or sends is from the ranges that it names.
  claim before state.save(batch, _) {
    every record in batch {
      any range in chosen { range.has(record.position) }
    }
  }

  claim before protocol.send_swap(_, named, source, places) {
    if source.has_records_in_place() {
      every place in places {
        source.row_at(place) is some(record) and any range in named { range.has(record.position) }
      }
    }
  }

  outgoing = session.hand_over(chosen)
  protocol.send_swap(edit connection, chosen, session.view, outgoing)

  count = protocol.read_swap_reply(edit connection)
  _ = pieces.receive(edit connection, edit session, edit saver, chosen, count, offer: [])
}
