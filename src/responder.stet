// The answering side of a session, which serves a peer's steps from its BEGIN to its END.
import server/listener { Connection }
import server/saved_state
import ./corrections { Corrections }
import ./identity { ThisReplica }
import ./memory/holds { HoldId }
import ./memory/room
import ./pieces
import ./protocol { RecordCount }
import ./ranges { Range }
import ./requests
import ./sessions { Session }
import ./state
import ./summaries { PartSummaries, Summary }

// Replies to BEGIN and to the steps after it, and returns the reply to END.
pub fn serve_session(edit connection: Connection, theirs: Summary, hold: HoldId) -> Text {
  // It takes one view of the table, and only reads or changes the live one to save a swap.
  claim state.take_view.calls.size <= 1
  claim never uses saved_state.Database.state except [state.take_view, Corrections.save]
  claim never uses state.save except [pieces.receive]

  // It compares with the summary that the peer sent, and only reports if it saved all of its swaps.
  claim before Session.new(_, compared) { compared == theirs }
  claim Corrections.new.calls.size <= 1
  claim before Session.report_text(_) { Corrections.confirm returned _ }

  view = state.take_view()
  connection.send("OK {view.summary(ranges.root).text()}\n")

  var session = Session(view, theirs), saver = Corrections(hold)
  serve_steps(edit connection, edit session, edit saver)
  saver.confirm()
  "OK {session.report_text()}"
}

// Returns once the peer has sent END.
fn serve_steps(edit connection: Connection, edit session: Session, edit saver: Corrections) {
  // It splits and hands over the ranges that the peer named, and goes by the peer's summaries.
  claim before Session.split(_, named, compared) {
    last requests.next returned request and request == :step(:split(named, compared))
  }

  claim before Session.hand_over(_, named) {
    last requests.next returned request and request is :step(:swap(sent, _)) and named == sent
  }

  loop {
    room.note_open_ranges(saver.hold, session.open_count())
    match requests.next(edit connection) {
      :step(:split(range, parts)) => connection.send("{split(edit session, range, parts)}\n")
      :step(:swap(chosen, count)) => swap(edit connection, edit session, edit saver, chosen, count)
      :step(:end) => return
      :get(key) if ThisReplica.is_own_key(key) => connection.send("ERR own_peer\n")
      else => connection.send("ERR in_session\n")
    }
  }
}

fn split(edit session: Session, range: Range, theirs: PartSummaries) -> Text {
  session.split(range, theirs) catch refusal { return "ERR {refusal.name}" }
  "OK {protocol.parts_text(session.part_summaries(range))}"
}

// It goes second in a swap, so it needn't send what the peer's records show to be of no use.
fn swap(
  edit connection: Connection,
  edit session: Session,
  edit saver: Corrections,
  chosen: [Range],
  count: RecordCount,
) {
  // It lists the view's records that were just handed over, without those of no use, and no others.
  claim before protocol.send_listing(_, source, places) {
    identical(source, (old session).view)
      and (last Session.hand_over returned offer
        and pieces.is_left_of(offer, source, places)
        and every place in places { offer.has(place) })
  }

  offer = session.hand_over(chosen) catch refusal {
    pieces.skip(edit connection, chosen, count)
    connection.send("ERR {refusal.name}\n")
    return
  }

  needed = pieces.receive(edit connection, edit session, edit saver, chosen, count, offer)
  protocol.send_listing(edit connection, session.view, needed)
}
