// Receives the records of a swap, on either side of a session. They're read and saved in *pieces*,
// since there may not be room for all of them at once.
import server/listener { Connection }
import ./corrections { Corrections }
import ./memory/holds { HoldId }
import ./memory/room
import ./protocol { RecordCount }
import ./ranges { Range }
import ./records { Record }
import ./sessions { Session }
import ./state { Place, State }

// Merges that many records from these ranges into the live table, which may have newer ones by now.
// `offer` has the places that this side has yet to send. Returns those that the other side needs.
pub fn receive(
  edit connection: Connection,
  edit session: Session,
  edit saver: Corrections,
  chosen: [Range],
  count: RecordCount,
  offer: [Place],
) -> List<Place> {
  // It saves the records that the other side sent, which are from these ranges.
  claim before Corrections.save(_, batch) { last read_piece returned sent and batch == sent }
  claim before state.save(batch, _) {
    last read_piece returned sent and every record in batch { sent.has(record) }
  }

  claim before state.save(batch, _) {
    every record in batch {
      any range in chosen { range.has(record.position) }
    }
  }

  // It counts what it was given to save.
  claim before Session.count_received(_, received, corrected) {
    (last read_piece returned sent and received == sent.size)
      and (last Corrections.save(_, batch) returned kept
        and corrected == kept
        and received == batch.size)
  }

  // It only leaves out records that the other side has shown it has, or has newer.
  claim before Session.hold_back(_, _, known) { last read_piece returned sent and known == sent }
  claim if succeeds { is_left_of(offer, session.view, result) }
  claim if succeeds {
    every place in result { offer.has(place) }
  }

  claim identical(session.view, (old session).view)
  claim every range: Range { session.is_open(range) == (old session).is_open(range) }

  var needed = copy offer, left: Int = count
  while left > 0 {
    // A piece only takes away the places that it shows aren't needed.
    invariant is_left_of(offer, session.view, needed)

    piece = read_piece(edit connection, chosen, left, saver.hold)
    left -= piece.size
    needed = session.hold_back(needed, piece)
    session.count_received(piece.size, corrected: saver.save(piece))
  }

  needed
}

// Each place of the offer is still there, unless a piece has shown that its record isn't needed.
pub spec fn is_left_of(offer: [Place], view: State, places: [Place]) -> Bool {
  if view.has_records_in_place() {
    every place in offer {
      places.has(place)
        or any read_piece(_, _, _, _) returned piece { sessions.is_known_at(view, place, piece) }
    }
  }
}

// Reads the next of a swap's records, of which `left` are to come. It reads as many as there's room
// to save at once, and at least one.
fn read_piece(
  edit connection: Connection,
  chosen: [Range],
  left: Int,
  hold: HoldId,
) -> List<Record> {
  claim if succeeds { records.have_right_hashes(result) }
  claim if succeeds {
    every record in result {
      any range in chosen { range.has(record.position) }
    }
  }

  claim if succeeds and left > 0 { 1 <= result.size <= left }

  var piece = List<Record>(), bytes = 0
  while piece.size < left and (piece.is_empty() or room.allows_longer_piece(piece.size, bytes)) {
    record = protocol.read_record(edit connection)
    bytes += record.size()
    piece.push(record)
    room.note_buffer(hold, bytes)
  }

  if not piece.all(record => is_in(record, chosen)) { fail protocol.Malformed {} }
  piece
}

// Reads past the records of a swap that's refused.
pub fn skip(edit connection: Connection, chosen: [Range], count: RecordCount) {
  for _ in 0..count {
    if not is_in(protocol.read_record(edit connection), chosen) { fail protocol.Malformed {} }
  }
}

fn is_in(record: Record, chosen: [Range]) -> Bool {
  chosen.any(range => range.has(record.position))
}
