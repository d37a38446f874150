// How the calling side goes down the tree: it splits the ranges that differ, and swaps the records
// of those that are narrow enough.
import server/listener { Connection }
import ./corrections { Corrections }
import ./differences { Difference }
import ./pieces
import ./protocol
import ./ranges { Range }
import ./records { Record }
import ./sessions { Session }
import ./state

// This many splits are sent before any reply is read, to save round trips. They take under 40 KB,
// so the sockets can hold them, and neither side is stuck writing to the other.
const splits_per_round = 64

// Splits each range above the wanted one, and leaves their other parts alone. Returns the wanted
// range's difference, or nothing if it or a range above it matched.
pub fn approach(
  edit connection: Connection,
  edit session: Session,
  at_root: [Difference],
  wanted: Range,
) -> List<Difference> {
  proved require every difference in at_root { difference.range == ranges.root }
  proved require every range: Range {
    if session.is_open(range) { differences.lists(at_root, range) }
  }

  claim if succeeds {
    (every difference in result { difference.range == wanted })
      and leaves_open_only(session, result, wanted)
  }

  var found = copy at_root
  for depth in 0..wanted.depth {
    invariant every difference in found {
      difference.range.depth == depth and difference.range.has(wanted.start)
    }

    invariant leaves_open_only(session, found, wanted)

    above = found.first() else break
    parts = split_all(edit connection, edit session, [above.range])
    prove every part in parts {
      part.range.has(wanted.start) or part.range.is_apart_from(wanted)
    } by {
      ranges.ranges_nest_or_are_apart(part.range, wanted)
    }

    found = parts.filter(it => it.range.has(wanted.start))
  }

  found
}

// Of the ranges that reach into the wanted one, only those that were found may be open.
pub spec fn leaves_open_only(session: Session, found: [Difference], wanted: Range) -> Bool {
  every range: Range {
    if session.is_open(range) {
      range.is_apart_from(wanted) or differences.lists(found, range)
    }
  }
}

// Swaps the differences that are narrow enough, and splits the others, depth first.
pub fn descend(
  edit connection: Connection,
  edit session: Session,
  edit saver: Corrections,
  found: [Difference],
) {
  // It closes each of them, and whatever it opens on the way. It keeps inside them.
  claim if succeeds { has_closed(session, old session, found) }
  claim before protocol.send_swap(_, named, _, _) { are_within(named, found) }
  claim before state.save(batch, _) { are_from(batch, found) }

  swap_all(edit connection, edit session, edit saver, found.filter(it => it.is_ready_to_swap()))

  wide = found.filter(it => not it.is_ready_to_swap()).map(it => it.range)
  prove every difference in found { difference.is_ready_to_swap() or wide.has(difference.range) }
  prove every range in wide { differences.lists(found, range) }
  proof rounds_leave_nothing_out(wide)

  for round in wide.chunks(splits_per_round) {
    invariant every range: Range {
      if session.is_open(range) {
        (old session).is_open(range)
          and (not differences.lists(found, range)
            or any later in _rest.remaining() { later.has(range) })
      }
    }

    prove every range in round { differences.lists(found, range) }
    narrower = split_all(edit connection, edit session, round)
    prove every difference in narrower { differences.surround(found, difference.range) }

    // allow(may-not-terminate): Each call is one level deeper, and the tree has 15 below its root.
    descend(edit connection, edit session, edit saver, narrower)
  }
}

// None of those that were found is still open, and no other range has opened.
spec fn has_closed(session: Session, before: Session, found: [Difference]) -> Bool {
  every range: Range {
    if session.is_open(range) {
      before.is_open(range) and not differences.lists(found, range)
    }
  }
}

spec fn are_within(named: [Range], found: [Difference]) -> Bool {
  every range in named { differences.surround(found, range) }
}

spec fn are_from(batch: [Record], found: [Difference]) -> Bool {
  every record in batch {
    any difference in found { difference.range.has(record.position) }
  }
}

proof fn rounds_leave_nothing_out(wide: List<Range>) {
  claim every range in wide {
    any round in wide.chunks(splits_per_round).remaining() { round.has(range) }
  }
}

// Returns the parts of these ranges that differ.
fn split_all(
  edit connection: Connection,
  edit session: Session,
  wide: [Range],
) -> List<Difference> {
  claim if succeeds {
    every range: Range {
      if session.is_open(range) {
        ((old session).is_open(range) and not wide.has(range)) or differences.lists(result, range)
      }
    }
  }

  claim if succeeds {
    every difference in result {
      any range in wide { difference.range.is_part_of(range) }
    }
  }

  // It compares with the summaries that the peer sent.
  claim before Session.split(_, _, compared) {
    last protocol.read_split_reply returned sent and compared == sent
  }

  ours = wide.map(range => session.part_summaries(range))
  var requests = ""
  for i, range in wide {
    requests.add("SPLIT {range.text()} {protocol.parts_text(ours[i])}\n")
  }

  connection.send(requests)

  var found = List<Difference>()
  for i, range in wide {
    invariant identical(session.view, (old session).view)
    invariant every open: Range {
      if session.is_open(open) {
        ((old session).is_open(open) and not wide[..i].has(open)) or differences.lists(found, open)
      }
    }

    theirs = protocol.read_split_reply(edit connection)
    session.split(range, theirs)
    found.append(differences.among(range.parts(), ours[i], theirs))
  }

  found
}

fn swap_all(
  edit connection: Connection,
  edit session: Session,
  edit saver: Corrections,
  narrow: [Difference],
) {
  claim if succeeds { has_closed(session, old session, narrow) }

  groups = differences.batches(narrow)
  for done, chosen in groups {
    invariant every range: Range {
      if session.is_open(range) {
        (old session).is_open(range) and every group in groups[..done] { not group.has(range) }
      }
    }

    swap(edit connection, edit session, edit saver, chosen)
  }
}

fn swap(
  edit connection: Connection,
  edit session: Session,
  edit saver: Corrections,
  chosen: [Range],
) {
  claim if succeeds {
    every range: Range {
      session.is_open(range) == ((old session).is_open(range) and not chosen.has(range))
    }
  }

  // It lists just what the session has handed over. It goes first, so it has nothing to hold back.
  claim before protocol.send_swap(_, named, source, places) {
    identical(source, (old session).view)
      and (last Session.hand_over(_, handed) returned outgoing
        and handed == named
        and outgoing == places)
  }

  claim before Session.hold_back(_, offer, _) { offer.is_empty() }

  // Each record that it saves or sends is from the ranges that it names.
  claim before state.save(batch, _) {
    every record in batch {
      any range in chosen { range.has(record.position) }
    }
  }

  claim before protocol.send_swap(_, named, source, places) {
    if source.has_records_in_place() {
      every place in places {
        source.row_at(place) is some(record) and any range in named { range.has(record.position) }
      }
    }
  }

  outgoing = session.hand_over(chosen)
  protocol.send_swap(edit connection, chosen, session.view, outgoing)

  count = protocol.read_swap_reply(edit connection)
  _ = pieces.receive(edit connection, edit session, edit saver, chosen, count, offer: [])
}
