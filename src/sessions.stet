// One side of a repair session. Nothing here waits, or reads the live table.
//
// A range is *open* from when it's found to differ until it's split into its parts or swapped.
import ./ranges { Position, Range }
import ./records { Record }
import ./state { Place, State }
import ./summaries { PartSummaries, Summary }

part proofs/swaps

// This limits a session's memory. A peer that goes depth first needs far fewer.
const max_open_ranges = 65_536

// A refused step leaves the session as it was.
pub type Refusal =
  | not_open  // The range matched, hasn't been compared, or has been dealt with.
  | too_deep  // The range is a single position, so it has no parts.
  | too_many  // The step is over a limit, and a smaller one may work.

pub data Report {
  compared: Int = 0,   // ranges
  matched: Int = 0,    // ranges
  sent: Int = 0,       // records
  received: Int = 0,   // records
  corrected: Int = 0,  // received records that were newer, and were saved
}

// The counts that are given have gone up by that much, and the others are as they were.
spec fn Report.adds_ranges(self, was: Report, compared: Int, matched: Int) -> Bool {
  self == Report { ..was, compared: @compared, matched: @matched }
    and @compared == was.compared + compared
    and @matched == was.matched + matched
}

spec fn Report.adds_records(self, was: Report, sent: Int, received: Int, corrected: Int) -> Bool {
  self == Report { ..was, sent: @sent, received: @received, corrected: @corrected }
    and @sent == was.sent + sent
    and @received == was.received + received
    and @corrected == was.corrected + corrected
}

pub type Session {
  pub readonly view: Frozen<State>,
  open: Set<Range> = Set(),
  pub readonly report: Report = Report {},
}
  claim every a in @open {
    every b in @open { a == b or a.is_apart_from(b) }
  }

  // The view never changes, and a range that's settled stays so.
  claim every pub method { identical(@view, old @view) }
  claim every pub method {
    every range: Range {
      if (old self).is_settled(range) { @is_settled(range) }
    }
  }

// No open range reaches into this one, so nothing more can be sent from it.
spec fn Session.is_settled(self, range: Range) -> Bool {
  every open in @open { open.is_apart_from(range) }
}

pub spec fn Session.is_open(self, range: Range) -> Bool { @open.has(range) }

// The position is in an open range, so the session still has to deal with it.
spec fn Session.is_pending(self, position: Position) -> Bool {
  any open in @open { open.has(position) }
}

// Begins by comparing the whole table with the other side's summary of it.
pub fn Session.new(take view: Frozen<State>, theirs: Summary) -> Session {
  claim if view.summary(ranges.root) == theirs {
    result.is_settled(ranges.root)
  } else {
    result.open.has(ranges.root)
  }

  claim every range: Range {
    if result.is_open(range) { range == ranges.root }
  }

  claim identical(result.view, old view)
  claim result.report
    == Report { compared: 1, matched: if view.summary(ranges.root) == theirs { 1 } else { 0 } }

  var session = Session { view }
  session.compare(ranges.root, theirs)
  session
}

fn Session.compare(edit self, range: Range, theirs: Summary) {
  proved require @is_settled(range)
  claim @open.has(range) == (@view.summary(range) != theirs)
  claim every other: Range { other == range or @open.has(other) == (old @open).has(other) }
  claim identical(@view, old @view)
  claim @report.adds_ranges(
    old @report,
    compared: 1,
    matched: if @view.summary(range) == theirs { 1 } else { 0 },
  )

  @report.compared += 1
  if @view.summary(range) == theirs { @report.matched += 1 } else { @open.add(range) }
}

pub fn Session.part_summaries(self, range: Range) -> PartSummaries {
  require range.can_split()
  claim every i, part in range.parts() { result[i] == @view.summary(part) }

  range.parts().map(part => @view.summary(part))
}

// Replaces an open range by those of its parts that differ.
pub fn Session.split(edit self, range: Range, theirs: PartSummaries) {
  claim if succeeds {
    every i, part in range.parts() {
      if @view.summary(part) == theirs[i] { @is_settled(part) } else { @open.has(part) }
    }
  }

  // A position is only dropped along with a part that matched.
  claim if succeeds {
    every position: Position {
      if (old self).is_pending(position) and not @is_pending(position) {
        any i, part in range.parts() { part.has(position) and @view.summary(part) == theirs[i] }
      }
    }
  }

  // The parts that differ take its place, and no other range opens or closes.
  claim if succeeds {
    every i, part in range.parts() { @is_open(part) == (@view.summary(part) != theirs[i]) }
  }

  claim if succeeds {
    every other: Range {
      range.parts().has(other) or @is_open(other) == ((old self).is_open(other) and other != range)
    }
  }

  claim if succeeds {
    @report.adds_ranges(
      old @report,
      compared: 16,
      matched: range_list(0, 16).count(i => @view.summary(range.parts()[i]) == theirs[i]),
    )
  }

  // Any open range can be split, within README.md's limits, and a refusal changes nothing.
  claim succeeds
    == ((old self).is_open(range) and range.depth < 15 and old @open.size + 15 <= 65_536)
  claim if fails { identical(self, old self) }

  if not @open.has(range) { fail Refusal.not_open }
  if not range.can_split() { fail Refusal.too_deep }
  if @open.size - 1 + ranges.fanout > max_open_ranges { fail Refusal.too_many }

  @open.swap_remove(range)
  parts = range.parts()
  for i, part in parts {
    invariant every open in @open {
      (open != range and (old @open).has(open)) or parts[..i].has(open)
    }

    invariant every open in old @open { open == range or @open.has(open) }
    invariant every j in 0..i {
      @open.has(parts[j]) == (@view.summary(parts[j]) != theirs[j])
    }

    invariant @report.adds_ranges(
      old @report,
      compared: i,
      matched: range_list(0, i).count(j => @view.summary(parts[j]) == theirs[j]),
    )

    @compare(part, theirs[i])
  }
}

// Closes these open ranges, and returns the view's places for the records to send from them. A
// full replica has no room for copies of the records themselves.
pub fn Session.hand_over(edit self, chosen: [Range]) -> List<Place> {
  // Nothing is sent from a range that matched, or that was sent before.
  claim if succeeds and @view.has_records_in_place() {
    every settled: Range {
      if (old self).is_settled(settled) {
        every place in result {
          @view.row_at(place) is some(record) and not settled.has(record.position)
        }
      }
    }
  }

  claim if succeeds {
    every range in chosen { @is_settled(range) }
  }

  // Nothing that the other side needs is held back.
  claim if succeeds and @view.has_records_in_place() { is_offer(result, @view, chosen, []) }

  claim if succeeds {
    every range: Range {
      @is_open(range) == ((old self).is_open(range) and not chosen.has(range))
    }
  }

  claim if succeeds {
    @report.adds_records(old @report, sent: result.size, received: 0, corrected: 0)
  }

  // Any open ranges that fit a batch can be swapped, and a refusal changes nothing.
  claim succeeds
    == ((every range in chosen { (old @open).has(range) })
      and (every j in 0..chosen.size {
        every i in 0..j { chosen[i] != chosen[j] }
      })
      and chosen.sum(range => @count_in(range)) <= 256)
  claim if fails { identical(self, old self) }

  if not chosen.all(range => @open.has(range)) { fail Refusal.not_open }
  if Set.of(chosen).size < chosen.size { fail Refusal.not_open }
  if chosen.sum(range => @count_in(range)) > records.max_batch_size { fail Refusal.too_many }

  var outgoing = List<Place>()
  for i, range in chosen {
    invariant every open in @open { (old @open).has(open) and not chosen[..i].has(open) }
    invariant every open in old @open { chosen[..i].has(open) or @open.has(open) }
    invariant if @view.has_records_in_place() { is_offer(outgoing, @view, chosen[..i], []) }

    @open.swap_remove(range)
    outgoing.append(@view.places_in(range))
  }

  @report.sent += outgoing.size
  outgoing
}

// These are the places of all of the view's records in the ranges, except those that `theirs` has,
// or has newer.
spec fn is_offer(offer: [Place], view: State, chosen: [Range], theirs: [Record]) -> Bool {
  every place: Place {
    offer.has(place)
      == (view.row_at(place) is some(record)
        and is_in(record, chosen)
        and not is_known(record, theirs))
  }
}

spec fn is_in(record: Record, chosen: [Range]) -> Bool {
  any range in chosen { range.has(record.position) }
}

spec fn is_known(record: Record, theirs: [Record]) -> Bool {
  any other in theirs { other.key == record.key and not record.is_newer_than(other) }
}

pub spec fn is_known_at(view: State, place: Place, theirs: [Record]) -> Bool {
  view.row_at(place) is some(record) and is_known(record, theirs)
}

fn Session.count_in(self, range: Range) -> Int {
  claim every record: Record {
    if @view.is_valid() and @view.holds(record) and range.has(record.position) { result > 0 }
  } by {
    state.a_held_record_is_counted(@view, record, range)
  }

  @view.summary(range).count
}

// Returns what's left of an offer, without the records that `theirs` shows the other side has no
// use for. Those no longer count as sent.
pub fn Session.hold_back(edit self, offer: [Place], theirs: [Record]) -> List<Place> {
  claim every place in result { offer.has(place) }
  claim if @view.has_records_in_place()
      and (every place in offer { @view.row_at(place) is not none }) {
    every place in offer { result.has(place) == not is_known_at(@view, place, theirs) }
  }

  claim identical(@open, old @open)
  claim @report.adds_records(old @report, sent: result.size - offer.size, received: 0, corrected: 0)

  left = offer.filter(place => is_news(@view, place, theirs))
  @report.sent -= offer.size - left.size
  left
}

// A record is only copied out of the view if the other side sent its key.
fn is_news(view: State, place: Place, theirs: [Record]) -> Bool {
  claim if view.has_records_in_place() and view.row_at(place) is not none {
    result == not is_known_at(view, place, theirs)
  }

  theirs.all(other => other.key != place.1 or view.record_at(place).is_newer_than(other))
}

pub fn Session.count_received(edit self, received: Size, corrected: Size) {
  claim identical(@open, old @open)
  claim @report.adds_records(old @report, sent: 0, received: received, corrected: corrected)

  @report.received += received
  @report.corrected += corrected
}

pub fn Session.open_count(self) -> Int { @open.size }

// Whether this side has records in a range that's still open, which the other side may lack.
pub fn Session.has_unresolved_records(self) -> Bool {
  claim if result {
    any range: Range { @is_open(range) }
  }

  // If it has none, each of its records was in a range that matched or was swapped.
  claim if not result and @view.is_valid() {
    every record: Record {
      if @view.holds(record) { not @is_pending(record.position) }
    }
  }

  @open.any(range => @count_in(range) > 0)
}

pub fn Session.report_text(self) -> Text {
  Report { compared, matched, sent, received, corrected } = @report
  "compared={compared} matched={matched} unresolved={@open.size} "
    + "sent={sent} received={received} corrected={corrected}"
}
