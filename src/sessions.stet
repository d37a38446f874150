// One side of a repair session. Nothing here waits, or reads the live table.
//
// A range is *open* from when it's found to differ until it's split into its parts or swapped.
import ./ranges { Range }
import ./records { Record }
import ./state { State }
import ./summaries { PartSummaries, Summary }

// This limits a session's memory. A peer that goes depth first needs only a few hundred.
const max_open_ranges = 65_536

// A refused step leaves the session as it was.
pub type Refusal =
  | not_open  // The range matched, hasn't been compared, or has been dealt with.
  | too_deep  // The range is a single position, so it has no parts.
  | too_many  // The step is over a limit, and a smaller one may work.

pub data Report {
  compared: Int = 0,   // ranges
  matched: Int = 0,    // ranges
  sent: Int = 0,       // records
  received: Int = 0,   // records
  corrected: Int = 0,  // received records that were newer, and were saved
}

pub type Session {
  view: Frozen<State>,
  open: Set<Range> = Set(),
  pub readonly report: Report = Report {},
}

// Begins by comparing the whole table with the other side's summary of it.
pub fn Session.new(take view: Frozen<State>, theirs: Summary) -> Session {
  var session = Session { view }
  session.compare(ranges.root, theirs)
  session
}

fn Session.compare(edit self, range: Range, theirs: Summary) {
  @report.compared += 1
  if @view.summary(range) == theirs { @report.matched += 1 } else { @open.add(range) }
}

pub fn Session.part_summaries(self, range: Range) -> PartSummaries {
  require range.can_split()

  range.parts().map(part => @view.summary(part))
}

// Replaces an open range by those of its parts that differ.
pub fn Session.split(edit self, range: Range, theirs: PartSummaries) {
  if not @open.has(range) { fail Refusal.not_open }
  if not range.can_split() { fail Refusal.too_deep }
  if @open.size - 1 + ranges.fanout > max_open_ranges { fail Refusal.too_many }

  @open.swap_remove(range)
  for i, part in range.parts() { @compare(part, theirs[i]) }
}

// Closes these open ranges, and returns the records to send from them. It leaves out any that
// `theirs` shows the other side has no use for.
pub fn Session.hand_over(edit self, chosen: [Range], theirs: [Record]) -> List<Record> {
  if not chosen.all(range => @open.has(range)) { fail Refusal.not_open }
  if Set.of(chosen).size < chosen.size { fail Refusal.not_open }
  if chosen.sum(range => @count_in(range)) > records.max_batch_size { fail Refusal.too_many }

  var outgoing = List<Record>()
  for range in chosen {
    @open.swap_remove(range)
    for record in @view.records_in(range) {
      if is_news(record, theirs) { outgoing.push(record) }
    }
  }

  @report.sent += outgoing.size
  outgoing
}

fn Session.count_in(self, range: Range) -> Int { @view.summary(range).count }

fn is_news(record: Record, theirs: [Record]) -> Bool {
  theirs.all(other => other.key != record.key or record.is_newer_than(other))
}

pub fn Session.count_received(edit self, received: Size, corrected: Size) {
  @report.received += received
  @report.corrected += corrected
}

pub fn Session.report_text(self) -> Text {
  Report { compared, matched, sent, received, corrected } = @report
  "compared={compared} matched={matched} unresolved={@open.size} "
    + "sent={sent} received={received} corrected={corrected}"
}
