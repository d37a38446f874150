// One side of a repair session. Nothing here waits, or reads the live table.
//
// A range is *open* from when it's found to differ until it's split into its parts or swapped.
import ./ranges { Range }
import ./state { State }
import ./summaries { PartSummaries, Summary }

// This limits a session's memory. A peer that goes depth first needs only a few hundred.
const max_open_ranges = 65_536

// A refused step leaves the session as it was.
pub type Refusal =
  | not_open  // The range matched, hasn't been compared, or has been dealt with.
  | too_deep  // The range is a single position, so it has no parts.
  | too_many  // The step is over a limit, and a smaller one may work.

pub data Report { compared: Int = 0, matched: Int = 0 }

pub type Session {
  view: Frozen<State>,
  open: Set<Range> = Set(),
  pub readonly report: Report = Report {},
}

// Begins by comparing the whole table with the other side's summary of it.
pub fn Session.new(take view: Frozen<State>, theirs: Summary) -> Session {
  var session = Session { view }
  session.compare(ranges.root, theirs)
  session
}

fn Session.compare(edit self, range: Range, theirs: Summary) {
  @report.compared += 1
  if @view.summary(range) == theirs { @report.matched += 1 } else { @open.add(range) }
}

pub fn Session.part_summaries(self, range: Range) -> PartSummaries {
  require range.can_split()

  range.parts().map(part => @view.summary(part))
}

// Replaces an open range by those of its parts that differ.
pub fn Session.split(edit self, range: Range, theirs: PartSummaries) {
  if not @open.has(range) { fail Refusal.not_open }
  if not range.can_split() { fail Refusal.too_deep }
  if @open.size - 1 + ranges.fanout > max_open_ranges { fail Refusal.too_many }

  @open.swap_remove(range)
  for i, part in range.parts() { @compare(part, theirs[i]) }
}

pub fn Session.report_text(self) -> Text {
  Report { compared, matched } = @report
  "compared={compared} matched={matched} unresolved={@open.size}"
}
