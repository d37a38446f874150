// Why a peer loses nothing if a round doesn't call it again.
part of rounds

// `ours` has this replica's table before each first call, and `theirs` has each peer's as the round
// began. `gathered` is this replica's table after all the first calls.
pub spec data FirstPass { ours: List<State>, theirs: List<State>, gathered: State }

// This replica never loses the record, and a call that succeeds brings it in.
spec fn FirstPass.gathers(self, first_calls: [FirstCall], record: Record) -> Bool {
  @ours.size == first_calls.size and @theirs.size == first_calls.size and every i in 0..@ours.size {
    is_brought_in = first_calls[i].outcome is :repaired(_, _) and @theirs[i].covers(record)
    if @ours[i].covers(record) or is_brought_in {
      @gathered.covers(record) and every later in i + 1..@ours.size { @ours[later].covers(record) }
    }
  }
}

// One side of that peer's only call already had whatever any peer that answered began with.
pub proof fn a_peer_that_is_called_once_misses_nothing(
  pass: FirstPass,
  first_calls: [FirstCall],
  once: Size,
  source: Size,
  record: Record,
) {
  require once < first_calls.size and source < first_calls.size
  require pass.gathers(first_calls, record)
  require first_calls[source].outcome is :repaired(_, _) and pass.theirs[source].covers(record)
  require first_calls[once].outcome is :repaired(_, _)
  require not needs_second_call(first_calls, once, pass.gathered.summary(ranges.root))

  // As in any repair, equal summaries are taken to mean equal records.
  require if first_calls[once].table_before == pass.gathered.summary(ranges.root) {
    pass.ours[once].covers(record) == pass.gathered.covers(record)
  }

  claim pass.ours[once].covers(record) or pass.theirs[once].covers(record)
}
