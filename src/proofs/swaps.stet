// What a swap does for both sides, from the claims on `hand_over` and `merge_all`.
part of sessions

// One side of a swap. Writes may have changed its table since it took its view.
pub spec data Side {
  view: State,
  before: State,
  after: State,
  offer: List<Place>,
  sent: List<Record>,
}

// It sent the view's records at the places that it handed over, and no others.
spec fn Side.has_sent_offer(self) -> Bool {
  every record: Record {
    @sent.has(record) == (@view.holds(record) and @offer.has((record.position, record.key)))
  }
}

spec fn Side.has_merged(self, received: [Record]) -> Bool {
  @view.is_valid()
    and @before.is_valid()
    and @before.covers_all(@view)
    and @after.is_merge_of(@before, received)
}

// In the swapped ranges, both sides end up with every record of either view, or a newer one.
pub proof fn a_swap_leaves_both_with_the_newest(
  caller: Side,
  server: Side,
  chosen: [Range],
  record: Record,
) {
  require is_offer(caller.offer, caller.view, chosen, []) and server.has_merged(caller.sent)
  require is_offer(server.offer, server.view, chosen, caller.sent)
    and caller.has_merged(server.sent)
  require caller.has_sent_offer() and server.has_sent_offer()
  require is_in(record, chosen) and (caller.view.holds(record) or server.view.holds(record))
  claim caller.after.covers(record) and server.after.covers(record)
}
