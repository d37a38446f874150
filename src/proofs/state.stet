// Lemmas about sums over a table's rows.
part of state

spec fn total_of(rows: SpecMap<Place, Record>, amount: pure fn(Record) -> Int) -> Int {
  rows.entry_list().sum(entry => amount(entry.value))
}

spec fn count_of(rows: SpecMap<Place, Record>) -> Int { total_of(rows, _ => 1) }

spec fn digests_of(rows: SpecMap<Place, Record>) -> Int { total_of(rows, it => Int(it.digest)) }

spec fn amount_in(row: Record?, amount: pure fn(Record) -> Int) -> Int {
  if row is some(record) { amount(record) } else { 0 }
}

// Two totals are equal if each place adds as much to one as to the other.
proof fn totals_agree(
  a: SpecMap<Place, Record>,
  b: SpecMap<Place, Record>,
  in_a: pure fn(Record) -> Int,
  in_b: pure fn(Record) -> Int,
) {
  require every place: Place {
    amount_in(a.get(place), in_a) == amount_in(b.get(place), in_b)
  }

  claim total_of(a, in_a) == total_of(b, in_b)
  decreases a.size() + b.size()

  if (a.entry_list() + b.entry_list()).first() is some(entry) {
    totals_agree(a.without(entry.key), b.without(entry.key), in_a, in_b)
  }
}

pub proof fn a_held_record_is_counted(state: State, record: Record, range: Range) {
  require state.is_valid() and state.holds(record) and range.has(record.position)
  claim state.summary(range).count > 0

  rest = state.records.contents().without((record.position, record.key))
  prove total_of(rest, it => if range.has(it.position) { 1 } else { 0 }) >= 0
}

// The table's sums over a range are the totals of a map that has just that range's digests.
proof fn sums_over_range(state: State, range: Range, inside: SpecMap<Place, Record>) {
  require every place: Place {
    inside.get(place)?.digest
      == if range.has(place.0) { state.records.row(place)?.digest } else { none }
  }

  claim if state.has_records_in_place() {
    count_in(state.records, range) == count_of(inside)
      and digests_in(state.records, range) == digests_of(inside)
  }

  if state.has_records_in_place() {
    all = state.records.contents()
    totals_agree(inside, all, _ => 1, record => if range.has(record.position) { 1 } else { 0 })
    totals_agree(
      inside,
      all,
      it => Int(it.digest),
      record => if range.has(record.position) { Int(record.digest) } else { 0 },
    )
  }
}
