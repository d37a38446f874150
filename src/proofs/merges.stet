// What follows from `merge_all`'s claims, for any history of writes.
part of state

// What's proved of one batch goes for any number of them.
pub proof fn two_merges_make_one(a: State, b: State, c: State, first: [Record], second: [Record]) {
  require b.is_valid() and b.is_merge_of(a, first) and c.is_merge_of(b, second)
  claim c.is_merge_of(a, first + second)
}

// The same writes give the same summaries, in any order and with any repeats.
pub proof fn the_order_of_arrival_makes_no_difference(
  start: State,
  a: State,
  b: State,
  to_a: [Record],
  to_b: [Record],
  range: Range,
) {
  require a.is_valid() and a.is_merge_of(start, to_a)
  require b.is_valid() and b.is_merge_of(start, to_b)
  require every record in to_a { to_b.has(record) }
  require every record in to_b { to_a.has(record) }
  claim a.summary(range) == b.summary(range)

  tables_that_cover_each_other_match(a, b, range)
}

pub proof fn tables_that_cover_each_other_match(a: State, b: State, range: Range) {
  require a.is_valid() and b.is_valid()
  require every record: Record {
    if range.has(record.position) and a.holds(record) { b.covers(record) }
  }

  require every record: Record {
    if range.has(record.position) and b.holds(record) { a.covers(record) }
  }

  claim a.summary(range) == b.summary(range)

  the_same_records_give_the_same_summary(a, b, range)
}
