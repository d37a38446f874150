// The saved table with its tree of checksums, and the rules that every change to it has to follow.
import server/rules
import server/saved_state
import server/store
import ./ranges { Position, Range }
import ./records { Record }
import ./summaries { Summary }

part proofs/merges, proofs/state

// Summaries are saved down to this depth, which has 65,536 ranges. A deeper range has few enough
// records to add up when it's asked for. Data that's already saved has no deeper summaries.
const saved_depth = 4

// The position comes first, so that a range's records are next to each other.
pub type Place = (Position, Text)

pub type State {
  records: store.Table<Place, Record> = store.Table(),
  summaries: store.Table<Range, Summary> = store.Table(),
}

pub State is store.Tables

pub const database = saved_state.Database<State>.new()

pub State is saved_state.Stored {
  fn rules(before: State, after: State, edit tx: saved_state.Tx) {
    only_newer = after.records.all_changes(before.records, (_, was, now) => match (was, now) {
      (some(earlier), some(later)) => later.is_newer_than(earlier)
      (some(_), none) => false
      (none, _) => true
    })

    kept_only_newer = tx.keeps_rule("a record only gives way to a newer one", only_newer)
    proved require kept_only_newer

    if not tx.skips_proof {
      proved require if before.is_valid() { after.is_valid() }
    }
  }
}

// Each record is in its place with the right hashes, and the saved summaries depend on nothing but
// the records.
pub spec fn State.is_valid(self) -> Bool {
  @has_records_in_place() and @has_right_hashes() and every range: Range {
    if range.depth <= saved_depth { sums_up(@saved_summary(range), @records, range) }
  }
}

pub spec fn State.has_records_in_place(self) -> Bool {
  every place: Place {
    if @records.row(place) is some(record) { place == (record.position, record.key) }
  }
}

spec fn State.has_right_hashes(self) -> Bool {
  every place: Place {
    if @records.row(place) is some(record) { record.has_right_hashes() }
  }
}

spec fn sums_up(summary: Summary, rows: store.Table<Place, Record>, range: Range) -> Bool {
  summary.count == count_in(rows, range)
    and summary.checksum == digests_in(rows, range).floor_mod(1 << 64)
}

spec fn count_in(rows: store.Table<Place, Record>, range: Range) -> Int {
  rows.sum(record => if range.has(record.position) { 1 } else { 0 })
}

spec fn digests_in(rows: store.Table<Place, Record>, range: Range) -> Int {
  rows.sum(record => if range.has(record.position) { Int(record.digest) } else { 0 })
}

pub proof fn a_new_state_is_valid() { claim State {}.is_valid() }

// At every depth, a summary depends only on the keys, versions and contents in its range.
pub proof fn the_same_records_give_the_same_summary(a: State, b: State, range: Range) {
  require a.is_valid() and b.is_valid()
  require every place: Place {
    if range.has(place.0) {
      written(a.records.row(place)) == written(b.records.row(place))
    }
  }

  claim a.summary(range) == b.summary(range)

  inside = a.records.contents().filter((place, _) => range.has(place.0))
  sums_over_range(a, range, inside)
  sums_over_range(b, range, inside)
}

// What a writer gave, without the hashes that are worked out from it.
spec fn written(row: Record?) -> (Text, records.Version, records.Content)? {
  if row is some(record) { (record.key, record.version, record.content) } else { none }
}

pub fn State.new() -> State { State {} }

pub fn State.get(self, key: Str) -> Record? { @records.get((ranges.position_of(key), key)) }

pub fn State.row_count(self) -> Int { @records.size() }

fn State.walk(self, range: Range) -> store.Iter<Place, Record> {
  claim not result.has_started and result.plan.is_exact and not result.plan.is_limited
  claim identical(result.rows_left(), result.plan.rows)
  claim every place: Place {
    identical(
      result.plan.rows.get(place),
      if range.has(place.0) { @records.row(place) } else { none },
    )
  }

  @records.all().from(range.start).through(range.end() - 1)
}

pub fn State.places_in(self, range: Range) -> List<Place> {
  claim every place: Place {
    result.has(place) == (@row_at(place) is not none and range.has(place.0))
  }

  @walk(range).keys()
}

pub spec fn State.row_at(self, place: Place) -> Record? { @records.row(place) }

pub fn State.record_at(self, place: Place) -> Record {
  claim @row_at(place) == some(result)

  @records.get(place) else panic("a place comes from the same view")
}

pub fn State.summary(self, range: Range) -> Summary {
  claim if @is_valid() { sums_up(result, @records, range) }

  if range.depth <= saved_depth { @saved_summary(range) } else { @add_up(range) }
}

fn State.add_up(self, range: Range) -> Summary {
  claim if @has_records_in_place() { sums_up(result, @records, range) }

  var summary = Summary {}
  walk = @walk(range)
  spec inside = walk.rows_left()
  spec var left = inside  // the rows that are still to be added
  for row in walk {
    invariant every place: Place { identical(left.get(place), _rest.rows_left().get(place)) }
    invariant summary.count == count_of(inside) - count_of(left)
    invariant summary.checksum == (digests_of(inside) - digests_of(left)).floor_mod(1 << 64)

    prove identical(left.get(row.key()), some(row.value()))
    prove digests_of(left.without(row.key())) == digests_of(left) - Int(row.value().digest)
    prove count_of(left.without(row.key())) == count_of(left) - 1
    spec left = left.without(row.key())

    row.read(record => summary.add(record))
  }

  prove every place: Place { left.get(place) is none }
  prove left.size() == 0
  proof sums_over_range(self, range, inside)
  summary
}

// A range gets a saved summary along with its first record.
fn State.saved_summary(self, range: Range) -> Summary { @summaries.get(range) else Summary {} }

// Keeps the record if it's the newest for its key, and returns whether it was.
pub fn State.merge(edit self, record: Record) -> Bool {
  spec at = (record.position, record.key)
  spec was = (old @records).row(at)

  claim result == if was is some(earlier) { record.is_newer_than(earlier) } else { true }
  claim if result {
    @records.row(at) == some(record) and @records.differs_only_at(old @records, at)
  }

  claim if not result { identical(self, old self) }
  claim if (old self).is_valid() and record.has_right_hashes() { @is_valid() }

  // Whatever "newer" means, a version never goes down, and a deletion holds at its own version.
  claim if result and was is some(earlier) {
    record.version > earlier.version
      or (record.version == earlier.version and earlier.content is :row(_))
  }

  place: Place = (record.position, record.key)
  previous = @records.get(place)
  if previous is some(held) and not record.is_newer_than(held) { return false }

  @records.put(place, record)
  for depth in 0..saved_depth + 1 {
    invariant every other: Range {
      if other.depth < depth and other.has(record.position) {
        is_adjusted(@saved_summary(other), (old self).saved_summary(other), previous, record)
      } else {
        @saved_summary(other) == (old self).saved_summary(other)
      }
    }

    range = ranges.around(record.position, depth)
    var summary = @saved_summary(range)
    if previous is some(replaced) { summary.remove(replaced) }
    summary.add(record)
    @summaries.put(range, summary)
  }

  true
}

spec fn is_adjusted(now: Summary, was: Summary, removed: Record?, added: Record) -> Bool {
  total = Int(was.checksum) - Int(removed?.digest else 0) + Int(added.digest)
  now.count == was.count + (if removed is none { 1 } else { 0 })
    and now.checksum == total.floor_mod(1 << 64)
}

// Merges each record, and returns how many were kept.
pub fn State.merge_all(edit self, batch: [Record]) -> Size {
  claim @is_merge_of(old self, batch)
  claim if (old self).is_valid() and records.have_right_hashes(batch) { @is_valid() }

  // If a key comes twice, the count also depends on their order.
  claim if has_each_key_once(batch) {
    result == batch.count(record => not (old self).covers(record))
  }

  var kept: Size = 0
  for done, record in batch {
    invariant @is_merge_of(old self, batch[..done])
    invariant if has_each_key_once(batch) {
      kept == batch[..done].count(it => not (old self).covers(it))
    }

    invariant every later in done..batch.size {
      if has_each_key_once(batch) {
        identical(@row_for(batch[later]), (old self).row_for(batch[later]))
      }
    }

    if @merge(record) { kept += 1 }
  }

  kept
}

spec fn State.row_for(self, record: Record) -> Record? {
  @records.row((record.position, record.key))
}

pub spec fn State.holds(self, record: Record) -> Bool { @row_for(record) == some(record) }

// It holds this record, or a newer one for its key.
pub spec fn State.covers(self, record: Record) -> Bool {
  @row_for(record) is some(held) and not record.is_newer_than(held)
}

// As a table does of any earlier view of itself.
pub spec fn State.covers_all(self, other: State) -> Bool {
  every record: Record {
    if other.holds(record) { @covers(record) }
  }
}

// It has the newest of all that was in `before` or in the batch, and nothing else.
pub spec fn State.is_merge_of(self, before: State, batch: [Record]) -> Bool {
  (every record in batch { @covers(record) })
    and @covers_all(before)
    and (every record: Record {
      if @holds(record) { before.holds(record) or batch.has(record) }
    })
}

spec fn has_each_key_once(batch: [Record]) -> Bool {
  every j in 0..batch.size {
    every i in 0..j { batch[i].key != batch[j].key }
  }
}

// For a session. It has a name so that claims can tell it from a passing look at the table.
pub fn take_view() -> Frozen<State> { database.state() }

// Whether each of the records is on disk already, or a newer one is.
pub fn has_saved(batch: [Record]) -> Bool {
  saved = database.state()
  batch.all(record => saved.is_up_to_date_with(record))
}

// Whether the table has an older record for its key.
pub fn would_replace(record: Record) -> Bool {
  database.state().held_for(record) is some(held) and record.is_newer_than(held)
}

pub fn State.held_for(self, record: Record) -> Record? {
  @records.get((record.position, record.key))
}

fn State.is_up_to_date_with(self, record: Record) -> Bool {
  claim result == @covers(record)

  @held_for(record) is some(held) and not record.is_newer_than(held)
}

// Merges the records in one change. Returns how many were kept, once they're on disk. Go through
// `room.save`, which keeps to the rules on memory.
pub fn save(batch: [Record], even_if_full: Bool) -> Size {
  proved require records.have_right_hashes(batch)

  database.change(rules.no_caller(), (state, tx) => {
    if even_if_full { tx.allow_when_full() }
    state.merge_all(batch)
  })
}
