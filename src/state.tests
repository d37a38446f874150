import random
import ./plain { hex_hash, PlainTable }
import ./samples { newest_lines, range, record, state_of, Write }

// Returns whether the rules allow this edit of a State in which k was deleted at version 5.
fn is_allowed(make_edit: fn(edit State)) -> Bool {
  var before = State.new()
  _ = before.merge(record("DEL k 5"))

  var after = copy before, tx = saved_state.fake_tx("", Moment.epoch())
  make_edit(edit after)
  saved_state.run_rules(before, after, edit tx)
  tx.broken_rule is none
}

test "the store refuses a change that goes back to an older record or drops one" {
  place: Place = (ranges.position_of("k"), "k")
  expect is_allowed(state => state.records.put(place, record("PUT k 6 new")))
  expect not is_allowed(state => state.records.put(place, record("PUT k 4 old")))
  expect not is_allowed(state => state.records.remove(place))
}

test "in any order of arrival, every depth sums up the newest records" (
  writes: List<Write>,
  key: samples.KeyNumber,
  seed: u64,
) {
  var lines = writes.map(write => write.line()), rng = random.new(seed)
  rng.shuffle(edit lines)
  state = state_of(lines)
  newest = PlainTable(newest_lines(writes))

  for depth in 0..=ranges.max_depth {
    digits = hex_hash("k{key}").first_bytes(depth)
    expect state.summary(range("{digits}*")).text() == newest.summary("{digits}*")
  }
}

test "keys with the same position are kept apart, and summed together at every depth" {
  (first, second) = samples.twin_keys
  expect ranges.position_of(first) == ranges.position_of(second)

  lines: List<Text> = ["PUT {first} 2 x", "PUT {second} 1 y", "DEL {first} 3", "PUT other 1 z"]
  state = state_of(each(lines, lines.reversed()))
  expect state.get(first) == record("DEL {first} 3")
  expect state.get(second) == record("PUT {second} 1 y")
  for depth in 0..=ranges.max_depth {
    word = "{hex_hash(first).first_bytes(depth)}*"
    expect state.summary(range(word)).text() == PlainTable(lines).summary(word)
    expect state.places_in(range(word)).map(it => state.record_at(it).line()).sorted()
      == PlainTable(lines).within([word]).lines()
  }
}

// A data folder's hashes and summaries are trusted as it's loaded. So if this fails, the folders
// that replicas already have need a migration, or their repairs will miss rows and still report OK.
test "a table is saved and read as it is in existing data folders" {
  var saved = State.new()
  saved.records.put((0xba7816bf8f01cfe, "abc"), record("PUT abc 2 new"))
  summary = Summary { count: 1, checksum: 0x0976f8accc03bffc }
  for word in ["*", "b*", "ba*", "ba7*", "ba78*"] { saved.summaries.put(range(word), summary) }

  expect saved.get("abc") == record("PUT abc 2 new")
  for depth in 0..=ranges.max_depth {
    expect saved.summary(ranges.around(0xba7816bf8f01cfe, depth)) == summary
  }

  written_now = state_of(["PUT abc 2 new"])
  expect written_now.records.all().to_list() == saved.records.all().to_list()
  expect written_now.summaries.all().to_list() == saved.summaries.all().to_list()
}

test "rows that trade values have a different checksum" {
  first = state_of(["PUT a 1 x", "PUT b 1 y"])
  second = state_of(["PUT a 1 y", "PUT b 1 x"])
  expect first.summary(ranges.root) != second.summary(ranges.root)
}

expect State.new().summary(range("fffffffffffffff*")) == Summary {}
