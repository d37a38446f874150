import codec
import random
import sha256
import ./samples { newest_lines, range, record, state_of, Write }

// Returns whether the rules allow this edit of a State in which k was deleted at version 5.
fn is_allowed(make_edit: fn(edit State)) -> Bool {
  var before = State.new()
  _ = before.merge(record("DEL k 5"))

  var after = copy before, tx = saved_state.fake_tx("", Moment.epoch())
  make_edit(edit after)
  saved_state.run_rules(before, after, edit tx)
  tx.broken_rule is none
}

test "the store refuses a change that goes back to an older record or drops one" {
  place: Place = (ranges.position_of("k"), "k")
  expect is_allowed(state => state.records.put(place, record("PUT k 6 new")))
  expect not is_allowed(state => state.records.put(place, record("PUT k 4 old")))
  expect not is_allowed(state => state.records.remove(place))
}

// Works out a summary from the lines alone, as README.md defines it.
fn plain_summary(lines: [Text], digits: Str) -> Summary {
  var count = 0, checksum: u64 = 0
  for line in lines {
    if hex_hash(line.split(' ').list()[1]).starts_with(digits) {
      count += 1
      checksum = checksum +% (sha256.sha256(line).be64(0) else panic("a short hash"))
    }
  }

  Summary { count, checksum }
}

fn hex_hash(key: Str) -> Text { codec.hex(sha256.sha256(key)) }

test "in any order of arrival, every depth sums up the newest records" (
  writes: List<Write>,
  key: samples.KeyNumber,
  seed: u64,
) {
  var lines = writes.map(write => write.line()), rng = random.new(seed)
  rng.shuffle(edit lines)
  state = state_of(lines)
  newest = newest_lines(writes)

  for depth in 0..=ranges.max_depth {
    digits = hex_hash("k{key}").first_bytes(depth)
    expect state.summary(range("{digits}*")) == plain_summary(newest, digits)
  }
}

test "rows that trade values have a different checksum" {
  first = state_of(["PUT a 1 x", "PUT b 1 y"])
  second = state_of(["PUT a 1 y", "PUT b 1 x"])
  expect first.summary(ranges.root) != second.summary(ranges.root)
}

expect State.new().summary(range("fffffffffffffff*")) == Summary {}
