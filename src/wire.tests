// Repairs between two real replicas, in which the test carries the lines from one to the other. A
// referee checks each line, and the reports.
import random
import server/scenarios { connect_to, listen_at, write_bytes }
import ./plain { PlainRow, PlainTable }
import ./ranges { Depth }
import ./referee { Referee }
import ./samples { numbered_rows, twin_keys }
import ./scenes { heard, load, only_b, send, with_replicas, Setup }

with scenarios

// Writes that reach one side while the caller's requests of this round are on their way.
data LateWrites { round: Int, side: Text, lines: List<Text> }

// Has A, with the `left` lines, repair C, with the `right` lines. The test listens at B's port.
fn watch_repair(
  left: [Text],
  right: [Text],
  late: LateWrites? = none,
  range: Text? = none,
) -> Referee {
  var referee = Referee(caller: left, server: right, wanted: range else "*")
  request: Text = if range is some(word) { "REPAIR 127.0.0.1:9000 {word}" } else { "REPAIR" }
  setups: List<Setup> = [
    Setup { member: :a, flags: only_b, rows: left },
    Setup { member: :c, rows: right },
  ]
  with_replicas(setups, () => {
    listen_at("caller", 9000)
    connect_to("server", 9001)
    _ = write_bytes("operator", "{request}\n", 1s)
    var requests = heard("caller")
    while not referee.has_ended {
      if late is some(writes) and writes.round == referee.rounds {
        load(writes.side, writes.lines)
        edit written = if writes.side == "a" { referee.caller } else { referee.server }
        written.write(writes.lines)
      }

      replies = send("server", requests)
      referee.follow(requests, replies)
      requests = send("caller", replies)
    }

    expect requests == ""
    expect heard("operator") == referee.caller_report()

    // Each has the newest of all that either had in the range at the start, and of its own writes.
    views = PlainTable(referee.caller.view.lines() + referee.server.view.lines())
    began_with = views.within([referee.wanted]).lines()
    for (side, loaded) in [("a", left), ("c", right)] {
      own: [Text] = if late is some(writes) and writes.side == side { writes.lines } else { [] }
      expect_to_hold(side, PlainTable(began_with + loaded + own))
    }

    // STATUS only gives an age if the peer had, or now has, all that the caller began with.
    status = send("a", "STATUS")
    expect status.starts_with("OK 1\n127.0.0.1:9000 last=ok ")
    if referee.open.is_empty() { expect not status.ends_with("age=never") }
    if not status.ends_with("age=never") {
      expect referee.caller.view.news_for(referee.server.live).is_empty()
    }
  })

  referee
}

// Reads each record back, since a right checksum wouldn't show that it can be found.
fn expect_to_hold(side: Str, expected: PlainTable) {
  expect send(side, "SUM *") == "OK {expected.summary("*")}"
  for rows in expected.rows.chunks(500) {
    expect send(side, rows.map(row => "GET {row.key}").join("\n"))
      == rows.map(row => "OK 1\n{row.line}").join("\n")
  }
}

test "a repair sends the records that differ, and its report counts what was on the wire" {
  common = numbered_rows(1_000, 1)
  referee = watch_repair(common + ["PUT k1 2 edited", "PUT extra 1 new"], common + ["DEL k2 2"])
  expect referee.server.received.sorted() == ["PUT extra 1 new", "PUT k1 2 edited", "PUT k2 1 v"]
  expect referee.caller.received == ["DEL k2 2"]
  expect referee.matched.size > 0
}

test "a repair that needs several batches and rounds leaves nothing out" {
  (left, right) = each((700, 0), (0, 700), (700, 700))
  referee = watch_repair(numbered_rows(left, 1), numbered_rows(right, 2))
  expect referee.caller.corrected + referee.server.corrected == 700
}

test "a swap that's sent in several chunks has each of its records once" {
  value = "v".repeat(each(20_000, 65_536))
  rows = List.filled_by(9, i => "PUT k{i} 1 {value}")
  referee = if each(true, false) { watch_repair(rows, []) } else { watch_repair([], rows) }
  expect (referee.caller.received + referee.server.received).sorted() == rows
}

test "a repair goes down to a single position if two keys share one" {
  (first, second) = twin_keys
  common: List<Text> = ["PUT {first} 1 same", "PUT {second} 1 stale", "PUT other 1 same"]
  newer = common + ["DEL {second} 2"]
  referee = if each(true, false) {
    watch_repair(newer, common)
  } else {
    watch_repair(common, newer)
  }

  expect referee.compared.size == 1 + 15 * 16
  expect referee.caller.corrected + referee.server.corrected == 1
}

// The twins make it go through every depth, so it reads both saved and added-up summaries.
test "each side keeps to its view, at whichever point a write arrives" {
  set_time_limit(120s)
  (first, second) = twin_keys
  common = numbered_rows(20, 1) + ["PUT {first} 1 same", "PUT {second} 1 stale"]
  left = common + ["PUT k1 2 left", "PUT {second} 2 left", "DEL only_left 1"]
  right = common + ["PUT k2 2 right", "DEL k3 2", "PUT {first} 2 right", "DEL only_right 1"]

  // These replace records that are yet to be sent or received, and some that both sides have.
  lines: List<Text> = [
    "DEL k1 3",
    "PUT k2 3 late",
    "PUT k3 2 late",
    "PUT k4 3 late",
    "PUT {first} 3 late",
    "DEL {second} 3",
    "PUT new 1 late",
  ]
  late = LateWrites { round: each(0..20), side: each("a", "c"), lines }
  referee = watch_repair(left, right, late)
  expect referee.rounds == 20
}

// How many keys there are, and the chance that a side has drifted at each.
table Drift | keys: Int | percent: Int {
  tiny      | 4         | 50
  rare      | 600       | 1
  common    | 400       | 20
  total     | 300       | 100
}

// At each key that has drifted, this side missed the common write or took another.
fn drawn_table(drift: Drift, edit rng: random.Rng) -> List<Text> {
  var lines = List<Text>()
  for key in 0..drift.keys {
    if rng.below(100) >= drift.percent {
      lines.push("PUT k{key} 1 v1")
      continue
    }

    match rng.below(3) {
      0 => lines.push("PUT k{key} {rng.below(3)} v{rng.below(3)}")
      1 => lines.push("DEL k{key} {rng.below(3)}")
      else => {}
    }
  }

  lines
}

test "drawn tables of hundreds of keys end up with the newest of both" (drift: Drift, seed: u64) {
  set_time_limit(120s)
  var rng = random.new(seed)
  referee = watch_repair(drawn_table(drift, edit rng), drawn_table(drift, edit rng))

  // The caller sent nothing that the server already had.
  expect not Set.of(referee.server.view.lines()).has_any(Set.of(referee.server.received))
}

// The range of this depth that has the key.
fn range_around(key: Str, depth: Size) -> Text { "{plain.hex_hash(key).first_bytes(depth)}*" }

test "a range's repair moves that range's records and no others, in drawn tables" (
  drift: Drift,
  seed: u64,
  depth: Depth,
) {
  set_time_limit(120s)
  var rng = random.new(seed)
  (left, right) = (drawn_table(drift, edit rng), drawn_table(drift, edit rng))

  // Half of the time it's wide enough to have several keys.
  digits = if rng.below(2) == 0 { depth } else { depth % 3 }
  _ = watch_repair(left, right, range: range_around("k{rng.below(drift.keys)}", digits))
}

test "a range above the wanted one is split, though a whole repair would have swapped it" {
  rows: List<Text> = ["PUT pear 1 green", "PUT plum 1 ripe"]
  range = range_around("pear", each(1..16))
  referee = if each(true, false) {
    watch_repair(rows, [], range: range)
  } else {
    watch_repair([], rows, range: range)
  }

  expect referee.caller.received + referee.server.received == ["PUT pear 1 green"]
}

test "a range with more than a batch of records is split further" {
  rows = numbered_rows(5_000, 1).filter(line => PlainRow(line).is_in("f*"))
  referee = watch_repair(rows + ["PUT plum 1 ripe"], [], range: "f*")
  expect rows.size > 256 and referee.server.corrected == rows.size
}

test "a range's repair keeps to its views and its range, at whichever point a write arrives" {
  set_time_limit(120s)
  (first, second) = twin_keys
  left = numbered_rows(20, 1) + ["PUT {first} 1 stale", "PUT {second} 2 left"]
  right = numbered_rows(20, 2) + ["PUT {first} 2 right", "PUT {second} 1 stale"]
  lines: List<Text> = ["PUT k1 3 late", "PUT {first} 3 late", "DEL {second} 3"]
  late = LateWrites { round: each(0..18), side: each("a", "c"), lines }
  referee = watch_repair(left, right, late, range_around(first, 15))
  expect referee.rounds == 18
}
