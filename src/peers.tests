// Which peers a replica will repair with.
import tasks
import server/scenarios { checkpoint, connect_to, listen_at, main_host, run_command, write_bytes }
import ./main as replica
import ./samples { newest_lines, state_of, Write }
import ./scenes { heard, load, send }
import ./ranges

with scenarios

const pear_sum = "OK 1:e0d2051699a557f7"
const plum_sum = "OK 1:b71b0372f85569e4"

// `--table` and the name, or nothing if the name is empty.
fn table_flags(name: Str) -> List<Text> {
  if name == "" { [] } else { ["--table", name] }
}

fn flags_of_a(name: Str) -> List<Text> {
  flags: List<Text> = ["--listen", "127.0.0.1:8090", "--peer", "127.0.0.1:9000"]
  flags + table_flags(name)
}

fn start_b(name: Str) {
  flags = "--listen 127.0.0.1:9000 --peer 127.0.0.1:8090 --data b"
  main_host().start_service("{flags} {table_flags(name).join(" ")}")
  connect_to("b", 9000)
}

// The replica "a" has a pear and "b" has a plum, and each is the other's peer.
fn with_named_pair(name_of_a: Str, name_of_b: Str, scene: fn()) {
  scenarios.run(replica.main, autostart: false, () => {
    scenarios.start(flags_of_a(name_of_a))
    start_b(name_of_b)
    expect send("a", "PUT pear 1 green") == "OK 1"
    expect send("b", "PUT plum 1 ripe") == "OK 1"
    scene()
  })
}

test "a repair with another table's replica is refused, and the log says why" {
  with_named_pair("orders", each("users", "Orders", ""), () => {
    since = checkpoint()
    expect send(each("a", "b"), "REPAIR") == "ERR wrong_table"
    expect since.was_logged("can't finish a repair with the peer: it has another table")
    expect since.was_logged("refused a session: the caller has another table")
    expect send("a", "SUM *") == pear_sum
    expect send("b", "SUM *") == plum_sum
  })
}

// These are nearly alike, and the first stands for no name.
const similar_names: List<Text> = ["", "orders", "Orders", "order", "orders.2", "-orders"]

type NameNumber = Int where 0 <= it < 6

fn sum_of(writes: [Write]) -> Text {
  "OK {state_of(newest_lines(writes)).summary(ranges.root).text()}"
}

test "records move just when the names are equal" (
  name_of_a: NameNumber,
  name_of_b: NameNumber,
  to_a: List<Write>,
  to_b: List<Write>,
  a_calls: Bool,
) {
  scenarios.run(replica.main, autostart: false, () => {
    scenarios.start(flags_of_a(similar_names[name_of_a]))
    start_b(similar_names[name_of_b])
    load("a", to_a.map(write => write.line()))
    load("b", to_b.map(write => write.line()))

    reply = send(if a_calls { "a" } else { "b" }, "REPAIR")
    sums = (send("a", "SUM *"), send("b", "SUM *"))
    if name_of_a == name_of_b {
      expect reply.starts_with("OK ") and sums == (sum_of(to_a + to_b), sum_of(to_a + to_b))
    } else {
      expect reply == "ERR wrong_table" and sums == (sum_of(to_a), sum_of(to_b))
    }
  })
}

const fruit_report =
  "OK compared=1 matched=0 unresolved=0 sent=1 received=1 corrected=1 peer_corrected=1"

test "replicas with the same name, or with none, repair each other" {
  name = each("", "orders", "n".repeat(64), "-Az_09.")
  with_named_pair(name, name, () => { expect send("a", "REPAIR") == fruit_report })
}

test "a folder can be opened under another name, or none" {
  (before, after) = each(("", "orders"), ("users", "orders"), ("users", ""))
  with_named_pair(before, after, () => {
    scenarios.start(flags_of_a(after))
    expect send("later", "REPAIR") == fruit_report
  })
}

test "a BEGIN with the wrong name starts no session, and the connection goes on" {
  with_named_pair("orders", "orders", () => {
    expect send("b", "BEGIN 0:0000000000000000") == "ERR wrong_table"
    expect send("b", "BEGIN 0:0000000000000000 users") == "ERR wrong_table"
    expect send("b", "END") == "ERR no_session"
    expect send("b", "SWAP 1 *\nPUT pear 1 green") == "ERR no_session"

    expect send("b", "BEGIN 0:0000000000000000 orders") == plum_sum
    expect send("b", "BEGIN 0:0000000000000000 users") == "ERR in_session"
    expect send("b", "END") == "OK compared=1 matched=0 unresolved=1 sent=0 received=0 corrected=0"
  })
}

test "the name is checked even while eight sessions are running" {
  with_named_pair("orders", "users", () => {
    for i in 0..8 {
      expect send("peer-{i}", "BEGIN 0:0000000000000000 orders") == pear_sum
    }

    expect send("a", "BEGIN 0:0000000000000000 orders") == "ERR busy"
    expect send("a", "BEGIN 0:0000000000000000 users") == "ERR wrong_table"
    expect send("b", "REPAIR") == "ERR wrong_table"
  })
}

const bad_names: List<Text> = ["a/b", "", "n".repeat(65), "a b", "é"]

test "a bad name in a BEGIN is malformed" {
  with_named_pair(each("orders", ""), "", () => {
    expect send("a", "BEGIN 0:0000000000000000 {each(bad_names)}") == "ERR malformed"
  })
}

test "a bad --table is a usage error" {
  scenarios.run(replica.main, autostart: false, () => {
    result = run_command("--listen 127.0.0.1:8090 --table '{each(bad_names)}'")
    expect result.exit_code == 2 and result.stdout == ""
    expect result.stderr.contains("--table takes 1 to 64")
  })
}

fn with_own_peer(peer: Str, name: Str, scene: fn()) {
  flags: List<Text> = ["--listen", "127.0.0.1:8090", "--peer", peer]
  scenarios.run(replica.main, autostart: false, () => {
    scenarios.start(flags + table_flags(name))
    scene()
  })
}

test "a replica that calls itself says so" {
  with_own_peer(each("127.0.0.1:8090", "localhost:8090"), each("", "orders"), () => {
    expect send("a", "PUT pear 1 green") == "OK 1"
    since = checkpoint()
    expect send("a", "REPAIR") == "ERR own_peer"
    expect since.was_logged("can't finish a repair with the peer: it is this replica")
    expect send("a", "GET pear") == "OK 1\nPUT pear 1 green"
  })
}

type SessionCount = Int where 0 <= it <= 7

// The test forwards the call, as a proxy or a router would, so no address shows where it ends up.
// Both replicas have the same name and records, and "a" is busy with other callers meanwhile.
test "a repair succeeds just when its call ends at another replica" (
  ends_at_itself: Bool,
  is_named: Bool,
  writes: List<Write>,
  late_write: Write?,
  other_sessions: SessionCount,
) {
  name = if is_named { "orders" } else { "" }
  scenarios.run(replica.main, autostart: false, () => {
    scenarios.start(flags_of_a(name))
    main_host().start_service("--listen 127.0.0.1:9001 --data b {table_flags(name).join(" ")}")
    connect_to("b", 9001)
    for side in ["a", "b"] { load(side, writes.map(write => write.line())) }

    listen_at("outside", 9000)
    connect_to("inside", if ends_at_itself { 8090 } else { 9001 })
    _ = write_bytes("a", "REPAIR\n", 1s)
    var requests = heard("outside")
    if late_write is some(write) { _ = send("writer", write.line()) }
    for i in 0..other_sessions { expect send("caller-{i}", requests).starts_with("OK ") }
    while requests != "" { requests = send("outside", send("inside", requests)) }

    expect heard("a") == if ends_at_itself { "ERR own_peer" } else { matched_report }
  })
}

const matched_report =
  "OK compared=1 matched=1 unresolved=0 sent=0 received=0 corrected=0 peer_corrected=0"

test "a replica that calls itself several times at once says so each time" {
  with_own_peer("127.0.0.1:8090", "", () => {
    replies = simulate(only: [], () => tasks.map_index(3, i => send("operator-{i}", "REPAIR")))
    expect replies.all(reply => reply == "ERR own_peer")
  })
}

test "replicas with the same records can be asked at once" {
  with_named_pair("", "", () => {
    expect send("a", "REPAIR") == fruit_report
    sides = ["a", "b"]
    replies = simulate(only: [], () => tasks.map(sides, side => send(side, "REPAIR")))
    expect replies.all(reply => reply == matched_report)
  })
}
