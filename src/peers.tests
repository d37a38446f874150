// Which peers a replica will repair with.
import tasks
import server/scenarios { checkpoint, connect_to, listen_at, run_command, write_bytes }
import ./fruit { fruit_on, fruit_report, pear_sum, plum_sum }
import ./ranges
import ./samples { newest_lines, state_of, Write }
import ./scenes { bare, begin_empty, heard, load, only_a, only_b, open_sessions, send }
import ./scenes { with_replicas, Setup }

with scenarios

// `--table` and the name, or nothing if the name is empty.
fn table_flag(name: Str) -> Text {
  if name == "" { "" } else { "--table {name}" }
}

// A has a pear and B has a plum, and each is the other's peer.
fn named_pair(name_of_a: Str, name_of_b: Str) -> List<Setup> {
  [
    fruit_on(:a, "{only_b} {table_flag(name_of_a)}"),
    fruit_on(:b, "{only_a} {table_flag(name_of_b)}"),
  ]
}

test "a repair with another table's replica is refused, and the log says why" {
  with_replicas(named_pair("orders", each("users", "Orders", "")), () => {
    since = checkpoint()
    expect send(each("a", "b"), "REPAIR") == "ERR wrong_table"
    expect since.was_logged("can't finish a repair with the peer: it has another table")
    expect since.was_logged("refused a session: the caller has another table")
    expect send("a", "SUM *") == pear_sum
    expect send("b", "SUM *") == plum_sum
  })
}

// These are nearly alike, and the first stands for no name.
const similar_names: List<Text> = ["", "orders", "Orders", "order", "orders.2", "-orders"]

type NameNumber = Int where 0 <= it < 6

fn sum_of(writes: [Write]) -> Text {
  "OK {state_of(newest_lines(writes)).summary(ranges.root).text()}"
}

test "records move just when the names are equal" (
  name_of_a: NameNumber,
  name_of_b: NameNumber,
  to_a: List<Write>,
  to_b: List<Write>,
  a_calls: Bool,
) {
  pair = [
    bare(:a, "{only_b} {table_flag(similar_names[name_of_a])}"),
    bare(:b, "{only_a} {table_flag(similar_names[name_of_b])}"),
  ]
  with_replicas(pair, () => {
    load("a", to_a.map(write => write.line()))
    load("b", to_b.map(write => write.line()))

    reply = send(if a_calls { "a" } else { "b" }, "REPAIR")
    sums = (send("a", "SUM *"), send("b", "SUM *"))
    if name_of_a == name_of_b {
      expect reply.starts_with("OK ") and sums == (sum_of(to_a + to_b), sum_of(to_a + to_b))
    } else {
      expect reply == "ERR wrong_table" and sums == (sum_of(to_a), sum_of(to_b))
    }
  })
}

test "replicas with the same name, or with none, repair each other" {
  name = each("", "orders", "n".repeat(64), "-Az_09.")
  with_replicas(named_pair(name, name), () => { expect send("a", "REPAIR") == fruit_report })
}

test "a folder can be opened under another name, or none" {
  (before, after) = each(("", "orders"), ("users", "orders"), ("users", ""))
  with_replicas([], () => {
    first_run = fruit_on(:a, table_flag(before)).start_as_command()
    first_run.signal(:term)
    expect first_run.wait_for_exit(5s) == 0

    bare(:a, "{only_b} {table_flag(after)}").start()
    fruit_on(:b, table_flag(after)).start()
    expect send("a", "REPAIR") == fruit_report
  })
}

test "a BEGIN with the wrong name starts no session, and the connection goes on" {
  with_replicas(named_pair("orders", "orders"), () => {
    expect send("b", begin_empty) == "ERR wrong_table"
    expect send("b", "{begin_empty} users") == "ERR wrong_table"
    expect send("b", "END") == "ERR no_session"
    expect send("b", "SWAP 1 *\nPUT pear 1 green") == "ERR no_session"

    expect send("b", "{begin_empty} orders") == plum_sum
    expect send("b", "{begin_empty} users") == "ERR in_session"
    expect send("b", "END") == "OK compared=1 matched=0 unresolved=1 sent=0 received=0 corrected=0"
  })
}

test "the name is checked even while eight sessions are running" {
  with_replicas(named_pair("orders", "users"), () => {
    open_sessions(8, "{begin_empty} orders", reply: pear_sum)
    expect send("a", "{begin_empty} orders") == "ERR busy"
    expect send("a", "{begin_empty} users") == "ERR wrong_table"
    expect send("b", "REPAIR") == "ERR wrong_table"
  })
}

const bad_names: List<Text> = ["a/b", "", "n".repeat(65), "a b", "é"]

test "a bad name in a BEGIN is malformed" {
  with_replicas(named_pair(each("orders", ""), ""), () => {
    expect send("a", "{begin_empty} {each(bad_names)}") == "ERR malformed"
  })
}

test "a bad --table is a usage error" {
  with_replicas([], () => {
    result = run_command("--listen 127.0.0.1:8090 --table '{each(bad_names)}'")
    expect result.exit_code == 2 and result.stdout == ""
    expect result.stderr.contains("--table takes 1 to 64")
  })
}

test "a replica that calls itself says so" {
  flags = "--peer {each("127.0.0.1:8090", "localhost:8090")} {table_flag(each("", "orders"))}"
  with_replicas([bare(:a, flags)], () => {
    expect send("a", "PUT pear 1 green") == "OK 1"
    since = checkpoint()
    expect send("a", "REPAIR") == "ERR own_peer"
    expect since.was_logged("can't finish a repair with the peer: it is this replica")
    expect send("a", "GET pear") == "OK 1\nPUT pear 1 green"
  })
}

type SessionCount = Int where 0 <= it <= 7

// The test forwards the call, as a proxy or a router would, so no address shows where it ends up.
// Both replicas have the same name and records, and "a" is busy with other callers meanwhile.
test "a repair succeeds just when its call ends at another replica" (
  ends_at_itself: Bool,
  is_named: Bool,
  writes: List<Write>,
  late_write: Write?,
  other_sessions: SessionCount,
) {
  name = table_flag(if is_named { "orders" } else { "" })
  rows = writes.map(write => write.line())
  setups: List<Setup> = [
    Setup { member: :a, flags: "{only_b} {name}", rows },
    Setup { member: :c, flags: name, rows },
  ]
  with_replicas(setups, () => {
    listen_at("outside", 9000)
    connect_to("inside", if ends_at_itself { 8090 } else { 9001 })
    _ = write_bytes("a", "REPAIR\n", 1s)
    var requests = heard("outside")
    if late_write is some(write) { _ = send("writer", write.line()) }
    for i in 0..other_sessions { expect send("caller-{i}", requests).starts_with("OK ") }
    while requests != "" { requests = send("outside", send("inside", requests)) }

    expect heard("a") == if ends_at_itself { "ERR own_peer" } else { matched_report }
  })
}

const matched_report =
  "OK compared=1 matched=1 unresolved=0 sent=0 received=0 corrected=0 peer_corrected=0"

test "a replica that calls itself several times at once says so each time" {
  with_replicas([bare(:a, only_a)], () => {
    replies = simulate(only: [], () => tasks.map_index(3, i => send("operator-{i}", "REPAIR")))
    expect replies.all(reply => reply == "ERR own_peer")
  })
}

test "replicas with the same records can be asked at once" {
  with_replicas(named_pair("", ""), () => {
    expect send("a", "REPAIR") == fruit_report
    sides = ["a", "b"]
    replies = simulate(only: [], () => tasks.map(sides, side => send(side, "REPAIR")))
    expect replies.all(reply => reply == matched_report)
  })
}
