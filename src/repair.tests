// Repairs between two real replicas, and against a peer that the test plays.
import tasks
import server/scenarios { listen_at, main_host, set_disk_fault, wait, write_bytes }
import ./samples { newest_lines, numbered_rows, parts_of, state_of, Write }
import ./scenes { bare, begin_empty, empty_sum, heard, load, only_a, only_b, open_sessions, send }
import ./scenes { with_replicas, with_server, Setup }

with scenarios

const pair: List<Setup> = [
  Setup { member: :a, flags: only_b, runs_as: :service },
  Setup { member: :b, flags: only_a, runs_as: :service },
]

fn expect_both_to_hold(lines: [Text]) {
  expected = "OK {state_of(lines).summary(ranges.root).text()}"
  for side in ["a", "b"] { expect send(side, "SUM *") == expected }
}

test "of a large table, only the records that differ are sent" {
  with_replicas(pair, () => {
    common = numbered_rows(1_000, 1)
    on_a: List<Text> = ["PUT k1 2 edited", "PUT extra 1 new"]
    on_b: List<Text> = ["DEL k2 2"]
    load("a", common + on_a)
    load("b", common + on_b)

    expect send("a", "REPAIR")
      .ends_with("unresolved=0 sent=3 received=1 corrected=1 peer_corrected=2")
    expect_both_to_hold(common + on_a + on_b)
    expect send("b", "REPAIR")
      == "OK compared=1 matched=1 unresolved=0 sent=0 received=0 corrected=0 peer_corrected=0"
  })
}

test "a replica that's empty or wholly stale catches up, whichever side calls" {
  with_replicas(pair, () => {
    load("a", numbered_rows(600, 2))
    load("b", numbered_rows(each(0, 600), 1))
    (caller, ending) =
      each(("a", " corrected=0 peer_corrected=600"), ("b", " corrected=600 peer_corrected=0"))
    expect send(caller, "REPAIR").ends_with(ending)
    expect_both_to_hold(numbered_rows(600, 2))
  })
}

test "a repair and its report agree with a plain model" (to_a: List<Write>, to_b: List<Write>) {
  with_replicas(pair, () => {
    load("a", to_a.map(write => write.line()))
    load("b", to_b.map(write => write.line()))
    (on_a, on_b) = (newest_lines(to_a), newest_lines(to_b))
    merged = newest_lines(to_a + to_b)
    sent = on_a.count(line => not on_b.has(line))
    gained = merged.count(line => not on_a.has(line))
    given = merged.count(line => not on_b.has(line))

    ending = "unresolved=0 sent={sent} received={gained} corrected={gained} peer_corrected={given}"
    expect send("a", "REPAIR").ends_with(ending)
    expect_both_to_hold(merged)
  })
}

test "replicas can repair each other at once, while a write arrives" {
  with_replicas(pair, () => {
    load("a", ["PUT a 2 x", "PUT b 1 x"])
    load("b", ["PUT a 1 y", "PUT b 2 y"])
    calls = [("a", "REPAIR"), ("b", "REPAIR"), ("writer", "DEL b 3")]
    replies = simulate(only: [], () => tasks.map(calls, ((name, request)) => send(name, request)))

    expect replies.all(reply => reply.starts_with("OK "))
    expect send("a", "GET b") == "OK 1\nDEL b 3"
    expect send("b", "GET a") == "OK 1\nPUT a 2 x"
  })
}

test "whatever fails, a confirmed repair is kept, and a broken one can be finished" {
  with_replicas(pair, () => {
    load("a", ["DEL a 2", "PUT b 1 stale"])
    load("b", ["PUT a 1 stale", "PUT b 2 fresh"])
    reply = simulate(() => send("operator", "REPAIR"))

    main_host().start()  // `simulate` leaves down the replicas that it killed.
    for setup in pair { setup.member.connect() }
    if not reply.starts_with("OK ") { expect send("a", "REPAIR").starts_with("OK ") }
    expect_both_to_hold(["DEL a 2", "PUT b 2 fresh"])
  })
}

test "a replica with a full disk can hand its records over, but confirms no correction" {
  with_replicas([bare(:a, only_b)], () => {
    load("a", ["PUT a 1 x"])
    set_disk_fault(:full)
    _ = send("caller", begin_empty)
    expect send("caller", "SWAP 0 *") == "OK 1\nPUT a 1 x"

    listen_at("peer", 9000)
    _ = write_bytes("a", "REPAIR\n", 1s)
    _ = write_bytes("peer", "OK 1:0000000000000001\nOK 1\nDEL a 2\n", 1s)
    expect write_bytes("a", "", 10s).bytes() == "ERR not_saved\n"
    expect send("reader", "GET a") == "OK 1\nPUT a 1 x"

    _ = send("later", begin_empty)
    expect send("later", "SWAP 0 *") == "OK 1\nPUT a 1 x"
  })
}

test "a repair needs a peer that's set" {
  with_server(() => { expect send("a", "REPAIR") == "ERR no_peer" })
}

test "a peer that's down or silent fails the repair" {
  with_replicas([bare(:a, only_b)], () => {
    if each(true, false) { listen_at("peer", 9000) }
    expect send("a", "REPAIR") == "ERR peer_failed"
    expect send("a", "GET a") == "OK 0"
  })
}

test "a peer that refuses or talks nonsense fails the repair" {
  with_replicas([bare(:a, only_b)], () => {
    listen_at("peer", 9000)
    _ = write_bytes("a", "REPAIR\n", 1s)
    expect write_bytes("peer", "", 1s).bytes() == "{begin_empty}\n"
    _ = write_bytes("peer", each("ERR busy\n", "OK what\n", "OK 1:0000000000000001\nOK 257\n"), 1s)
    expect write_bytes("a", "", 1s).bytes() == "ERR peer_failed\n"
  })
}

// Sends a reply as the peer, and returns the caller's next request.
fn answer(reply: Str) -> Text { send("peer", reply) }

// Starts a REPAIR, and returns its BEGIN.
fn start_repair() -> Text {
  listen_at("peer", 9000)
  _ = write_bytes("a", "REPAIR\n", 1s)
  heard("peer")
}

// The keys a, b and c are in the ranges c*, 3* and 2*.
test "a swap's reply is only saved if all of its records are from the swapped ranges" {
  with_replicas([bare(:a, only_b)], () => {
    load("a", ["PUT a 1 x", "PUT b 1 x"])
    theirs: List<Text> = ["PUT a 1 x", "PUT b 2 y"]
    _ = start_repair()
    _ = answer("OK {state_of(theirs).summary(ranges.root).text()}")
    expect answer("OK {parts_of(theirs, "*")}") == "SWAP 1 3*\nPUT b 1 x"

    if each(true, false) {
      expect answer("OK 1\nPUT b 2 y") == "END"
      expect send("reader", "GET b") == "OK 1\nPUT b 2 y"
      return
    }

    stray = each("PUT a 9 stray", "DEL a 9", "PUT c 1 stray")
    expect answer(each("OK 1\n{stray}", "OK 2\nPUT b 2 y\n{stray}", "OK 2\n{stray}\nPUT b 2 y"))
      == ""
    expect heard("a") == "ERR peer_failed"
    expect send("reader", "GET a\nGET b\nGET c") == "OK 1\nPUT a 1 x\nOK 1\nPUT b 1 x\nOK 0"
  })
}

test "an older record in a swap's reply is received, and corrects nothing" {
  with_replicas([bare(:a, only_b)], () => {
    load("a", ["DEL a 2"])
    _ = start_repair()
    expect answer("OK 1:0000000000000001") == "SWAP 1 *\nDEL a 2"
    expect answer("OK 1\n{each("PUT a 1 old", "PUT a 2 tied", "DEL a 2")}") == "END"
    _ = answer("OK compared=1 matched=0 unresolved=0 sent=1 received=1 corrected=1")
    expect heard("a")
      == "OK compared=1 matched=0 unresolved=0 sent=1 received=1 corrected=0 peer_corrected=1"
    expect send("reader", "GET a") == "OK 1\nDEL a 2"
  })
}

test "a repair that breaks off keeps its corrections, and reports no success" {
  with_replicas([bare(:a, only_b)], () => {
    _ = start_repair()
    expect answer("OK 1:0000000000000001") == "SWAP 0 *"
    expect answer("OK 1\nPUT a 1 x") == "END"
    _ = answer(each("ERR no_session", "OK done"))
    expect heard("a") == "ERR peer_failed"
    expect send("reader", "GET a") == "OK 1\nPUT a 1 x"
  })
}

test "a repair waits 30 s for its peer, and counts as a session meanwhile" {
  with_replicas([bare(:a, only_b)], () => {
    open_sessions(7)
    _ = start_repair()
    expect send("late", each(begin_empty, "REPAIR")) == "ERR busy"

    wait(26s)
    expect heard("a") == ""
    wait(3s)
    expect heard("a") == "ERR peer_failed"
    expect send("late", begin_empty) == empty_sum
  })
}

test "a repair is cut off after half an hour, though its peer keeps talking" {
  with_replicas([bare(:a, only_b)], () => {
    _ = start_repair()
    expect answer("OK 100:0000000000000001") == "SWAP 0 *"
    _ = write_bytes("peer", "OK 100\n", 1s)
    for i in 0..71 { _ = write_bytes("peer", "PUT k{i} 1 v\n", 25s) }
    expect heard("a") == ""

    _ = write_bytes("peer", "PUT last 1 v\n", 25s)
    expect heard("a") == "ERR peer_failed"
    expect send("reader", "SUM *") == empty_sum
  })
}
