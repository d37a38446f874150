// Repairs between two real replicas, and against a peer that the test plays.
import tasks
import server/scenarios { connect_to, listen_at, main_host, set_disk_fault, wait, write_bytes }
import ./samples { newest_lines, numbered_rows, parts_of, state_of, Write }
import ./scenes { heard, load, send, with_left, with_server }

with scenarios

fn with_pair(scene: fn()) {
  with_left(() => {
    main_host().start_service("--listen 127.0.0.1:9000 --peer 127.0.0.1:8090 --data right")
    connect_to("right", 9000)
    scene()
  })
}

fn expect_both_to_hold(lines: [Text]) {
  expected = "OK {state_of(lines).summary(ranges.root).text()}"
  for side in ["left", "right"] { expect send(side, "SUM *") == expected }
}

test "of a large table, only the records that differ are sent" {
  with_pair(() => {
    common = numbered_rows(1_000, 1)
    only_left: List<Text> = ["PUT k1 2 edited", "PUT extra 1 new"]
    only_right: List<Text> = ["DEL k2 2"]
    load("left", common + only_left)
    load("right", common + only_right)

    expect send("left", "REPAIR")
      .ends_with("unresolved=0 sent=3 received=1 corrected=1 peer_corrected=2")
    expect_both_to_hold(common + only_left + only_right)
    expect send("right", "REPAIR")
      == "OK compared=1 matched=1 unresolved=0 sent=0 received=0 corrected=0 peer_corrected=0"
  })
}

test "a replica that's empty or wholly stale catches up, whichever side calls" {
  with_pair(() => {
    load("left", numbered_rows(600, 2))
    load("right", numbered_rows(each(0, 600), 1))
    (caller, ending) = each(
      ("left", " corrected=0 peer_corrected=600"),
      ("right", " corrected=600 peer_corrected=0"),
    )
    expect send(caller, "REPAIR").ends_with(ending)
    expect_both_to_hold(numbered_rows(600, 2))
  })
}

test "a repair and its report agree with a plain model" (left: List<Write>, right: List<Write>) {
  with_pair(() => {
    load("left", left.map(write => write.line()))
    load("right", right.map(write => write.line()))
    (on_left, on_right) = (newest_lines(left), newest_lines(right))
    merged = newest_lines(left + right)
    sent = on_left.count(line => not on_right.has(line))
    gained = merged.count(line => not on_left.has(line))
    given = merged.count(line => not on_right.has(line))

    ending = "unresolved=0 sent={sent} received={gained} corrected={gained} peer_corrected={given}"
    expect send("left", "REPAIR").ends_with(ending)
    expect_both_to_hold(merged)
  })
}

test "replicas can repair each other at once, while a write arrives" {
  with_pair(() => {
    load("left", ["PUT a 2 x", "PUT b 1 x"])
    load("right", ["PUT a 1 y", "PUT b 2 y"])
    calls = [("left", "REPAIR"), ("right", "REPAIR"), ("writer", "DEL b 3")]
    replies = simulate(only: [], () => tasks.map(calls, ((name, request)) => send(name, request)))

    expect replies.all(reply => reply.starts_with("OK "))
    expect send("left", "GET b") == "OK 1\nDEL b 3"
    expect send("right", "GET a") == "OK 1\nPUT a 2 x"
  })
}

test "whatever fails, a confirmed repair is kept, and a broken one can be finished" {
  with_pair(() => {
    load("left", ["DEL a 2", "PUT b 1 stale"])
    load("right", ["PUT a 1 stale", "PUT b 2 fresh"])
    reply = simulate(() => send("operator", "REPAIR"))

    main_host().start()  // If the right replica was killed, `simulate` leaves it down.
    connect_to("left", 8090)
    connect_to("right", 9000)
    if not reply.starts_with("OK ") { expect send("left", "REPAIR").starts_with("OK ") }
    expect_both_to_hold(["DEL a 2", "PUT b 2 fresh"])
  })
}

test "a replica with a full disk can hand its records over, but confirms no correction" {
  with_left(() => {
    load("left", ["PUT a 1 x"])
    set_disk_fault(:full)
    _ = send("caller", "BEGIN 0:0000000000000000")
    expect send("caller", "SWAP 0 *") == "OK 1\nPUT a 1 x"

    listen_at("peer", 9000)
    _ = write_bytes("left", "REPAIR\n", 1s)
    _ = write_bytes("peer", "OK 1:0000000000000001\nOK 1\nDEL a 2\n", 1s)
    expect write_bytes("left", "", 10s).bytes() == "ERR not_saved\n"
    expect send("reader", "GET a") == "OK 1\nPUT a 1 x"

    _ = send("later", "BEGIN 0:0000000000000000")
    expect send("later", "SWAP 0 *") == "OK 1\nPUT a 1 x"
  })
}

test "a repair needs a peer that's set" {
  with_server(() => { expect send("left", "REPAIR") == "ERR no_peer" })
}

test "a peer that's down or silent fails the repair" {
  with_left(() => {
    if each(true, false) { listen_at("peer", 9000) }
    expect send("left", "REPAIR") == "ERR peer_failed"
    expect send("left", "GET a") == "OK 0"
  })
}

test "a peer that refuses or talks nonsense fails the repair" {
  with_left(() => {
    listen_at("peer", 9000)
    _ = write_bytes("left", "REPAIR\n", 1s)
    expect write_bytes("peer", "", 1s).bytes() == "BEGIN 0:0000000000000000\n"
    _ = write_bytes("peer", each("ERR busy\n", "OK what\n", "OK 1:0000000000000001\nOK 257\n"), 1s)
    expect write_bytes("left", "", 1s).bytes() == "ERR peer_failed\n"
  })
}

// Sends a reply as the peer, and returns the caller's next request.
fn answer(reply: Str) -> Text { send("peer", reply) }

// Starts a REPAIR, and returns its BEGIN.
fn start_repair() -> Text {
  listen_at("peer", 9000)
  _ = write_bytes("left", "REPAIR\n", 1s)
  heard("peer")
}

// The keys a, b and c are in the ranges c*, 3* and 2*.
test "a swap's reply is only saved if all of its records are from the swapped ranges" {
  with_left(() => {
    load("left", ["PUT a 1 x", "PUT b 1 x"])
    theirs: List<Text> = ["PUT a 1 x", "PUT b 2 y"]
    _ = start_repair()
    _ = answer("OK {state_of(theirs).summary(ranges.root).text()}")
    expect answer("OK {parts_of(theirs, "*")}") == "SWAP 1 3*\nPUT b 1 x"

    if each(true, false) {
      expect answer("OK 1\nPUT b 2 y") == "END"
      expect send("reader", "GET b") == "OK 1\nPUT b 2 y"
      return
    }

    stray = each("PUT a 9 stray", "DEL a 9", "PUT c 1 stray")
    expect answer(each("OK 1\n{stray}", "OK 2\nPUT b 2 y\n{stray}", "OK 2\n{stray}\nPUT b 2 y"))
      == ""
    expect heard("left") == "ERR peer_failed"
    expect send("reader", "GET a\nGET b\nGET c") == "OK 1\nPUT a 1 x\nOK 1\nPUT b 1 x\nOK 0"
  })
}

test "an older record in a swap's reply is received, and corrects nothing" {
  with_left(() => {
    load("left", ["DEL a 2"])
    _ = start_repair()
    expect answer("OK 1:0000000000000001") == "SWAP 1 *\nDEL a 2"
    expect answer("OK 1\n{each("PUT a 1 old", "PUT a 2 tied", "DEL a 2")}") == "END"
    _ = answer("OK compared=1 matched=0 unresolved=0 sent=1 received=1 corrected=1")
    expect heard("left")
      == "OK compared=1 matched=0 unresolved=0 sent=1 received=1 corrected=0 peer_corrected=1"
    expect send("reader", "GET a") == "OK 1\nDEL a 2"
  })
}

test "a repair that breaks off keeps its corrections, and reports no success" {
  with_left(() => {
    _ = start_repair()
    expect answer("OK 1:0000000000000001") == "SWAP 0 *"
    expect answer("OK 1\nPUT a 1 x") == "END"
    _ = answer(each("ERR no_session", "OK done"))
    expect heard("left") == "ERR peer_failed"
    expect send("reader", "GET a") == "OK 1\nPUT a 1 x"
  })
}

test "a repair waits 30 s for its peer, and counts as a session meanwhile" {
  with_left(() => {
    for i in 0..7 { _ = send("caller-{i}", "BEGIN 0:0000000000000000") }
    _ = start_repair()
    expect send("late", each("BEGIN 0:0000000000000000", "REPAIR")) == "ERR busy"

    wait(26s)
    expect heard("left") == ""
    wait(3s)
    expect heard("left") == "ERR peer_failed"
    expect send("late", "BEGIN 0:0000000000000000") == "OK 0:0000000000000000"
  })
}

test "a repair is cut off after half an hour, though its peer keeps talking" {
  with_left(() => {
    _ = start_repair()
    expect answer("OK 100:0000000000000001") == "SWAP 0 *"
    _ = write_bytes("peer", "OK 100\n", 1s)
    for i in 0..71 { _ = write_bytes("peer", "PUT k{i} 1 v\n", 25s) }
    expect heard("left") == ""

    _ = write_bytes("peer", "PUT last 1 v\n", 25s)
    expect heard("left") == "ERR peer_failed"
    expect send("reader", "SUM *") == "OK 0:0000000000000000"
  })
}
