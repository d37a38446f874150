// Repair sessions, in which the test plays the calling peer.
import tasks
import server/scenarios { close, set_disk_fault, wait, write_bytes }
import ./fruit { pear_sum }
import ./samples { parts_of, range, state_of }
import ./scenes { begin_empty, empty_sum, open_sessions, send, with_server }

with scenarios

test "a session's view stays as it began while writes arrive" {
  with_server(() => {
    expect send("writer", "PUT a 1 x") == "OK 1"
    expect send("peer", begin_empty) == send("writer", "SUM *")
    expect send("writer", "BATCH 2\nDEL a 2\nPUT b 1 y") == "OK 2"

    expect send("peer", "SPLIT * {parts_of([], "*")}") == "OK {parts_of(["PUT a 1 x"], "*")}"
    expect send("peer", "END")
      == "OK compared=17 matched=15 unresolved=1 sent=0 received=0 corrected=0"
    expect send("peer", "GET a") == "OK 1\nDEL a 2"
  })
}

test "a request at the wrong time is refused, and the connection goes on" {
  with_server(() => {
    expect send("peer", "END") == "ERR no_session"
    expect send("peer", begin_empty) == empty_sum
    expect send("peer", begin_empty) == "ERR in_session"
    expect send("peer", "GET a") == "ERR in_session"
    expect send("peer", "SPLIT * {parts_of([], "*")}") == "ERR not_open"
    expect send("peer", "END")
      == "OK compared=1 matched=1 unresolved=0 sent=0 received=0 corrected=0"
  })
}

test "a step with a bad summary is malformed" {
  with_server(() => {
    request =
      each("BEGIN 1", "BEGIN 1:00", "BEGIN -1:0000000000000000", "SPLIT * 0:0000000000000000")
    expect send("peer", request) == "ERR malformed"
  })
}

// The keys a, b and c are in the ranges c*, 3* and 2*.
test "a peer swaps the rows and markers that differ, and gets a report" {
  with_server(() => {
    expect send("writer", "BATCH 3\nPUT a 1 same\nPUT b 1 stale\nDEL c 2") == "OK 3"
    theirs: List<Text> = ["PUT a 1 same", "PUT b 2 fresh", "PUT c 1 stale"]
    _ = send("peer", "BEGIN {state_of(theirs).summary(range("*")).text()}")
    _ = send("peer", "SPLIT * {parts_of(theirs, "*")}")

    expect send("peer", "SWAP 1 c*\nPUT a 9 refused") == "ERR not_open"
    expect send("peer", "SWAP 2 2* 3*\nPUT b 2 fresh\nPUT c 1 stale") == "OK 1\nDEL c 2"
    expect send("peer", "END")
      == "OK compared=17 matched=14 unresolved=0 sent=1 received=2 corrected=1"
    expect send("reader", "GET a\nGET b\nGET c")
      == "OK 1\nPUT a 1 same\nOK 1\nPUT b 2 fresh\nOK 1\nDEL c 2"
  })
}

test "a repair doesn't undo a write that arrived during its session" {
  with_server(() => {
    expect send("writer", "BATCH 2\nPUT a 1 x\nPUT b 1 x") == "OK 2"
    _ = send("peer", begin_empty)
    latest = each("DEL a 3", "PUT a 3 z")
    expect send("writer", "BATCH 2\n{latest}\nPUT b 2 later") == "OK 2"

    expect send("peer", "SWAP 1 *\nPUT a 2 y") == "OK 1\nPUT b 1 x"
    expect send("peer", "END").ends_with("sent=1 received=1 corrected=0")
    expect send("reader", "GET a") == "OK 1\n{latest}"
  })
}

test "a record from outside the swapped ranges is malformed" {
  with_server(() => {
    expect send("writer", "PUT a 1 x") == "OK 1"
    _ = send("peer", "{begin_empty}\nSPLIT * {parts_of([], "*")}")
    expect send("peer", "SWAP 1 c*\nPUT b 1 y") == "ERR malformed"
    expect send("reader", "GET b") == "OK 0"
  })
}

test "a refused swap's records are still checked, and none is saved" {
  with_server(() => {
    is_in_session = each(false, true)
    if is_in_session { expect send("peer", begin_empty) == empty_sum }

    refusal: Text = if is_in_session { "ERR not_open" } else { "ERR no_session" }
    expect send("peer", "SWAP 1 0*\nPUT plum 1 ripe") == refusal
    reply = write_bytes("peer", "SWAP 1 0*\nPUT pear 1 green\n", 1s)
    expect reply.bytes() == "ERR malformed\n" and reply.is_closed()
    expect send("reader", "SUM *") == empty_sum
  })
}

test "a server whose disk is full answers a swap, and fails at the END" {
  with_server(() => {
    expect send("writer", "PUT pear 1 green") == "OK 1"
    set_disk_fault(:full)

    expect send("peer", "BEGIN 1:b71b0372f85569e4") == pear_sum
    expect send("peer", "SWAP 1 *\nPUT plum 1 ripe") == "OK 1\nPUT pear 1 green"
    reply = write_bytes("peer", "END\n", 10s)
    expect reply.bytes() == "ERR not_saved\n" and reply.is_closed()
    expect send("reader", "GET plum") == "OK 0"
  })
}

test "when two peers and a writer act at once, the newest record stays and is counted once" {
  with_server(() => {
    expect send("writer", "PUT a 1 x") == "OK 1"
    session = "{begin_empty}\nSWAP 1 *\nDEL a 3\nEND"
    requests: List<Text> = [session, session, "PUT a 2 y"]
    replies = simulate(only: [], () => tasks.map_index(3, i => send("client-{i}", requests[i])))

    expect replies.count(reply => reply.ends_with("corrected=1")) == 1
    expect send("reader", "GET a") == "OK 1\nDEL a 3"
    expect send("reader", "SUM *") == "OK {state_of(["DEL a 3"]).summary(range("*")).text()}"
  })
}

test "a ninth session has to wait until one ends or hangs up" {
  with_server(() => {
    open_sessions(8)
    expect send("late", begin_empty) == "ERR busy"
    expect send("late", "GET a") == "OK 0"

    if each(true, false) { close("caller-0") } else { _ = send("caller-0", "END") }
    wait(1s)
    expect send("late", begin_empty) == empty_sum
  })
}

test "a session is cut off after half an hour, however active it is" {
  with_server(() => {
    _ = send("peer", begin_empty)
    for _ in 0..35 {
      wait(50s)
      expect send("peer", "SWAP 0 *") == "ERR not_open"
    }

    wait(50s)
    expect write_bytes("peer", "", 1s).is_closed()
  })
}

test "a swap may take minutes to arrive" {
  with_server(() => {
    _ = send("peer", "BEGIN 3:0000000000000001\nSWAP 3 *")
    for key in ["a", "b"] { expect send("peer", "PUT {key} 1 v") == "" }  // Each waits for 50 s.
    expect send("peer", "PUT c 1 v") == "OK 0"
    expect send("peer", "END").ends_with("received=3 corrected=3")
  })
}

test "a connection is closed after a minute of silence, in a session or not" {
  with_server(() => {
    expect send("peer", each(begin_empty, "SUM *")) == empty_sum
    expect not write_bytes("peer", "", 58s).is_closed()
    expect write_bytes("peer", "", 3s).is_closed()
  })
}
