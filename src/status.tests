import server/scenarios { listen_at, move_clock, set_disk_fault, wait, write_bytes }
import ./fruit { fruit_on }
import ./scenes { all_three, ask, bare, begin_empty, empty_sum, heard, only_b, open_sessions, send }
import ./scenes { stop, with_replicas }

with scenarios

const empty_report = "OK compared=1 matched=1 unresolved=0 sent=0 received=0 corrected=0"

test "an age is rounded up to whole seconds" {
  started = Clock.monotonic()
  (elapsed, age) = each((1us, 1), (1s, 1), (1s + 1us, 2), (24h, 86_400))
  expect Standing { last: :ok, latest_start: started }.text(started + elapsed)
    == "last=ok age={age}"
}

test "a success that left records out is the last call, and keeps the age as it was" {
  var history = CallHistory()
  started = Clock.monotonic()
  history.note_partial_success("b")
  expect history.standing("b").text(started) == "last=ok age=never"

  history.note_success("b", started)
  history.note_failure("b", :busy)
  history.note_partial_success("b")
  expect history.standing("b").text(started + 9s) == "last=ok age=9"
}

test "STATUS has each peer's last word and the age of its last success, until a restart" {
  with_replicas([], () => {
    (a, b) = (fruit_on(:a).start_as_command(), fruit_on(:b).start_as_command())
    bare(:c, all_three).start()
    untried = "OK 3 / A last=none age=never / B last=none age=never / C last=none age=never"
    expect ask("a", "REPAIR\nREPAIR localhost:9000") == "ERR which_peer / ERR no_peer"
    expect ask("a", "STATUS") == untried

    expect ask("a", "REPAIR 127.0.0.1:8090") == "ERR own_peer"
    expect ask("a", "REPAIR 127.0.0.1:9000").starts_with("OK ")
    expect ask("a", "STATUS")
      == "OK 3 / A last=own_peer age=never / B last=ok age=1 / C last=none age=never"
    expect ask("b", "STATUS") == untried  // It took a call, and made none.

    stop(b)
    wait(3s)
    move_clock(each(0s, -1h, 1h))
    expect ask("a", "REPAIR 127.0.0.1:9000") == "ERR peer_failed"
    expect ask("a", "STATUS")
      == "OK 3 / A last=own_peer age=never / B last=peer_failed age=4 / C last=none age=never"

    stop(a)
    bare(:a, all_three).start()
    expect ask("a", "STATUS") == untried
  })
}

test "STATUS works with no peers, and not inside a session" {
  with_replicas([bare(:a)], () => {
    expect ask("a", "STATUS") == "OK 0"
    _ = send("a", begin_empty)
    expect ask("a", "STATUS") == "ERR in_session"
  })
}

// Has A call B, whose end of that call the test plays on the connection `peer`.
fn start_call(operator: Str, peer: Str) {
  listen_at(peer, 9000)
  _ = write_bytes(operator, "REPAIR\n", 10ms)
  expect heard(peer) == begin_empty
}

fn finish_call(peer: Str) { _ = write_bytes(peer, "{empty_sum}\n{empty_report}\n", 1s) }

test "an age counts from the start of a call, and the latest start stands when calls overlap" {
  with_replicas([bare(:a, only_b)], () => {
    start_call("first", "first peer")
    wait(10s)
    start_call("second", "second peer")
    wait(5s)
    expect ask("a", "STATUS") == "OK 1 / B last=none age=never"

    finish_call("second peer")
    expect ask("a", "STATUS") == "OK 1 / B last=ok age=6"

    if each(true, false) {
      finish_call("first peer")
      expect ask("a", "STATUS") == "OK 1 / B last=ok age=6"
    } else {
      _ = write_bytes("first peer", "ERR busy\n", 10ms)
      expect ask("a", "STATUS") == "OK 1 / B last=peer_failed age=6"
    }
  })
}

test "a call that finds eight sessions running is the last one too" {
  with_replicas([bare(:a, only_b)], () => {
    open_sessions(8)
    expect ask("a", "REPAIR\nSTATUS") == "ERR busy / OK 1 / B last=busy age=never"
  })
}

test "a call whose corrections aren't saved is no success, and still closes REPAIR's connection" {
  with_replicas([bare(:a, only_b), fruit_on(:b)], () => {
    set_disk_fault(:full)
    reply = write_bytes("a", "REPAIR 127.0.0.1:9000\nSTATUS\n", 10s)
    expect reply.bytes() == "ERR not_saved\n" and reply.is_closed()

    expect ask("later", "STATUS") == "OK 1 / B last=not_saved age=never"
  })
}
