// Calling one of several peers.
import server/scenarios { checkpoint, run_command }
import ./fruit { fruit_on, fruit_report, fruit_trio }
import ./scenes { all_three, bare, begin_empty, only_b, send, with_replicas }

with scenarios

test "REPAIR calls just the peer that it names, and a refusal leaves the connection open" {
  with_replicas(fruit_trio, () => {
    expect send("a", "REPAIR") == "ERR which_peer"
    expect send("a", "REPAIR localhost:9000") == "ERR no_peer"
    expect send("a", "REPAIR 127.0.0.1:09000") == "ERR no_peer"

    since = checkpoint()
    expect send("a", "REPAIR 127.0.0.1:8090") == "ERR own_peer"
    expect since.was_logged("it is this replica (--peer 127.0.0.1:8090)")
    expect send("a", "REPAIR 127.0.0.1:9000") == fruit_report
    expect send("c", "SUM *") == "OK 2:e547bd63e43e50e3"
  })
}

test "a name has to be in the list, even with one peer or none" {
  with_replicas([bare(:a, each("", only_b))], () => {
    expect send("a", "REPAIR 127.0.0.1:9001") == "ERR no_peer"
    expect send("a", each("REPAIR ", "REPAIR 127.0.0.1:9000 now")) == "ERR malformed"
  })
}

fn numbered_peers(count: Size) -> Text {
  List.filled_by(count, i => "--peer 127.0.0.1:{9000 + i}").join(" ")
}

test "eight peers work, and so do two spellings of one address" {
  with_replicas([], () => {
    other = each("localhost:9000", "127.0.0.1:09000")
    fruit_on(:a, "{numbered_peers(7)} --peer {other}").start()
    fruit_on(:b).start()
    expect send("a", "REPAIR {other}") == fruit_report
    expect send("a", "REPAIR 127.0.0.1:9000").starts_with("OK compared=1 matched=1 ")
  })
}

test "a ninth peer, the same one twice or a bad one is a usage error" {
  with_replicas([], () => {
    (flags, message) = each(
      (numbered_peers(9), "up to 8 times"),
      ("{numbered_peers(3)} --peer 127.0.0.1:9000", "given twice"),
      ("--peer 127.0.0.1", "has to be HOST:PORT"),
    )
    result = run_command("--listen 127.0.0.1:8090 {flags}")
    expect result.exit_code == 2 and result.stdout == "" and result.stderr.contains(message)
  })
}

test "a named REPAIR is refused inside a session" {
  with_replicas([bare(:a, all_three)], () => {
    _ = send("a", begin_empty)
    expect send("a", "REPAIR 127.0.0.1:8090") == "ERR in_session"
  })
}
