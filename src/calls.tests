// Calling one of several peers.
import server/scenarios { checkpoint, run_command }
import ./scenes { send }
import ./trio { with_no_replicas, Member }

with scenarios

const fruit_report =
  "OK compared=1 matched=0 unresolved=0 sent=1 received=1 corrected=1 peer_corrected=1"

test "REPAIR calls just the peer that it names, and a refusal leaves the connection open" {
  with_no_replicas(() => {
    for member in Member.all { _ = member.start_with_fruit() }
    expect send("a", "REPAIR") == "ERR which_peer"
    expect send("a", "REPAIR localhost:7002") == "ERR no_peer"
    expect send("a", "REPAIR 127.0.0.1:07002") == "ERR no_peer"

    since = checkpoint()
    expect send("a", "REPAIR 127.0.0.1:7001") == "ERR own_peer"
    expect since.was_logged("it is this replica (--peer 127.0.0.1:7001)")
    expect send("a", "REPAIR 127.0.0.1:7002") == fruit_report
    expect send("c", "SUM *") == "OK 2:e547bd63e43e50e3"
  })
}

test "a name has to be in the list, even with one peer or none" {
  with_no_replicas(() => {
    _ = Member.a.start(each("", "--peer 127.0.0.1:7002"))
    expect send("a", "REPAIR 127.0.0.1:7003") == "ERR no_peer"
    expect send("a", each("REPAIR ", "REPAIR 127.0.0.1:7002 now")) == "ERR malformed"
  })
}

fn peer_flags(count: Size) -> Text {
  List.filled_by(count, i => "--peer 127.0.0.1:{7001 + i}").join(" ")
}

test "eight peers work, and so do two spellings of one address" {
  with_no_replicas(() => {
    other = each("localhost:7002", "127.0.0.1:07002")
    _ = Member.a.start_with_fruit("{peer_flags(7)} --peer {other}")
    _ = Member.b.start_with_fruit()
    expect send("a", "REPAIR {other}") == fruit_report
    expect send("a", "REPAIR 127.0.0.1:7002").starts_with("OK compared=1 matched=1 ")
  })
}

test "a ninth peer, the same one twice or a bad one is a usage error" {
  with_no_replicas(() => {
    (flags, message) = each(
      (peer_flags(9), "up to 8 times"),
      ("{peer_flags(3)} --peer 127.0.0.1:7002", "given twice"),
      ("--peer 127.0.0.1", "has to be HOST:PORT"),
    )
    result = run_command("--listen 127.0.0.1:7001 {flags}")
    expect result.exit_code == 2 and result.stdout == "" and result.stderr.contains(message)
  })
}

test "a named REPAIR is refused inside a session" {
  with_no_replicas(() => {
    _ = Member.a.start()
    _ = send("a", "BEGIN 0:0000000000000000")
    expect send("a", "REPAIR 127.0.0.1:7001") == "ERR in_session"
  })
}
