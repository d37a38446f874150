// Sessions that give way. A scene has no memory limit, so the shortage here is simulated, and
// outlasts them. The scripts test/sessions_give_way_* show that the client is then served.
import runtime
import tasks
import server/scenarios { checkpoint, listen_at, write_bytes }
import ../scenes { bare, begin_empty, heard, only_b, send, with_replicas }

with scenarios

test "a call that gives way keeps its corrections, fails as the peer's would, and says why" {
  with_replicas([bare(:a, only_b)], () => {
    listen_at("peer", 9000)
    (request, reply) =
      each(("REPAIR", "ERR peer_failed"), ("SYNC", "INCOMPLETE 1\n127.0.0.1:9000 ERR peer_failed"))
    _ = write_bytes("a", "{request}\n", 1s)
    _ = heard("peer")
    expect send("peer", "OK 1:0000000000000001\nOK 1\nPUT a 1 x") == "SWAP 0 *\nEND"

    since = checkpoint()
    runtime.simulate_memory_shortage(true)
    _ = send("writer", "PUT b 1 y")
    expect heard("a") == reply
    expect since.was_logged("short of memory, so the session gave way")
    expect send("a", "GET a\nSTATUS")
      == "OK 1\nPUT a 1 x\nOK 1\n127.0.0.1:9000 last=peer_failed age=never"
  })
}

test "when several writers are refused at once, just the sessions with stale views end" {
  with_replicas([bare(:a, only_b)], () => {
    for name in ["stale-0", "stale-1"] { _ = send(name, begin_empty) }
    expect send("writer", "PUT a 1 x") == "OK 1"
    _ = send("fresh", begin_empty)

    since = checkpoint()
    runtime.simulate_memory_shortage(true)
    replies = simulate(only: [], () => tasks.map_index(3, i => send("writer-{i}", "PUT k{i} 1 v")))
    expect replies.all(reply => reply == "ERR not_saved")
    for name in ["stale-0", "stale-1"] { expect write_bytes(name, "", 1s).is_closed() }
    expect since.was_logged("can't finish a peer's repair: this replica is short of memory")
    expect send("fresh", "SWAP 0 *") == "OK 1\nPUT a 1 x"
  })
}
