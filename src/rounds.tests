import net
import tasks
import server/scenarios { checkpoint, close, listen_at, set_disk_fault, write_bytes }
import ./fruit { fruit_on, fruit_trio, merged_sum, pear_sum, plum_sum }
import ./scenes { all_three, ask, bare, begin_empty, heard, in_short, load, only_a, open_sessions }
import ./scenes { send, sums, trio, with_replicas }

with scenarios

const without_b =
  "INCOMPLETE 3 / A ERR own_peer / B ERR peer_failed / C OK corrected=2 peer_corrected=0"

// B's port is left for the test.
const a_and_c = [fruit_on(:a), fruit_on(:c)]

test "a round brings all three into step, and the next one has nothing to do" {
  with_replicas(fruit_trio, () => {
    expect ask("a", "SYNC")
      == "OK 3 / A ERR own_peer / B OK corrected=1 peer_corrected=3 / C OK corrected=2 peer_corrected=1"
    expect sums(trio) == [merged_sum, merged_sum, merged_sum]
    expect ask("a", "SYNC")
      == "OK 3 / A ERR own_peer / B OK corrected=0 peer_corrected=0 / C OK corrected=0 peer_corrected=0"
  })
}

test "rounds on all three may overlap" {
  with_replicas(fruit_trio, () => {
    replies = simulate(only: [], () => tasks.map(trio, member => send(member.name, "SYNC")))
    expect replies.all(reply => reply.starts_with("OK 3\n"))
    expect sums(trio) == [merged_sum, merged_sum, merged_sum]
  })
}

test "a peer that's down doesn't keep the others apart, and the log and STATUS name it" {
  with_replicas(a_and_c, () => {
    since = checkpoint()
    expect ask("a", "SYNC") == without_b
    expect since.log_lines().count(line => line.contains("refused (--peer 127.0.0.1:9000)")) == 1
    expect ask("a", "STATUS")
      == "OK 3 / A last=own_peer age=never / B last=peer_failed age=never / C last=ok age=1"
  })
}

test "a round moves nothing to or from another table" {
  with_replicas(a_and_c, () => {
    fruit_on(:b, "{all_three} --table users").start()
    expect ask("a", "SYNC") == without_b.replace("peer_failed", "wrong_table")
    expect ask("b", "SUM *") == plum_sum
  })
}

test "a round needs a peer other than the replica itself" {
  with_replicas([], () => {
    (flags, expected) = each(("", "ERR no_peer"), (only_a, "INCOMPLETE 1 / A ERR own_peer"))
    bare(:a, flags).start()
    expect ask("a", "SYNC") == expected
    _ = send("a", begin_empty)
    expect ask("a", "SYNC") == "ERR in_session"
  })
}

// Plays B on this connection, for a call that finds the two tables equal.
fn match_as_b(connection: Str, peer_corrected: Int = 0) {
  begin = heard(connection)
  expect begin.starts_with("BEGIN ")
  expect send(connection, begin.replace("BEGIN", "OK")) == "END"
  _ = write_bytes(connection, "OK compared=1 corrected={peer_corrected}\n", 10ms)
}

test "a peer that stops after its first call is listed as failed" {
  with_replicas(a_and_c, () => {
    listen_at("as b", 9000)
    _ = write_bytes("a", "SYNC\n", 10ms)
    expect heard("as b") == "BEGIN 1:e0d2051699a557f7"
    expect send("as b", plum_sum) == "SWAP 1 *\nPUT pear 1 green"
    expect send("as b", "OK 1\nPUT plum 1 ripe") == "END"
    _ = write_bytes("as b", "OK compared=1 corrected=1\n", 0ms)
    close("as b")

    expect in_short(heard("a")) == without_b.replace("peer_corrected=0", "peer_corrected=1")
    expect ask("a", "SUM *") == merged_sum and ask("c", "SUM *") == merged_sum
  })
}

test "a peer is called again if the later one's records came in by another way" {
  with_replicas(a_and_c, () => {
    listen_at("as b", 9000)
    _ = write_bytes("a", "SYNC\n", 10ms)
    expect heard("as b") == "BEGIN 1:e0d2051699a557f7"
    load("writer", ["DEL pear 2", "PUT fig 1 dry"])
    expect send("as b", pear_sum) == "END"

    listen_at("b again", 9000)
    _ = write_bytes("as b", "OK compared=1 corrected=0\n", 10ms)
    expect heard("b again") == "BEGIN 2:e547bd63e43e50e3"
  })
}

test "a set that's in step gets one call each" {
  with_replicas(a_and_c, () => {
    expect ask("a", "SYNC") == without_b
    listen_at("as b", 9000)
    _ = write_bytes("a", "SYNC\n", 10ms)
    match_as_b("as b")
    expect heard("a").starts_with("OK 3\n")
  })
}

test "a SYNC waits for the round that's running, while other requests are served" {
  with_replicas(a_and_c, () => {
    for name in ["silent", "silent again"] { listen_at(name, 9000) }
    began = checkpoint().at
    expect write_bytes("a", "GET fig\nSYNC\n", 1s).bytes() == "OK 0\n"
    expect write_bytes("second", "SYNC\n", 1s).bytes() == ""

    expect ask("third", "STATUS")
      == "OK 3 / A last=own_peer age=never / B last=none age=never / C last=none age=never"
    expect ask("third", "GET pear") == "OK 1 / PUT pear 1 green"
    expect ask("third", "PUT pear 0 old\nREPAIR 127.0.0.1:8090") == "OK 0 / ERR own_peer"
    expect checkpoint().at - began < 3_000

    expect in_short(write_bytes("a", "", 50s).bytes().utf8_lossy().trim()) == without_b
    expect 30_000 <= checkpoint().at - began < 31_000
    expect in_short(write_bytes("second", "", 50s).bytes().utf8_lossy().trim())
      == without_b.replace("corrected=2", "corrected=0")
    expect 60_000 <= checkpoint().at - began < 62_000
    expect ask("second", "GET fig") == "OK 1 / PUT fig 1 dry"
  })
}

test "the connection stays open after a round that takes minutes" {
  with_replicas([], () => {
    ports: List<net.Port> = [7010, 7011, 7012, 7013, 7014, 7015, 7016, 7017]
    for port in ports { listen_at("silent-{port}", port) }
    bare(:a, ports.map(port => "--peer 127.0.0.1:{port}").join(" ")).start()
    expect write_bytes("a", "SYNC\n", 5m).bytes().starts_with("INCOMPLETE 8\n")
    expect not write_bytes("a", "", 55s).is_closed()
    expect ask("a", "GET pear") == "OK 0"
  })
}

test "each call of a round counts as a session" {
  with_replicas(fruit_trio, () => {
    open_sessions(8, reply: pear_sum)
    since = checkpoint()
    expect ask("a", "SYNC") == "INCOMPLETE 3 / A ERR busy / B ERR busy / C ERR busy"
    expect since.was_logged("eight sessions are running here (--peer 127.0.0.1:9001)")
  })
}

test "a round that can't save says so for each peer, and the connection stays open" {
  with_replicas([bare(:a, all_three), fruit_on(:b), fruit_on(:c)], () => {
    set_disk_fault(:full)
    expect ask("a", "SYNC") == "INCOMPLETE 3 / A ERR own_peer / B ERR not_saved / C ERR not_saved"
    expect ask("a", "GET plum") == "OK 0"
  })
}

test "a peer's counts are added up, however large" {
  with_replicas(a_and_c, () => {
    for name in ["as b", "b again"] { listen_at(name, 9000) }
    _ = write_bytes("a", "SYNC\n", 10ms)
    for name in ["as b", "b again"] { match_as_b(name, peer_corrected: Int.max_value()) }
    expect in_short(heard("a")).contains("B OK corrected=0 peer_corrected=18446744073709551614 ")
  })
}
