// What rounds and STATUS promise about a whole set, while other rounds, writes and faults go on.
import tasks
import server/scenarios { becomes_true, connect_to, main_host, set_disk_fault, write_bytes }
import ./fruit { fruit_on }
import ./samples { newest_lines, Write }
import ./scenes { all_three, ask, bare, peer_flags, send, trio, with_replicas, Member, Setup }

with scenarios

data Replica { role: Role, writes: List<Write>, late_write: Write? }

type Role = syncs | serves | down

// It's a service, and has all of the set as its peers.
fn one_of(set: [Member], member: Member, rows: [Text]) -> Setup {
  Setup { member, flags: peer_flags(set), rows, runs_as: :service }
}

// Returns the name of a new connection to that replica.
fn connect(user: Str, number: Size) -> Text {
  connect_to("{user}-{number}", Member.all[number].port)
  "{user}-{number}"
}

// The replica that ran a round, and the peers that its reply lists as OK.
fn promised_by(runner: Size, reply: Str) -> List<Size> {
  var numbers: List<Size> = [runner]
  for number, member in Member.all {
    if reply.contains("\n{member.address} OK ") { numbers.push(number) }
  }

  numbers
}

// For each key in `due`, it has to hold the newest of those, or a write that's newer still.
fn expect_to_cover(number: Size, due: [Write], all_writes: [Write]) {
  if due.is_empty() { return }

  held = send(connect("reader", number), due.map(it => "GET k{it.key}").join("\n")).lines()
  for write in due {
    expect all_writes.any(
      other => held.has(other.line()) and newest_lines([write, other]) == [other.line()]
    )
  }
}

test "each round's replicas have the newest of what they had, whatever else goes on" (
  set: [Replica; 5],
) {
  with_replicas([], () => {
    var requests = List<(Size, Text, Text)>()
    for number, replica in set {
      if replica.role is :down { continue }

      one_of(Member.all, Member.all[number], replica.writes.map(write => write.line())).start()
      if replica.role is :syncs { requests.push((number, connect("operator", number), "SYNC")) }
      if replica.late_write is some(write) {
        requests.push((number, connect("writer", number), write.line()))
      }
    }

    replies = simulate(only: [], () => tasks.map(requests, ((_, name, line)) => send(name, line)))

    all_writes = set.flat_map(it => it.writes) + set.filter_map(it => it.late_write)
    running = set.count(it => it.role is not :down)
    for i, (runner, _, line) in requests {
      if line != "SYNC" { continue }

      promised = promised_by(runner, replies[i])
      expect promised.size == running
      expect replies[i].starts_with(if running == 5 { "OK 5\n" } else { "INCOMPLETE 5\n" })
      due = promised.flat_map(number => set[number].writes)
      for number in promised { expect_to_cover(number, due, all_writes) }
    }
  })
}

test "whatever fails, the replicas that a round lists as OK keep each other's records" {
  with_replicas(trio.map(member => one_of(trio, member, ["PUT k{Int(member)} 1 v"])), () => {
    operator = connect("operator", 0)
    promised = promised_by(0, simulate(() => send(operator, "SYNC")))

    main_host().start()  // `simulate` leaves down the replicas that it killed.
    for number in promised {
      reader = connect("reader", number)
      for source in promised {
        expect send(reader, "GET k{source}") == "OK 1\nPUT k{source} 1 v"
      }
    }
  })
}

test "a round passes on a peer's records while a writer's copies are still on their way to disk" {
  with_replicas([bare(:a, all_three), bare(:b, all_three), fruit_on(:c)], () => {
    set_disk_fault(:slow(2s))
    expect write_bytes(connect("writer", 0), "BATCH 2\nDEL pear 2\nPUT fig 1 dry\n", 10ms).bytes()
      == ""

    expect ask("a", "SYNC")
      == "OK 3 / A ERR own_peer / B OK corrected=0 peer_corrected=2 / C OK corrected=0 peer_corrected=0"
  })
}

test "STATUS doesn't vouch for a record that a peer has yet to save for another writer" {
  with_replicas([fruit_on(:a), bare(:b, all_three)], () => {
    set_disk_fault(:slow(2s))
    expect write_bytes(connect("writer", 1), "PUT pear 1 green\n", 10ms).bytes() == ""
    _ = write_bytes(connect("operator", 0), "SYNC\n", 10ms)

    expect becomes_true(10s, () => ask("a", "STATUS").contains("B last=ok"))
    expect ask("b", "GET pear") == "OK 1 / PUT pear 1 green"
  })
}
