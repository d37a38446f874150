// Runs rounds among three built replicas, with the largest records and with little memory.
import tasks
import ./support/clients { Client }
import ./support/loads { largest_record, Load }
import ./support/replicas { expect_equal_tables, Replica, Setup }

const all_three: List<Int> = [0, 1, 2]

fn main() {
  check_largest_records()
  check_full_replica()
  check_running_out_of_memory()
}

fn start_member(number: Int, memory: Setting? = none) -> Replica {
  Setup { number, peers: all_three, memory }.start()
}

// Each has a full batch of its own, and all three run a round at once.
fn check_largest_records() {
  set = all_three.map(number => start_member(number))
  for number, replica in set {
    replica.write(256, i => largest_record(256 * number + i, "v"))
  }

  replies = tasks.map(all_three, number => set[number].ask("SYNC"))
  if replies.any(reply => reply != "OK 3") { panic("a round was incomplete") }
  if not set[0].sum().starts_with("OK 768:") { panic("records are missing") }
  for peer in set[1..] { expect_equal_tables(set[0], peer) }
}

// It refills both peers by SYNC, and after a restart by its schedule.
fn check_full_replica() {
  load = Load { value_size: 65_536, rows: 1_024, max_batch: 15 }
  var replica = start_member(0, load.memory)
  _ = load.fill(replica)

  var peers = all_three[1..].map(number => start_member(number))
  if replica.ask("SYNC") != "OK 3" { panic("a full replica's round was incomplete") }
  for peer in peers { expect_equal_tables(replica, peer) }

  peers.clear()
  replica.setup.has_schedule = true
  replica.restart()
  peers = all_three[1..].map(number => start_member(number))
  var operator = replica.connect()
  for peer in peers {
    wait_for(edit operator, "STATUS", "{peer.address()} last=ok")
  }

  for peer in peers { expect_equal_tables(replica, peer) }
}

// The small replica runs out of memory amid the large one's rows, and still has to repair with the
// other.
fn check_running_out_of_memory() {
  (large, other) = (start_member(1), start_member(2))
  large.write(256, i => largest_record(i, "v"))

  // It only has room for one connection, so it doesn't list itself.
  small = Setup { number: 0, peers: [1, 2], memory: "16M", has_schedule: true }.start()
  var operator = small.connect()
  wait_for(edit operator, "STATUS", "{large.address()} last=peer_failed age=never")
  reply = operator.ask_for_lines("SYNC")
  if not reply.contains("{large.address()} ERR peer_failed\n{other.address()} OK ") {
    panic("the round didn't go on")
  }

  other.write(1, _ => "PUT kiwi 1 new")
  wait_for(edit operator, "GET kiwi", "PUT kiwi 1 new")
}

fn wait_for(edit client: Client, request: Str, wanted: Str) {
  began = Clock.monotonic()
  while not client.ask_for_lines(request).contains(wanted) {
    if Clock.monotonic() - began > 2m { panic("the schedule didn't get there") }
    _ = tasks.sleep(100ms)
  }
}
