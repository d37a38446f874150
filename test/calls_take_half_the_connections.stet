// Clients' SYNCs and REPAIRs may take half of a replica's connections, rounded up, and no more.
import random
import tasks
import ./support/clients { Client }
import ./support/pairs { Pair }
import ./support/replicas { Replica, Setup }

table Capacity | memory: Setting | connections: Int | calls: Int {
  one          | "64M"           | 1                | 1
  two          | "96M"           | 2                | 1
  three        | "128M"          | 3                | 2
  seven        | "256M"          | 7                | 4
  eight        | "288M"          | 8                | 4
  thirteen     | "448M"          | 13               | 7
}

fn main() {
  check_seven_syncs()
  check_clients_that_hang_up()
  check_own_peer_without_room()

  var rng = random.new(1)
  for size in Capacity.all {
    for has_schedule in [false, true] { check_drawn_calls(size, has_schedule, edit rng) }
  }
}

// 256 MB has room for seven connections.
fn check_seven_syncs() {
  pair = Pair("256M")
  peer_name = pair.peer.address()
  pair.replica.write(1, _ => "PUT pear 1 green")
  pair.peer.freeze()

  waiting = List.filled_by(4, _ => start_sync(pair.replica))
  for _ in 0..3 {
    var refused = start_sync(pair.replica)
    refused.expect_lines("ERR busy")
  }

  var client = pair.replica.connect()
  client.check("REPAIR", "ERR busy")
  client.check("REPAIR nowhere:1", "ERR no_peer")
  client.check("GET pear", "OK 1\nPUT pear 1 green")
  client.check("STATUS", "OK 1\n{peer_name} last=none age=never")

  pair.peer.thaw()
  for i, caller in take waiting {
    var first_come = caller
    given = if i == 0 { 1 } else { 0 }
    first_come.expect_lines("OK 1\n{peer_name} OK corrected=0 peer_corrected={given}")
  }

  client.check("SYNC", "OK 1\n{peer_name} OK corrected=0 peer_corrected=0")
}

// 128 MB has room for two calls. Each still runs, and keeps its place until it ends.
fn check_clients_that_hang_up() {
  pair = Pair("128M")
  pair.replica.write(1, _ => "PUT pear 1 green")
  pair.peer.freeze()

  var hanging_up = List.filled_by(2, _ => start_sync(pair.replica))
  _ = tasks.sleep(200ms)
  hanging_up.clear()
  _ = tasks.sleep(1s)

  var client = pair.replica.connect()
  client.check("SYNC", "ERR busy")

  pair.peer.thaw()
  _ = tasks.sleep(2s)
  var reader = pair.peer.connect()
  reader.check("GET pear", "OK 1\nPUT pear 1 green")
  client.check("SYNC", "OK 1\n{pair.peer.address()} OK corrected=0 peer_corrected=0")
}

// 64 MB has room for one connection, so it can't take its own call and find out that it's its own.
fn check_own_peer_without_room() {
  replica = Setup { peers: [0], memory: "64M" }.start()
  var client = replica.connect()
  client.check("PUT pear 1 green", "OK 1")

  var second = replica.connect(timeout: 20s)
  second.expect_lines("ERR busy")
  second.expect_closed()

  client.check("REPAIR", "ERR peer_failed")
  client.check("SYNC", "INCOMPLETE 1\n{replica.address()} ERR peer_failed")
  client.check("GET pear", "OK 1\nPUT pear 1 green")
}

// Whatever the calls are, the first half wait, and each other connection is refused one and served.
// Calls that have ended, and the schedule's, take no place.
fn check_drawn_calls(size: Capacity, has_schedule: Bool, edit rng: random.Rng) {
  peer = replicas.start_peer(memory: none)
  replica = Setup { memory: size.memory, has_schedule }.start()
  requests: List<Text> = ["SYNC", "REPAIR", "REPAIR {peer.address()} a*"]
  var clients = List.filled_by(size.connections, _ => replica.connect(timeout: 20s))
  for _ in 0..2 {
    peer.freeze()
    _ = tasks.sleep(if has_schedule { 1200ms } else { 0s })

    sent = List.filled_by(size.connections, _ => copy requests[rng.below(requests.size)])
    for i in 0..size.calls { clients[i].send(sent[i]) }
    _ = tasks.sleep(200ms)
    for i in size.calls..size.connections {
      clients[i].check("{sent[i]}\nGET pear", "ERR busy\nOK 0")
    }

    peer.thaw()
    for i in 0..size.calls {
      if not clients[i].read_line().starts_with("OK ") { panic("a call within the limit failed") }
      if sent[i] == "SYNC" { _ = clients[i].read_line() }
    }
  }
}

// Gives the replica time to read it, so that calls arrive in order. It won't wait out a frozen
// peer.
fn start_sync(replica: Replica) -> Client {
  var caller = replica.connect(timeout: 20s)
  caller.send("SYNC")
  _ = tasks.sleep(100ms)
  caller
}
