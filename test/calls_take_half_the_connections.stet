// Clients' SYNCs and REPAIRs may take half of a replica's connections, rounded up, and no more.
import random
import tasks
import ./support/clients { Client }
import ./support/pairs { Pair }
import ./support/replicas { Replica, Setup }

table Capacity | memory: Setting | connections: Int | calls: Int {
  one          | "64M"           | 1                | 1
  two          | "96M"           | 2                | 1
  three        | "128M"          | 3                | 2
  seven        | "256M"          | 7                | 4
  eight        | "288M"          | 8                | 4
  thirteen     | "448M"          | 13               | 7
}

fn main() {
  check_seven_syncs()

  var rng = random.new(1)
  for size in Capacity.all {
    for has_schedule in [false, true] { check_drawn_calls(size, has_schedule, edit rng) }
  }
}

// 256 MB has room for seven connections.
fn check_seven_syncs() {
  pair = Pair("256M")
  peer_name = pair.peer.address()
  pair.replica.write(1, _ => "PUT pear 1 green")
  pair.peer.freeze()

  waiting = List.filled_by(4, _ => start_sync(pair.replica))
  for _ in 0..3 {
    var refused = start_sync(pair.replica)
    refused.expect_lines("ERR busy")
  }

  var client = pair.replica.connect()
  client.check("REPAIR", "ERR busy")
  client.check("REPAIR nowhere:1", "ERR no_peer")
  client.check("GET pear", "OK 1\nPUT pear 1 green")
  client.check("STATUS", "OK 1\n{peer_name} last=none age=never")

  pair.peer.thaw()
  for i, caller in take waiting {
    var first_come = caller
    given = if i == 0 { 1 } else { 0 }
    first_come.expect_lines("OK 1\n{peer_name} OK corrected=0 peer_corrected={given}")
  }

  client.check("SYNC", "OK 1\n{peer_name} OK corrected=0 peer_corrected=0")
}

// Whatever the calls are, the first half wait, and each other connection is refused one and served.
// Calls that have ended, and the schedule's, take no place.
fn check_drawn_calls(size: Capacity, has_schedule: Bool, edit rng: random.Rng) {
  peer = replicas.start_peer(memory: none)
  replica = Setup { memory: size.memory, has_schedule }.start()
  requests: List<Text> = ["SYNC", "REPAIR", "REPAIR {peer.address()} a*"]
  var clients = List.filled_by(size.connections, _ => replica.connect(timeout: 20s))
  for _ in 0..2 {
    peer.freeze()
    _ = tasks.sleep(if has_schedule { 1200ms } else { 0s })

    sent = List.filled_by(size.connections, _ => copy requests[rng.below(requests.size)])
    for i in 0..size.calls { clients[i].send(sent[i]) }
    _ = tasks.sleep(200ms)
    for i in size.calls..size.connections {
      clients[i].check("{sent[i]}\nGET pear", "ERR busy\nOK 0")
    }

    peer.thaw()
    for i in 0..size.calls {
      if not clients[i].read_line().starts_with("OK ") { panic("a call within the limit failed") }
      if sent[i] == "SYNC" { _ = clients[i].read_line() }
    }
  }
}

// Gives the replica time to read it, so that calls arrive in order. It won't wait out a frozen
// peer.
fn start_sync(replica: Replica) -> Client {
  var caller = replica.connect(timeout: 20s)
  caller.send("SYNC")
  _ = tasks.sleep(100ms)
  caller
}
