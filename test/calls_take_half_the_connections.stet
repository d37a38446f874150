// Clients' SYNCs and REPAIRs may take half of a replica's connections, rounded up, and no more. A
// free port is in PORT.
import net
import random
import settings
import tasks
import ./replicas { Client }

table Replica | memory: Setting | connections: Int | calls: Int {
  one         | "64M"           | 1                | 1
  two         | "96M"           | 2                | 1
  three       | "128M"          | 3                | 2
  seven       | "256M"          | 7                | 4
  eight       | "288M"          | 8                | 4
  thirteen    | "448M"          | 13               | 7
}

fn main() {
  port = settings.port("PORT") else panic("PORT isn't set")
  check_seven_syncs(port, port + 1)

  var rng = random.new(1)
  for size in Replica.all {
    for has_schedule in [false, true] { check_drawn_calls(port, size, has_schedule, edit rng) }
  }
}

// 256 MB has room for seven connections.
fn check_seven_syncs(port: net.Port, peer: net.Port) {
  server = replicas.start(port, peer_port: peer, memory: "256M")
  peer_server = replicas.start(peer, peer_port: port, memory: "4G")
  replicas.write(port, 1, _ => "PUT pear 1 green")
  replicas.freeze(peer_server)

  waiting = List.filled_by(4, _ => start_call(port, "SYNC"))
  for _ in 0..3 {
    var refused = start_call(port, "SYNC")
    refused.expect_lines("ERR busy")
  }

  var client = Client(port)
  client.check("REPAIR", "ERR busy")
  client.check("REPAIR nowhere:1", "ERR no_peer")
  client.check("GET pear", "OK 1\nPUT pear 1 green")
  client.check("STATUS", "OK 1\n127.0.0.1:{peer} last=none age=never")

  replicas.thaw(peer_server)
  for i, caller in take waiting {
    var first_come = caller
    given = if i == 0 { 1 } else { 0 }
    first_come.expect_lines("OK 1\n127.0.0.1:{peer} OK corrected=0 peer_corrected={given}")
  }

  client.check("SYNC", "OK 1\n127.0.0.1:{peer} OK corrected=0 peer_corrected=0")
  replicas.discard(server, port)
  replicas.discard(peer_server, peer)
}

// Whatever the calls are, the first half wait, and each other connection is refused one and served.
// Calls that have ended, and the schedule's, take no place.
fn check_drawn_calls(port: net.Port, size: Replica, has_schedule: Bool, edit rng: random.Rng) {
  peer = port + 1
  peer_server = replicas.start(peer, peer_port: port)
  server = replicas.start_in_set(port, [peer], size.memory, has_schedule)
  requests: List<Text> = ["SYNC", "REPAIR", "REPAIR 127.0.0.1:{peer} a*"]
  var clients = List.filled_by(size.connections, _ => Client(port, timeout: 20s))
  for _ in 0..2 {
    replicas.freeze(peer_server)
    _ = tasks.sleep(if has_schedule { 1200ms } else { 0s })

    sent = List.filled_by(size.connections, _ => copy requests[rng.below(requests.size)])
    for i in 0..size.calls { clients[i].send("{sent[i]}\n") }
    _ = tasks.sleep(200ms)
    for i in size.calls..size.connections {
      clients[i].check("{sent[i]}\nGET pear", "ERR busy\nOK 0")
    }

    replicas.thaw(peer_server)
    for i in 0..size.calls {
      if not clients[i].read_line().starts_with("OK ") { panic("a call within the limit failed") }
      if sent[i] == "SYNC" { _ = clients[i].read_line() }
    }
  }

  replicas.discard(server, port)
  replicas.discard(peer_server, peer)
}

// Gives the replica time to read it, so that calls arrive in order. It won't wait out a frozen
// peer.
fn start_call(port: net.Port, request: Str) -> Client {
  var caller = Client(port, timeout: 20s)
  caller.send("{request}\n")
  _ = tasks.sleep(100ms)
  caller
}
