// Clients' SYNCs and REPAIRs may take half of a replica's connections, rounded up, and no more. A
// free port is in PORT.
import net
import settings
import tasks
import ./replicas { Client }

fn main() {
  port = settings.port("PORT") else panic("PORT isn't set")
  check_seven_syncs(port, port + 1)
}

// 256 MB has room for seven connections.
fn check_seven_syncs(port: net.Port, peer: net.Port) {
  server = replicas.start(port, peer_port: peer, memory: "256M")
  peer_server = replicas.start(peer, peer_port: port, memory: "4G")
  replicas.write(port, 1, _ => "PUT pear 1 green")
  replicas.freeze(peer_server)

  waiting = List.filled_by(4, _ => start_call(port, "SYNC"))
  for _ in 0..3 {
    var refused = start_call(port, "SYNC")
    refused.expect_lines("ERR busy")
  }

  var client = Client(port)
  client.check("REPAIR", "ERR busy")
  client.check("REPAIR nowhere:1", "ERR no_peer")
  client.check("GET pear", "OK 1\nPUT pear 1 green")
  client.check("STATUS", "OK 1\n127.0.0.1:{peer} last=none age=never")

  replicas.thaw(peer_server)
  for i, caller in take waiting {
    var first_come = caller
    given = if i == 0 { 1 } else { 0 }
    first_come.expect_lines("OK 1\n127.0.0.1:{peer} OK corrected=0 peer_corrected={given}")
  }

  client.check("SYNC", "OK 1\n127.0.0.1:{peer} OK corrected=0 peer_corrected=0")
  replicas.discard(server, port)
  replicas.discard(peer_server, peer)
}

// Gives the replica time to read it, so that calls arrive in order. It won't wait out a frozen
// peer.
fn start_call(port: net.Port, request: Str) -> Client {
  var caller = Client(port, timeout: 20s)
  caller.send("{request}\n")
  _ = tasks.sleep(100ms)
  caller
}
