// A replica whose memory is full has to hand over all of its rows in one repair, though the peer
// has rows that it can't take. A free port is in PORT.
import net
import settings
import ./replicas { ask }

data Load { memory: Setting, value_size: Int, batch_size: Int, peer_rows: Int }

fn main() {
  port = settings.port("PORT") else panic("PORT isn't set")
  loads: List<Load> = [Load { memory: "256M", value_size: 16_000, batch_size: 64, peer_rows: 200 }]
  for load in loads {
    for caller in [port, port + 1] { check_handover(port, load, caller) }
  }
}

// The peer uses the port after `holder`.
fn check_handover(holder: net.Port, load: Load, caller: net.Port) {
  peer = holder + 1
  holder_server = replicas.start(holder, peer_port: peer, memory: load.memory)
  peer_server = replicas.start(peer, peer_port: holder, memory: "4G")
  value = "v".repeat(load.value_size)
  rows = replicas.write_until_full(holder, i => "PUT k{i} 1 {value}", load.batch_size)
  replicas.write(peer, load.peer_rows, i => "PUT new{i} 1 {value}")

  reply = ask(caller, "REPAIR\n")
  if reply != if caller == holder { "ERR not_saved" } else { "ERR peer_failed" } {
    panic("the call didn't fail as it should")
  }

  if not ask(peer, "SUM *\n").starts_with("OK {rows + load.peer_rows}:") {
    panic("the peer lacks some rows")
  }

  replicas.discard(holder_server, holder)
  replicas.discard(peer_server, peer)
}
