// Repairs have to bring in whatever a replica would accept as plain writes, however little memory
// it has left. It may take several, but each has to correct something. A free port is in PORT.
import net
import settings
import ./replicas { ask }

type Call = own_repair | peer_repair | own_sync

fn main() {
  port = settings.port("PORT") else panic("PORT isn't set")
  for call in Call.all {
    check_largest_rows(port, "256M", 2_600, call, "2600:626a8ee2a5f09088")
    check_largest_rows(port, "128M", 1_024, call, "1024:06c0ba550508368e")
  }
}

// The peer uses the port after `stale`.
fn check_largest_rows(stale: net.Port, memory: Setting, rows: Int, call: Call, sum: Str) {
  peer = stale + 1
  stale_server = replicas.start(stale, peer_port: peer, memory: memory)
  peer_server = replicas.start(peer, peer_port: stale, memory: "4G")
  for (port, version) in [(stale, 1), (peer, 2)] {
    value = "{version}".repeat(65_536)
    replicas.write(port, rows, i => "PUT k{i} {version} {value}", batch_size: 16)
  }

  if not catch_up(stale, call).starts_with("OK ") { panic("a repair corrected nothing") }
  for port in [stale, peer] {
    if ask(port, "SUM *\n") != "OK {sum}" { panic("a sum is wrong") }
  }

  replicas.discard(stale_server, stale)
  replicas.discard(peer_server, peer)
}

// Calls until one succeeds or corrects nothing, and returns that one's reply.
fn catch_up(stale: net.Port, call: Call) -> Text {
  for count in 1..=20 {
    before = ask(stale, "SUM *\n")
    reply = match call {
      :own_repair => ask(stale, "REPAIR\n")
      :peer_repair => ask(stale + 1, "REPAIR\n")
      :own_sync => ask(stale, "SYNC\n")
    }

    if reply.starts_with("OK ") or ask(stale, "SUM *\n") == before {
      Console.print("{call.name}, {count} times: {reply}")
      return reply
    }
  }

  panic("twenty repairs weren't enough")
}
