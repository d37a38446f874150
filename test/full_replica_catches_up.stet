// Twenty repairs have to be enough to bring a full replica 2,000 updates, whichever side calls. A
// free port is in PORT, and the peer uses the next.
import net
import settings
import ./fills { Load, usual }
import ./replicas

fn main() {
  port = settings.port("PORT") else panic("PORT isn't set")
  loads: List<Load> = [
    usual,
    Load { value_size: 1_000, min_rows: 79_050 },
    Load { value_size: 2_000, min_rows: 41_650 },
    Load { value_size: 12_000, min_rows: 7_140 },
  ]
  for load in loads {
    for caller in [port, port + 1] { check_catch_up(port, load, caller) }
  }

  check_overfull(port)
}

fn check_catch_up(port: net.Port, load: Load, caller: net.Port) {
  (server, peer_server) = fills.start_pair(port, load)
  replicas.repair_until_done(port, caller, max_repairs: 20)
  replicas.expect_equal_tables(port, port + 1)
  replicas.discard(server, port)
  replicas.discard(peer_server, port + 1)
}

// A last large batch can take a table this far past the usual limit, and large rows still have to
// come in many at a time. So that the count is exact, it's lent more memory to write them.
fn check_overfull(port: net.Port) {
  load = Load { value_size: 65_536, min_rows: 1_500 }
  first_run = replicas.start(port, peer_port: port + 1, memory: "256M")
  replicas.write(port, load.min_rows, i => load.line(i, 1, "v"), batch_size: 16)
  replicas.stop(first_run)

  server = replicas.start(port, peer_port: port + 1, memory: load.memory)
  peer_server = replicas.start(port + 1, peer_port: port, memory: "4G")
  replicas.write(port + 1, 500, i => load.line(i, 2, "n"))
  replicas.repair_until_done(port, caller: port, max_repairs: 20)
  replicas.discard(server, port)
  replicas.discard(peer_server, port + 1)
}
