// Twenty repairs have to be enough to bring a full replica 2,000 updates, whichever side calls. A
// free port is in PORT, and the peer uses the next.
import net
import settings
import ./fills { Load, usual }
import ./replicas

fn main() {
  port = settings.port("PORT") else panic("PORT isn't set")
  loads: List<Load> = [
    usual,
    Load { value_size: 1_000, min_rows: 79_050 },
    Load { value_size: 2_000, min_rows: 41_650 },
    Load { value_size: 12_000, min_rows: 7_140 },
  ]
  for load in loads {
    for caller in [port, port + 1] { check_catch_up(port, load, caller) }
  }
}

fn check_catch_up(port: net.Port, load: Load, caller: net.Port) {
  (server, peer_server) = fills.start_pair(port, load)
  replicas.repair_until_done(port, caller, max_repairs: 20)
  replicas.expect_equal_tables(port, port + 1)
  replicas.discard(server, port)
  replicas.discard(peer_server, port + 1)
}
