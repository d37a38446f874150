// A full replica has to catch up and take updates after a restart, though loading its log may take
// more memory than its table had. A free port is in PORT, and the peer uses the next.
import settings
import ./fills { Load }
import ./replicas { ask }

// With 128 MB, values of this size take the most extra memory to load.
const load = Load { value_size: 65, min_rows: 688_000 }

fn main() {
  port = settings.port("PORT") else panic("PORT isn't set")
  first_run = replicas.start(port, peer_port: port + 1, memory: load.memory)
  _ = load.fill(port, batch_size: 256)
  replicas.stop(first_run)

  server = replicas.start(port, peer_port: port + 1, memory: load.memory)
  peer_server = replicas.start(port + 1, peer_port: port, memory: "4G")
  load.update(port, version: 2)
  if not ask(port, "REPAIR\n").starts_with("OK ") { panic("the refill failed") }

  replicas.write(port + 1, 2_000, i => load.line(i, 3, "n"))
  replicas.repair_until_done(port, caller: port, max_repairs: 20)
  replicas.expect_equal_tables(port, port + 1)
  replicas.discard(server, port)
  replicas.discard(peer_server, port + 1)
}
