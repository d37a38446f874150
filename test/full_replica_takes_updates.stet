// A replica that has taken rows until it refused one has to go on taking updates, during and after
// a session. A free port is in PORT, and the peer uses the next.
import net
import settings
import tasks
import ./fills { Load, usual }
import ./replicas { ask }

fn main() {
  port = settings.port("PORT") else panic("PORT isn't set")
  peer = port + 1
  cases: List<(Load, net.Port)> = [
    (usual, port),
    (usual, peer),
    (Load { memory: "256M", value_size: 4_000, min_rows: 42_000 }, port),
    (Load { value_size: 2_000, min_rows: 41_650 }, peer),
    (Load { value_size: 12_000, min_rows: 7_140 }, port),
  ]
  for (load, caller) in cases { check_updates_after_repair(port, load, caller) }

  check_silent_caller(port)
  for caller in [port, peer] { check_older_folder(port, caller) }
}

fn check_updates_after_repair(port: net.Port, load: Load, caller: net.Port) {
  (server, peer_server) = fills.start_pair(port, load)
  _ = ask(caller, "REPAIR\n")
  _ = tasks.sleep(2s)
  load.update(port, version: 3)
  replicas.discard(server, port)
  replicas.discard(peer_server, port + 1)
}

fn check_silent_caller(port: net.Port) {
  server = replicas.start(port, peer_port: port + 1, memory: usual.memory)
  _ = usual.fill(port)
  replicas.during_session(port, () => usual.update(port, version: 2, stride: 5))
  _ = tasks.sleep(2s)
  usual.update(port, version: 3)
  replicas.discard(server, port)
}

// Earlier builds took this many rows in 128 MB. This one is lent more memory to write them.
fn check_older_folder(port: net.Port, caller: net.Port) {
  first_run = replicas.start(port, peer_port: port + 1, memory: "256M")
  replicas.write(port, 22_000, i => usual.line(i, 1, "v"), batch_size: 16)
  replicas.stop(first_run)

  server = replicas.start(port, peer_port: port + 1, memory: usual.memory)
  peer_server = replicas.start(port + 1, peer_port: port, memory: "4G")
  usual.update(port, version: 2)
  if not ask(caller, "REPAIR\n").starts_with("OK ") { panic("the refill failed") }
  replicas.expect_equal_tables(port, port + 1)
  replicas.discard(server, port)
  replicas.discard(peer_server, port + 1)
}
