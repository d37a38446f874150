// A session's memory mustn't cost a client a read or a write. A free port is in PORT.
import net
import settings
import tasks
import ./replicas { Client }
import ./updates { Updater }

// Who keeps a session open: this replica's call to a frozen peer, or a caller that says no more.
type Holder = own_call | silent_caller

data Load { memory: Setting, rows: Int, value_size: Int, updates: Int }

fn main() {
  port = settings.port("PORT") else panic("PORT isn't set")
  loads: List<Load> = [
    Load { memory: "128M", rows: 1_000_000, value_size: 10, updates: 30_000 },
    Load { memory: "256M", rows: 2_000, value_size: 65_536, updates: 3_000 },
  ]
  for load in loads { check_updates(port, load) }
}

// The peer uses the next port.
fn check_updates(port: net.Port, load: Load) {
  server = replicas.start(port, peer_port: port + 1, memory: load.memory)
  peer_server = replicas.start(port + 1, peer_port: port)
  replicas.freeze(peer_server)
  value = "v".repeat(load.value_size)
  batch_size = min(256, 1_048_576 / load.value_size)
  replicas.write(port, load.rows, i => "PUT k{i} 1 {value}", batch_size)

  var updater = Updater(port, load.rows, load.value_size)
  for holder in Holder.all {
    var session = open_session(port, holder)
    updater.run(load.updates)
    if holder is :own_call {
      session.expect_lines("INCOMPLETE 1\n127.0.0.1:{port + 1} ERR peer_failed")
    }
  }

  replicas.thaw(peer_server)
  replicas.discard(server, port)
  replicas.discard(peer_server, port + 1)
}

fn open_session(port: net.Port, holder: Holder) -> Client {
  var client = Client(port)
  client.send(if holder is :own_call { "SYNC\n" } else { "BEGIN 0:0000000000000000\n" })
  _ = tasks.sleep(100ms)
  client
}
