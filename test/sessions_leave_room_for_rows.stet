// Sessions mustn't cost a replica its room for rows like those it has. A free port is in PORT.
import net
import random
import settings
import tasks
import ./replicas { Client }

// These are for 128 MB. The updates are of the first `updates` rows, or of drawn ones.
data Load { value_size: Int, rows: Int, updates: Int, is_drawn: Bool = true }

fn main() {
  port = settings.port("PORT") else panic("PORT isn't set")
  loads: List<Load> = [
    Load { value_size: 4_000, rows: 16_000, updates: 16_000, is_drawn: false },
    Load { value_size: 4_000, rows: 16_000, updates: 8_000 },
    Load { value_size: 500, rows: 135_000, updates: 2_000 },
    Load { value_size: 12_000, rows: 7_100, updates: 1_000 },
  ]
  for load in loads {
    (alone, after_session) = (room_left(port, load, false), room_left(port, load, true))
    Console.print("{load}: room for {alone}, and for {after_session} after a session")
    if after_session * 100 < alone * 95 { panic("a session cost it its room") }
  }
}

// Returns how many more rows it takes after the updates.
fn room_left(port: net.Port, load: Load, has_session: Bool) -> Int {
  server = replicas.start(port, peer_port: port + 1, memory: "128M")
  value = "v".repeat(load.value_size)
  replicas.write(port, load.rows, i => "PUT k{i} 1 {value}", batch_size: 16)
  if has_session {
    replicas.during_session(port, () => update(port, load))
    _ = tasks.sleep(2s)
  } else {
    update(port, load)
  }

  count = replicas.write_until_full(port, i => "PUT more{i} 1 {value}", batch_size: 16)
  replicas.discard(server, port)
  count
}

fn update(port: net.Port, load: Load) {
  var client = Client(port), rng = random.new(1)
  value = "w".repeat(load.value_size)
  for i in 0..load.updates {
    (number, version) = if load.is_drawn { (rng.below(load.rows), 2 + i) } else { (i, 2) }
    client.check("PUT k{number} {version} {value}", "OK 1")
  }
}
