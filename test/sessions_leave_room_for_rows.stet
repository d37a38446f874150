// Sessions mustn't cost a replica its room for rows like those it has.
import tasks
import ./support/loads { Load }
import ./support/replicas
import ./support/updates { Keys }

fn main() {
  check_room(value_size: 4_000, rows: 16_000, :in_order(version: 2, stride: 1), count: 16_000)
  check_room(value_size: 4_000, rows: 16_000, :drawn(among: 16_000), count: 8_000)
  check_room(value_size: 500, rows: 135_000, :drawn(among: 135_000), count: 2_000)
  check_room(value_size: 12_000, rows: 7_100, :drawn(among: 7_100), count: 1_000)
}

// The replica takes that many updates, once in a session and once without.
fn check_room(value_size: Int, rows: Int, keys: Keys, count: Int) {
  load = Load { value_size, rows, max_batch: 16 }
  alone = room_left(load, keys, count, has_session: false)
  after_session = room_left(load, keys, count, has_session: true)
  Console.print("{load}, {keys}: room for {alone}, and for {after_session} after a session")
  if after_session * 100 < alone * 95 { panic("a session cost it its room") }
}

// Returns how many more rows it takes after the updates.
fn room_left(load: Load, keys: Keys, count: Int, has_session: Bool) -> Int {
  replica = replicas.start(load.memory)
  load.write(replica)
  if has_session {
    replica.during_session(() => updates.run(replica, load, keys, count))
    _ = tasks.sleep(2s)
  } else {
    updates.run(replica, load, keys, count)
  }

  replica.write_until_full(i => "PUT more{i} 1 {load.value()}", load.batch_size())
}
