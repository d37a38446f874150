// Whatever a session holds, and however full the replica is, a client is served as it would be
// without that session.
import tasks
import ./support/loads { largest_record, Load }
import ./support/replicas
import ./support/updates { Updater }

// Each of these nearly fills the three quarters of the memory that a table may take.
const short_rows = Load { value_size: 200, rows: 300_000 }
const medium_rows = Load { value_size: 1_000, rows: 78_000 }
const long_rows = Load { value_size: 16_000, rows: 5_700, max_batch: 16 }
const longest_rows = Load { value_size: 65_536, rows: 1_350, max_batch: 4 }

fn main() {
  for load in [short_rows, medium_rows, long_rows, longest_rows] { check_writes(load) }
  check_stalled_swaps()
  check_session_that_costs_nothing(long_rows)
}

// Each kind of write meets a new session.
fn check_writes(load: Load) {
  replica = replicas.start(load.memory)
  load.write(replica)

  // Updates use up the room that's left, and new rows then need it back.
  var updater = Updater(replica, load, :drawn(among: load.rows))
  var caller = replica.begin_session()
  updater.run(min(load.rows / 4, 4_000))
  added = load.rows / 50
  replica.write(added, i => load.line(load.rows + i), load.batch_size())

  // A full replica still takes updates.
  caller = replica.begin_session()
  _ = replica.write_until_full(i => load.line(1_000_000 + i), load.batch_size())
  for _ in 0..2 {
    caller = replica.begin_session()
    updater.run(1_000)
  }

  // Deletions make room for new rows.
  if load.value_size >= long_rows.value_size {
    caller = replica.begin_session()
    replica.write(2 * added, i => "DEL {load.key(i)} {Int.max_value()}")
    replica.write(added, i => load.line(2_000_000 + i), batch_size: 1)
  }
}

// The table hasn't changed, but callers have stopped just short of the end of their swaps.
fn check_stalled_swaps() {
  load = Load { memory: "256M", value_size: 65_536, rows: 1_700 }
  replica = replicas.start(load.memory)
  load.write(replica)

  var callers = List.filled_by(5, _ => replica.begin_session())
  for edit caller in callers {
    caller.send("SPLIT *{" 0:0000000000000000".repeat(16)}\nSWAP 256 6*")
    for _ in 0..80 { caller.send(load.line(1, version: 0, filler: "s")) }
    _ = tasks.sleep(100ms)
  }

  replica.write(256, i => largest_record(i, "v"))
}

// A full replica would refuse new rows anyway, so they mustn't end a session.
fn check_session_that_costs_nothing(load: Load) {
  replica = replicas.start(load.memory)
  count = load.fill(replica)

  var caller = replica.begin_session(), updater = Updater(replica, load, :drawn(among: count))
  updater.run(20)
  _ = replica.write_until_full(i => load.line(count + i), batch_size: 1)
  if not caller.ask("END").starts_with("OK ") { panic("the session was ended") }
}
