// Whatever a session holds, and however full the replica is, a client is served as it would be
// without that session. A free port is in PORT.
import net
import settings
import tasks
import ./replicas { begin_session }
import ./updates { Updater }

// These are for 128 MB, of which a table may take three quarters.
table Rows | value_size: Int | nearly_full: Int {
  short    | 200             | 300_000
  medium   | 1_000           | 78_000
  long     | 16_000          | 5_700
  longest  | 65_536          | 1_350
}

fn main() {
  port = settings.port("PORT") else panic("PORT isn't set")
  for rows in Rows.all { check_writes(port, rows) }
  check_stalled_swaps(port)
  check_session_that_costs_nothing(port)
}

fn Rows.line(self, number: Int) -> Text { "PUT k{number} 1 {"v".repeat(@value_size)}" }

fn Rows.batch_size(self) -> Int { min(256, 262_144 / @value_size) }

// Each kind of write meets a new session.
fn check_writes(port: net.Port, rows: Rows) {
  server = replicas.start(port, peer_port: port + 1, memory: "128M")
  replicas.write(port, rows.nearly_full, i => rows.line(i), rows.batch_size())

  // Updates use up the room that's left, and new rows then need it back.
  var updater = Updater(port, rows.nearly_full, rows.value_size)
  var caller = begin_session(port)
  updater.run(min(rows.nearly_full / 4, 4_000))
  added = rows.nearly_full / 50
  replicas.write(port, added, i => rows.line(rows.nearly_full + i), rows.batch_size())

  // A full replica still takes updates.
  caller = begin_session(port)
  _ = replicas.write_until_full(port, i => rows.line(1_000_000 + i), rows.batch_size())
  for _ in 0..2 {
    caller = begin_session(port)
    updater.run(1_000)
  }

  // Deletions make room for new rows.
  if rows is :long | :longest {
    caller = begin_session(port)
    replicas.write(port, 2 * added, i => "DEL k{i} {Int.max_value()}")
    replicas.write(port, added, i => rows.line(2_000_000 + i), batch_size: 1)
  }

  replicas.discard(server, port)
}

// The table hasn't changed, but callers have stopped just short of the end of their swaps.
fn check_stalled_swaps(port: net.Port) {
  server = replicas.start(port, peer_port: port + 1, memory: "256M")
  replicas.write(port, 1_700, i => Rows.longest.line(i), batch_size: 16)

  var callers = List.filled_by(5, _ => begin_session(port))
  for edit caller in callers {
    caller.send("SPLIT *{" 0:0000000000000000".repeat(16)}\nSWAP 256 6*\n")
    for _ in 0..80 { caller.send("PUT k1 0 {"s".repeat(65_536)}\n") }
    _ = tasks.sleep(100ms)
  }

  replicas.write(port, 256, i => replicas.largest_record(i, "v"))
  replicas.discard(server, port)
}

// A full replica would refuse new rows anyway, so they mustn't end a session.
fn check_session_that_costs_nothing(port: net.Port) {
  server = replicas.start(port, peer_port: port + 1, memory: "128M")
  rows = Rows.long
  count = replicas.write_until_full(port, i => rows.line(i), rows.batch_size())

  var caller = begin_session(port), updater = Updater(port, count, rows.value_size)
  updater.run(20)
  _ = replicas.write_until_full(port, i => rows.line(count + i), batch_size: 1)
  if not caller.ask("END\n").starts_with("OK ") { panic("the session was ended") }
  replicas.discard(server, port)
}
