// A replica that has taken rows until it refused one has to go on taking updates, during and after
// a session.
import tasks
import ./support/loads { usual, Load }
import ./support/pairs { either_side, Call, Pair }
import ./support/replicas
import ./support/updates

const update_count = 4_000

fn main() {
  cases: List<(Load, Call)> = [
    (usual, :own_repair),
    (usual, :peer_repair),
    (Load { ..usual, memory: "256M", rows: 42_000 }, :own_repair),
    (Load { ..usual, value_size: 2_000, rows: 41_650 }, :peer_repair),
    (Load { ..usual, value_size: 12_000, rows: 7_140 }, :own_repair),
  ]
  for (load, call) in cases { check_updates_after_repair(load, call) }

  check_silent_caller()
  for call in either_side { check_older_folder(call) }
}

fn check_updates_after_repair(load: Load, call: Call) {
  pair = pairs.full_and_stale(load)
  _ = pair.call(call)
  _ = tasks.sleep(2s)
  updates.run(pair.replica, load, :in_order(version: 3, stride: 1), update_count)
}

fn check_silent_caller() {
  replica = replicas.start(usual.memory)
  _ = usual.fill(replica)
  replica.during_session(() => {
    updates.run(replica, usual, :in_order(version: 2, stride: 5), update_count)
  })

  _ = tasks.sleep(2s)
  updates.run(replica, usual, :in_order(version: 3, stride: 1), update_count)
}

// Earlier builds took 22,000 rows in 128 MB.
fn check_older_folder(call: Call) {
  replica = replicas.start_overfull(usual.memory, lent => usual.write(lent, 22_000))
  pair = Pair { replica, peer: replicas.start_peer() }
  updates.run(pair.replica, usual, :in_order(version: 2, stride: 1), update_count)
  if not pair.call(call).starts_with("OK ") { panic("the refill failed") }
  pair.expect_equal_tables()
}
