// Twenty repairs have to be enough to bring a full replica 2,000 updates, whichever side calls.
import ./support/loads { usual, Load }
import ./support/pairs { either_side, Pair }
import ./support/replicas

fn main() {
  all_loads: List<Load> = [
    usual,
    Load { ..usual, value_size: 1_000, rows: 79_050 },
    Load { ..usual, value_size: 2_000, rows: 41_650 },
    Load { ..usual, value_size: 12_000, rows: 7_140 },
  ]
  for load in all_loads {
    for call in either_side {
      pair = pairs.full_and_stale(load)
      pair.catch_up(call, max_calls: 20)
      pair.expect_equal_tables()
    }
  }

  check_overfull()
}

// A last large batch can take a table this far past the usual limit, and large rows still have to
// come in many at a time.
fn check_overfull() {
  load = Load { value_size: 65_536, rows: 1_500 }
  replica = replicas.start_overfull(load.memory, lent => load.write(lent))
  pair = Pair { replica, peer: replicas.start_peer() }
  load.write(pair.peer, 500, version: 2, filler: "n")
  pair.catch_up(:own_repair, max_calls: 20)
}
