// A full replica has to catch up and take updates after a restart, though loading its log may take
// more memory than its table had.
import ./support/loads { Load }
import ./support/pairs { Pair }
import ./support/updates

// With 128 MB, values of this size take the most extra memory to load.
const load = Load { value_size: 65, rows: 688_000 }

fn main() {
  var pair = Pair(load.memory)
  _ = load.fill(pair.replica)
  pair.replica.restart()

  updates.run(pair.replica, load, :in_order(version: 2, stride: 1), 4_000)
  if not pair.call(:own_repair).starts_with("OK ") { panic("the refill failed") }

  load.write(pair.peer, 2_000, version: 3, filler: "n")
  pair.catch_up(:own_repair, max_calls: 20)
  pair.expect_equal_tables()
}
