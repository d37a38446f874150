// What its namesake in test/ does, with the loads that are too slow for the gate. Run it in an
// empty folder, with the built program's path in PROGRAM and a free port in PORT.
import /test/support/loads { Load }
import /test/support/refills

fn main() {
  refills.check(Load { memory: "1G", key_size: 8, value_size: 65_536, rows: 8_192 })
  refills.check(Load { memory: "256M", key_size: 8, value_size: 65_536, rows: 2_048 })
  refills.check(Load { memory: "128M", key_size: 1_024, value_size: 65_536, rows: 1_024 })
  refills.check(Load { memory: "128M", key_size: 8, value_size: 1_000, rows: 75_119 })
  refills.check(Load { memory: "128M", key_size: 8, value_size: 10, rows: 1_271_348 })
}
