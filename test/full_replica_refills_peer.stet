// A replica that's full has to be able to refill an empty peer, whatever the size of its rows.
// Its namesake in slow/ has more loads.
import ./support/loads { Load }
import ./support/refills

fn main() {
  refills.check(Load { memory: "256M", key_size: 8, value_size: 16_000, rows: 8_389 })
  refills.check(Load { memory: "128M", key_size: 8, value_size: 65_536, rows: 1_024 })

  // Just over a power of two, a value takes the most memory for its size.
  refills.check(Load { memory: "128M", key_size: 1_024, value_size: 16_400, rows: 4_093 })
}
