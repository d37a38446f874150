// A replica that's full has to be able to refill an empty peer, whatever the size of its rows.
// Its namesake in slow/ has more loads. A free port is in PORT.
import settings
import ./refills { Load }

fn main() {
  port = settings.port("PORT") else panic("PORT isn't set")
  loads: List<Load> = [
    Load { memory: "256M", value_size: 16_000, min_rows: 8_389 },
    Load { memory: "128M", value_size: 65_536, min_rows: 1_024 },

    // Just over a power of two, a value takes the most memory for its size.
    Load { memory: "128M", key_size: 1_024, value_size: 16_400, min_rows: 4_093 },
  ]
  for load in loads { refills.check(port, load) }
}
