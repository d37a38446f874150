// What its namesake in test/ does, with the loads that are too slow for the gate. Run it in an
// empty folder, with the built program's path in PROGRAM and a free port in PORT.
import settings
import /test/refills { Load }

fn main() {
  port = settings.port("PORT") else panic("PORT isn't set")
  loads: List<Load> = [
    Load { memory: "1G", value_size: 65_536, min_rows: 8_192 },
    Load { memory: "256M", value_size: 65_536, min_rows: 2_048 },
    Load { memory: "128M", key_size: 1_024, value_size: 65_536, min_rows: 1_024 },
    Load { memory: "128M", value_size: 1_000, min_rows: 75_119 },
    Load { memory: "128M", value_size: 10, min_rows: 1_271_348 },
  ]
  for load in loads { refills.check(port, load) }
}
