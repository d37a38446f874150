// What test/full.stet does, with the loads that are too slow for the gate. Run it in an empty
// folder, with the built program's path in PROGRAM and a free port in PORT.
import settings
import /test/refills { Load }

fn main() {
  port = settings.port("PORT") else panic("PORT isn't set")
  refills.check(port, Load { memory: "1G", value_size: 65_536, min_rows: 8_192 })
  refills.check(port, Load { memory: "128M", value_size: 10, min_rows: 1_271_348 })
}
