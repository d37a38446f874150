// Updates a built replica's rows at random, for the scripts that hold a session open meanwhile.
import net
import random
import ./replicas { Client }

// The table has the keys from `k0` on, and values of one size.
pub unique type Updater {
  client: Client,
  rows: Int,
  value: Text,
  version: Int = 1,
  rng: random.Rng = random.new(1),
}

pub fn Updater.new(port: net.Port, rows: Int, value_size: Int) -> Updater {
  Updater { client: Client(port), rows, value: "w".repeat(value_size) }
}

// Each update has to be saved, and read back.
pub fn Updater.run(edit self, count: Int) {
  for _ in 0..count {
    @version += 1
    key = "k{@rng.below(@rows)}"
    line = "PUT {key} {@version} {@value}"
    @client.check("{line}\nGET {key}", "OK 1\nOK 1\n{line}")
  }
}
