// Updates a built replica's rows. Each update has to be saved, and read back.
import random
import ./clients { batch, Client }
import ./loads { Load }
import ./replicas { Replica }

// Which of a load's rows are updated.
pub type Keys =
  | in_order(version: Int, stride: Int)  // from the first
  | drawn(among: Int)                    // Each update has a higher version than the last.

// It keeps one connection open.
pub unique type Updater {
  client: Client,
  load: Load,
  keys: Keys,
  done: Int = 0,
  rng: random.Rng = random.new(1),
}

pub fn Updater.new(replica: Replica, load: Load, keys: Keys) -> Updater {
  Updater { client: replica.connect(), load, keys }
}

// Sends that many more, one at a time. None changes its row's size.
pub fn Updater.run(edit self, count: Int) {
  for _ in 0..count {
    (number, version) = match @keys {
      :in_order(version, stride) => (@done * stride, version)
      :drawn(among) => (@rng.below(among), 2 + @done)
    }

    @done += 1
    send(edit @client, [@load.line(number, version, "w")])
  }
}

// For a script that only updates once.
pub fn run(replica: Replica, load: Load, keys: Keys, count: Int) {
  var updater = Updater(replica, load, keys)
  updater.run(count)
}

// Writes these records in one request, and reads back the last.
pub fn send(edit client: Client, lines: [Text]) {
  last = lines[lines.size - 1]
  request = if lines.size == 1 { copy last } else { batch(0, lines.size, i => copy lines[i]) }
  key = last.split(' ').list()[1]
  client.check("{request}\nGET {key}", "OK {lines.size}\nOK 1\n{last}")
}
