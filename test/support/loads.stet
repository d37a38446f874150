// The rows that scripts give a replica.
import ./replicas { Replica }

// A replica with that much memory, and rows of one size for it.
pub data Load {
  memory: Setting = "128M",
  value_size: Int,
  rows: Int,             // how many it has to take, at least
  key_size: Int = 0,     // If this is 0, the keys are `k0`, `k1` and so on.
  max_batch: Int = 256,  // the most rows to write at once
}

// The `rows` of such loads are 95% of what earlier builds held.
pub const usual = Load { value_size: 4_000, rows: 20_850, max_batch: 16 }

// Each batch has about a megabyte at most, so that it isn't what makes the memory short.
pub fn Load.batch_size(self) -> Int { min(@max_batch, 1_048_576 / (@key_size + @value_size)) }

pub fn Load.key(self, number: Int) -> Text {
  if @key_size == 0 { "k{number}" } else { number.zero_pad(@key_size) }
}

pub fn Load.value(self, filler: Str = "v") -> Text { filler.repeat(@value_size) }

pub fn Load.line(self, number: Int, version: Int = 1, filler: Str = "v") -> Text {
  "PUT {@key(number)} {version} {@value(filler)}"
}

// Writes that many rows, or else the load's own number.
pub fn Load.write(self, replica: Replica, count: Int? = none, version: Int = 1, filler: Str = "v") {
  replica.write(count else @rows, i => @line(i, version, filler), @batch_size())
}

// Writes rows until one is refused, and returns how many weren't.
pub fn Load.fill(self, replica: Replica) -> Int {
  count = replica.write_until_full(i => @line(i), @batch_size())
  if count < @rows { panic("it refused writes too soon") }
  count
}

pub fn largest_record(number: Int, filler: Str) -> Text {
  "PUT {number.zero_pad(4).repeat(256)} {Int.max_value()} {filler.repeat(65_536)}"
}
