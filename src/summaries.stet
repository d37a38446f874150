// A summary stands for the records of a range. Its checksum adds up their digests, so their order
// makes no difference, and one record can be swapped without reading the others.
import codec
import ./ranges
import ./records { Record }

pub data Summary { count: Int = 0, checksum: u64 = 0 }

// One summary for each part of a range.
pub type PartSummaries = List<Summary> where it.size == ranges.fanout

pub fn Summary.add(edit self, record: Record) {
  @count += 1
  @checksum = @checksum +% record.digest
}

pub fn Summary.remove(edit self, record: Record) {
  @count -= 1
  @checksum = @checksum -% record.digest
}

pub fn Summary.text(self) -> Text { "{@count}:{@checksum.hex(16)}" }

pub fn parse(word: Str) -> Summary? {
  (count, hex) = word.cut(':')
  checksum = try codec.from_hex(try hex)
  if checksum.size != 8 { return none }
  Summary { count: try count.parse_digits(10), checksum: try checksum.be64(0) }
}
