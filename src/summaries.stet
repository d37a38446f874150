// A summary stands for the records of a range. Its checksum adds up their digests, so their order
// makes no difference, and one record can be swapped without reading the others.
import ./records { Record }

pub data Summary { count: Int = 0, checksum: u64 = 0 }

pub fn Summary.add(edit self, record: Record) {
  @count += 1
  @checksum = @checksum +% record.digest
}

pub fn Summary.remove(edit self, record: Record) {
  @count -= 1
  @checksum = @checksum -% record.digest
}

pub fn Summary.text(self) -> Text { "{@count}:{@checksum.hex(16)}" }
