// A record is a row or a deletion marker. This module says which of two is newer, and how one is
// written as a line.
import sha256
import server/store
import ./ranges { Position }

pub const max_key_size = 1_024
pub const max_value_size = 65_536
pub const max_batch_size = 256  // the most records in one request or reply

pub type RecordKey = Text where 1 <= it.size <= max_key_size and it.bytes.all(byte => byte > ' ')
pub type Value = Text where it.size <= max_value_size and not it.has('\n') and not it.has('\r')
pub type Version = Int where it >= 0
pub type Content = row(Value) | deleted

pub type Record {
  pub readonly key: RecordKey,
  pub readonly version: Version,
  pub readonly content: Content,
  pub readonly position: Position,  // where its key is in the tree
  pub readonly digest: u64,         // a hash of its line
}

pub Record is store.Row

// Its position and digest are the hashes that README.md defines. This isn't a claim on Record,
// since the store would then hash each row that it loads.
pub spec fn Record.has_right_hashes(self) -> Bool {
  opaque
  @position == hash_number(@key) / 16 and @digest == hash_number(spelled(@key, @version, @content))
}

pub spec fn have_right_hashes(batch: [Record]) -> Bool {
  every record in batch { record.has_right_hashes() }
}

spec fn hash_number(bytes: [u8]) -> Int { big_endian(sha256.sha256_of(bytes)[..8]) }

// A record's line, as README.md gives it.
spec fn spelled(key: [u8], version: Int, content: Content) -> [u8] {
  rest = key + [' '] + signed_decimal(version)
  match content {
    :row(value) => "PUT ".bytes + rest + [' '] + value.bytes
    :deleted => "DEL ".bytes + rest
  }
}

pub fn Record.new(key: RecordKey, version: Version, take content: Content) -> Record {
  claim result.key == key and result.version == version and result.content == old content
  claim result.has_right_hashes()

  digest = sha256.sha256(line_of(key, version, content)).be64(0) else panic("a hash has 32 bytes")
  Record { key, version, content, position: ranges.position_of(key), digest }
}

// The bytes in its key and value.
pub fn Record.size(self) -> Int {
  @key.size + if @content is :row(value) { value.size } else { 0 }
}

pub fn size_of(batch: [Record]) -> Int { batch.sum(record => record.size()) }

// Ties are settled by content and not by arrival, so that every replica keeps the same record.
pub fn Record.is_newer_than(self, other: Record) -> Bool {
  claim if @version != other.version { result == (@version > other.version) }

  // A deleted row only comes back with a higher version.
  claim if result and other.content is :deleted { @version > other.version }

  if @version != other.version { return @version > other.version }
  :row(other_value) = other.content else return false
  match @content {
    :deleted => true
    :row(value) => value > other_value
  }
}

// So among any records for a key, one is the newest, whatever order they're compared in.
pub proof fn newness_is_a_total_order(a: Record, b: Record, c: Record) {
  claim not (a.is_newer_than(b) and b.is_newer_than(a))
  claim if a.is_newer_than(b) and b.is_newer_than(c) { a.is_newer_than(c) }
  claim a.is_newer_than(b)
    or b.is_newer_than(a)
    or (a.version == b.version and a.content == b.content)
}

// The command that writes this record, without a line ending.
pub fn Record.line(self) -> Text {
  claim result == spelled(@key, @version, @content)

  line_of(@key, @version, @content)
}

fn line_of(key: Str, version: Version, content: Content) -> Text {
  claim result == spelled(key, version, content)

  match content {
    :row(value) => "PUT {key} {version} {value}"
    :deleted => "DEL {key} {version}"
  }
}

// Reads `PUT key version value` or `DEL key version`. The value is the rest of the line.
pub fn parse(line: Str) -> Record? {
  claim if result is some(record) { record.has_right_hashes() }

  (verb, after_verb) = line.cut(' ')
  (key, after_key) = (try after_verb).cut(' ')
  (version, value) = (try after_key).cut(' ')
  content: Content = match (verb, value) {
    ("PUT", some(text)) => :row(try Value.of(text))
    ("DEL", none) => :deleted
    else => return none
  }

  Record(try RecordKey.of(key), try Version.of(try version.parse_digits(10)), content)
}

// So no two records have the same line to send or to hash.
pub proof fn a_line_reads_back(record: Record) {
  require record.has_right_hashes()
  claim parse(record.line()) == some(record)

  digits = decimal(record.version)
  number_reads_back(record.version, 0)
  prove not digits.has(' ')
  prove not record.key.bytes.has(' ')
  match record.content {
    :row(value) => {
      prove record.line()
        == "PUT".bytes + [' '] + (record.key.bytes + [' '] + (digits + [' '] + value.bytes))
      cut_join("PUT", ' ', record.key.bytes + [' '] + (digits + [' '] + value.bytes))
      cut_join(record.key, ' ', digits + [' '] + value.bytes)
      cut_join(digits, ' ', value)
    }
    :deleted => {
      prove record.line() == "DEL".bytes + [' '] + (record.key.bytes + [' '] + digits)
      cut_join("DEL", ' ', record.key.bytes + [' '] + digits)
      cut_join(record.key, ' ', digits)
      cut_join(digits, ' ', [])
    }
  }

  prove parse(record.line()) is some(back)
    and back.key == record.key
    and back.version == record.version
    and back.content == record.content
}
