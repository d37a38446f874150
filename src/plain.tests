// A slow and plain table that works on lines, written from README.md. It calls none of the
// program's code, so the two don't share mistakes.
import codec
import sha256

pub data PlainRow { line: Text, key: Text, key_hash: Text, digest: u64 }

pub data PlainTable { rows: List<PlainRow> }

pub fn PlainRow.new(line: Str) -> PlainRow {
  key = line.split(' ').list()[1]
  digest = sha256.sha256(line).be64(0) else panic("a short hash")
  PlainRow { line, key, key_hash: hex_hash(key), digest }
}

pub fn hex_hash(key: Str) -> Text { codec.hex(sha256.sha256(key)) }

pub fn PlainRow.is_in(self, range: Str) -> Bool { @key_hash.starts_with(range.trim_suffix("*")) }

// Of a key's records, the newest has the highest rank. Lines of one key and version sort as their
// values do.
fn PlainRow.rank(self) -> (Int, Bool, Text) {
  version = @line.split(' ').list()[2].to_int() else panic("not a version")
  (version, @line.starts_with("DEL "), @line)
}

// The table that's left after these writes.
pub fn PlainTable.new(lines: [Text]) -> PlainTable {
  var newest = Map<Text, PlainRow>()
  for row in lines.map(line => PlainRow(line)).sorted_by(it => it.rank()) { newest[row.key] = row }
  PlainTable { rows: newest.values() }
}

pub fn PlainTable.within(self, ranges: [Text]) -> PlainTable {
  PlainTable { rows: @rows.filter(row => ranges.any(range => row.is_in(range))) }
}

pub fn PlainTable.lines(self) -> List<Text> { @rows.map(row => row.line).sorted() }

// The lines that the other table lacks, or has older.
pub fn PlainTable.news_for(self, other: PlainTable) -> List<Text> {
  known = Set.of(other.lines())
  PlainTable(@lines() + other.lines()).lines().filter(line => not known.has(line))
}

pub fn PlainTable.summary(self, range: Str) -> Text {
  var count = 0, checksum: u64 = 0
  for row in @rows {
    if row.is_in(range) {
      count += 1
      checksum = checksum +% row.digest
    }
  }

  "{count}:{checksum.hex(16)}"
}

pub fn PlainTable.part_summaries(self, range: Str) -> List<Text> {
  inside = @within([range])
  parts(range).map(part => inside.summary(part))
}

pub fn parts(range: Str) -> List<Text> {
  List.filled_by(16, digit => "{range.trim_suffix("*")}{digit.hex(1)}*")
}

pub fn is_inside(range: Str, other: Str) -> Bool { range.starts_with(other.trim_suffix("*")) }

pub fn overlap(range: Str, other: Str) -> Bool {
  is_inside(range, other) or is_inside(other, range)
}
