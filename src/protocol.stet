// Reads and words the requests and replies. README.md describes the protocol.
import server/listener { Connection }
import ./ranges { Range }
import ./records { Record, RecordKey }
import ./state { Place, State }
import ./summaries { PartSummaries, Summary }

// The longest line is a PUT, whose verb, version and spaces take under 32 bytes.
pub const max_line_size = records.max_key_size + records.max_value_size + 32

// Short records are sent together until they have this many bytes.
const chunk_size = 65_536

pub type TableName = Text
  where 1 <= it.size <= 64
    and it.bytes.all(byte => byte.is_letter() or byte.is_digit() or byte is '-' | '_' | '.')

// The other side sent something that isn't part of the protocol.
pub data Malformed {}

// The peer answered `ERR word`.
pub data Refused { word: Text }

pub type Request =
  | get(RecordKey)
  | write(List<Record>)
  | sum(Range)
  | begin(Summary, TableName?)
  | step(Step)
  | repair(peer: Text?, wanted: Range)
  | sync
  | status

// A request that's made inside a session. A swap's records are still to be read, since there may
// not be room for all of them at once.
pub type Step = split(Range, PartSummaries) | swap(List<Range>, RecordCount) | end

pub type RecordCount = Int where 0 <= it <= records.max_batch_size

// After each record of a batch, `as_batch_grows` is told how many bytes it has so far.
pub fn read_request(edit connection: Connection, as_batch_grows: fn(Int)) -> Request {
  claim if succeeds and result is :write(batch) { records.have_right_hashes(batch) }

  line = read_line(edit connection)
  if records.parse(line) is some(record) { return :write([record]) }

  words = line.split(' ').list()
  match words {
    ["GET", key] => :get(required(RecordKey.of(key)))
    ["BATCH", count] => :write(read_batch(edit connection, parse_count(count), as_batch_grows))
    ["SUM", range] => :sum(required(ranges.parse(range)))
    ["BEGIN", summary] => :begin(required(summaries.parse(summary)), none)
    ["BEGIN", summary, name] =>
      :begin(required(summaries.parse(summary)), required(TableName.of(name)))
    ["SPLIT", range, ..] => :step(:split(required(ranges.parse(range)), parse_parts(words[2..])))
    ["SWAP", count, _, ..] => {
      chosen = words[2..].map(word => required(ranges.parse(word)))
      :step(:swap(chosen, parse_count(count)))
    }
    ["END"] => :step(:end)
    ["REPAIR"] => :repair(none, ranges.root)
    ["REPAIR", peer] if peer != "" => :repair(peer, ranges.root)
    ["REPAIR", peer, range] if peer != "" => :repair(peer, required(ranges.parse(range)))
    ["SYNC"] => :sync
    ["STATUS"] => :status
    else => fail Malformed {}
  }
}

fn read_line(edit connection: Connection) -> Text {
  required(connection.read_line(max_line_size).into_text())
}

fn parse_count(word: Str) -> RecordCount {
  required(RecordCount.of(required(word.parse_digits(10))))
}

pub fn read_record(edit connection: Connection) -> Record {
  claim if succeeds { result.has_right_hashes() }

  required(records.parse(read_line(edit connection)))
}

fn read_batch(
  edit connection: Connection,
  count: RecordCount,
  as_batch_grows: fn(Int),
) -> List<Record> {
  claim if succeeds { records.have_right_hashes(result) }

  var batch = List<Record>(), bytes = 0
  for _ in 0..count {
    record = read_record(edit connection)
    bytes += record.size()
    batch.push(record)
    as_batch_grows(bytes)
  }

  batch
}

fn parse_parts(words: [Str]) -> PartSummaries {
  required(PartSummaries.of(words.map(word => required(summaries.parse(word)))))
}

fn required<T>(take parsed: T?) -> T { parsed else fail Malformed {} }

pub fn send_listing(edit connection: Connection, view: State, places: [Place]) {
  send_with_records(edit connection, "OK {places.size}", view, places)
}

// A batch can have 17 MB, and a full replica has about 1 MB to spare. So each record is read from
// the view only as it's sent, and the text goes in chunks.
fn send_with_records(edit connection: Connection, first_line: Str, view: State, places: [Place]) {
  var chunk = "{first_line}\n"
  for place in places {
    if chunk.size >= chunk_size {
      connection.send(chunk)
      chunk.clear()
    }

    chunk.add("{view.record_at(place).line()}\n")
  }

  connection.send(chunk)
}

pub fn parts_text(parts: PartSummaries) -> Text { parts.map(part => part.text()).join(" ") }

// ## The calling side

pub fn send_begin(edit connection: Connection, ours: Summary, table_name: TableName?) {
  ending = if table_name is some(name) { " {name}" } else { "" }
  connection.send("BEGIN {ours.text()}{ending}\n")
}

pub fn send_swap(edit connection: Connection, chosen: [Range], view: State, places: [Place]) {
  names = chosen.map(range => range.text()).join(" ")
  send_with_records(edit connection, "SWAP {places.size} {names}", view, places)
}

// Returns what follows the reply's OK.
fn read_reply(edit connection: Connection) -> Text {
  line = read_line(edit connection)
  if line.strip_prefix("ERR ") is some(word) { fail Refused { word } }
  required(line.strip_prefix("OK "))
}

pub fn read_begin_reply(edit connection: Connection) -> Summary {
  required(summaries.parse(read_reply(edit connection)))
}

// Returns whether the other side is the replica whose own key this is.
pub fn ask_if_own_key(edit connection: Connection, key: Str) -> Bool {
  connection.send("GET {key}\n")
  read_line(edit connection) == "ERR own_peer"
}

pub fn read_split_reply(edit connection: Connection) -> PartSummaries {
  parse_parts(read_reply(edit connection).split(' ').list())
}

// Returns how many records follow.
pub fn read_swap_reply(edit connection: Connection) -> RecordCount {
  parse_count(read_reply(edit connection))
}

// Returns how many records the peer's report says that it corrected.
pub fn read_end_reply(edit connection: Connection) -> Int {
  report = read_reply(edit connection)
  (_, corrected) = report.cut_text(" corrected=")
  required(required(corrected).parse_digits(10))
}
