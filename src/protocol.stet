// Reads requests and words replies. README.md describes the protocol.
import server/listener { Connection }
import ./records { Record, RecordKey }

// The longest line is a PUT, whose verb, version and spaces take under 32 bytes.
const max_line_size = records.max_key_size + records.max_value_size + 32

// The other side sent something that isn't part of the protocol.
pub data Malformed {}

pub type Request = get(RecordKey) | write(List<Record>)

pub fn read_request(edit connection: Connection) -> Request {
  parse_request(read_line(edit connection)) else fail Malformed {}
}

fn read_line(edit connection: Connection) -> Text {
  connection.read_line(max_line_size).into_text() else fail Malformed {}
}

fn parse_request(line: Str) -> Request? {
  match line.split(' ').list() {
    ["GET", key] => :get(try RecordKey.of(key))
    ["PUT" | "DEL", ..] => :write([try records.parse(line)])
    else => none
  }
}

// The number of records, and then a line for each.
pub fn listing(batch: [Record]) -> Text {
  var text = "{batch.size}"
  for record in batch { text.add("\n{record.line()}") }
  text
}
