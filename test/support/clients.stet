// A script's connection to a built replica.
import net
import server/listener

pub const begin_empty = "BEGIN 0:0000000000000000"

// It stays open until it's dropped.
pub unique type Client { socket: net.Conn, connection: listener.Connection }

pub fn Client.new(port: net.Port, timeout: Duration) -> Client {
  socket = net.connect("127.0.0.1", port)
  connection = listener.wrap_outgoing(socket.id(), timeout)
  Client { socket, connection }
}

// Adds the last line's ending.
pub fn Client.send(edit self, request: Str) {
  @connection.send("{request}\n")
  @connection.flush()
}

pub fn Client.read_line(edit self) -> Text { @connection.read_line(70_000).utf8_lossy() }

// Returns the first line of the reply.
pub fn Client.ask(edit self, request: Str) -> Text {
  @send(request)
  @read_line()
}

// Returns the lines that follow the reply's count.
pub fn Client.ask_for_lines(edit self, request: Str) -> Text {
  count = @ask(request).cut(' ').1?.to_int() else panic("the reply has no count")
  var lines = ""
  for _ in 0..count { lines.add("{@read_line()}\n") }
  lines
}

// The next lines have to be these.
pub fn Client.expect_lines(edit self, expected: Str) {
  for wanted in expected.lines() {
    line = @read_line()
    if line != wanted {
      Log.line("expected {wanted.first_bytes(80)}, and got {line.first_bytes(80)}")
      panic("a reply is wrong")
    }
  }
}

pub fn Client.expect_closed(edit self) {
  _ = @read_line() catch reason {
    if reason is :closed { return }
    fail reason
  }

  panic("the connection is still open")
}

pub fn Client.check(edit self, request: Str, expected: Str) {
  @send(request)
  @expect_lines(expected)
}

// The request that writes the lines with these numbers.
pub fn batch(first: Int, size: Int, line: fn(Int) -> Text) -> Text {
  var request = "BATCH {size}"
  for i in first..first + size { request.add("\n{line(i)}") }
  request
}
