// Starts built replicas and calls them, for the scripts in this folder. The program's path is in
// PROGRAM.
import exec
import io
import net
import server/listener

// `memory` is its limit, as STET_MEMORY takes it.
pub fn start(port: net.Port, peer_port: net.Port, memory: Setting? = none) -> exec.Child {
  start_in_set(port, [peer_port], memory)
}

// With a schedule, its rounds are a second apart.
pub fn start_in_set(
  port: net.Port,
  peer_ports: [net.Port],
  memory: Setting? = none,
  has_schedule: Bool = false,
) -> exec.Child {
  program = Env.get("PROGRAM") else panic("PROGRAM isn't set")
  var flags: List<Text> = ["--listen", "127.0.0.1:{port}", "--data", "data-{port}"]
  for peer in peer_ports { flags.append(["--peer", "127.0.0.1:{peer}"]) }
  if has_schedule { flags.append(["--every", "1"]) }

  command = exec.any_program(program, flags)
  var settings = List<exec.EnvVar>()
  if memory is some(limit) {
    settings.push(exec.EnvVar { name: "STET_MEMORY", value: limit })
  }

  :started(server) = exec.start(command, exec.Start { output: :pipe, error: :inherit, settings })
    else panic("the replica didn't start")
  if Exec.stream(server, :output)?.next() is none { panic("the replica didn't start") }
  server
}

pub fn stop(take server: exec.Child) {
  if exec.stop(server, :term, 10s) is not :exited(0) { panic("a replica didn't stop cleanly") }
}

// Stops the replica that's at this port, and removes its data.
pub fn discard(take server: exec.Child, port: net.Port) {
  stop(server)
  io.remove_tree("data-{port}")
}

// It still takes connections, and answers none until it's thawed.
pub fn freeze(server: exec.Child) {
  if Exec.signal(server, :stop, false) is not :done { panic("a replica didn't freeze") }
}

pub fn thaw(server: exec.Child) {
  if Exec.signal(server, :cont, false) is not :done { panic("a replica didn't thaw") }
}

// A connection, which stays open until this is dropped.
pub unique type Client { socket: net.Conn, connection: listener.Connection }

pub fn Client.new(port: net.Port, timeout: Duration = 5m) -> Client {
  socket = net.connect("127.0.0.1", port)
  connection = listener.wrap_outgoing(socket.id(), timeout)
  Client { socket, connection }
}

pub fn Client.send(edit self, request: Str) {
  @connection.send(request)
  @connection.flush()
}

pub fn Client.read_line(edit self) -> Text { @connection.read_line(70_000).utf8_lossy() }

// The next lines have to be these.
pub fn Client.expect_lines(edit self, expected: Str) {
  for wanted in expected.lines() {
    line = @read_line()
    if line != wanted {
      Log.line("expected {wanted.first_bytes(80)}, and got {line.first_bytes(80)}")
      panic("a reply is wrong")
    }
  }
}

pub fn Client.check(edit self, request: Str, expected: Str) {
  @send("{request}\n")
  @expect_lines(expected)
}

pub fn Client.ask(edit self, request: Str) -> Text {
  @send(request)
  @read_line()
}

// Returns the first line of the reply.
pub fn ask(port: net.Port, request: Str) -> Text {
  var client = Client(port)
  client.ask(request)
}

pub fn begin_session(port: net.Port) -> Client {
  var caller = Client(port)
  if not caller.ask("BEGIN 0:0000000000000000\n").starts_with("OK ") { panic("no session began") }
  caller
}

// A caller begins a session, says no more while the work runs, and then hangs up.
pub fn during_session<E>(port: net.Port, work: fn() fails E) {
  _caller = begin_session(port)
  work()
}

pub fn write(port: net.Port, count: Int, line: fn(Int) -> Text, batch_size: Int = 256) {
  for first in 0..count by batch_size {
    size = min(batch_size, count - first)
    if not write_batch(port, first, size, line) { panic("a batch wasn't saved") }
  }
}

// Writes until not even one more record is saved, and returns how many were.
pub fn write_until_full(port: net.Port, line: fn(Int) -> Text, batch_size: Int) -> Int {
  var count = 0
  for size in [batch_size, 1] {
    while write_batch(port, count, size, line) { count += size }
  }

  count
}

// Returns false if the replica says that it didn't save them.
fn write_batch(port: net.Port, first: Int, size: Int, line: fn(Int) -> Text) -> Bool {
  reply = ask(port, batch(first, size, line))
  if reply != "OK {size}" and reply != "ERR not_saved" { panic("a batch got the wrong reply") }
  reply == "OK {size}"
}

pub fn batch(first: Int, size: Int, line: fn(Int) -> Text) -> Text {
  var request = "BATCH {size}\n"
  for i in first..first + size { request.add("{line(i)}\n") }
  request
}

pub fn repair(title: Str, port: net.Port, expected: Str) {
  began = Clock.monotonic()
  report = ask(port, "REPAIR\n")
  Console.print("{title}: {report} in {Clock.monotonic() - began}")
  if not report.ends_with("unresolved=0 {expected}") { panic("the report is wrong") }
}

// Each repair has to correct something in the stale replica.
pub fn repair_until_done(stale: net.Port, caller: net.Port, max_repairs: Int) {
  for _ in 0..max_repairs {
    before = ask(stale, "SUM *\n")
    reply = ask(caller, "REPAIR\n")
    if ask(stale, "SUM *\n") == before { panic("a repair corrected nothing") }
    if reply.starts_with("OK ") { return }
  }

  panic("it took too many repairs")
}

pub fn expect_equal_tables(left: net.Port, right: net.Port) {
  if ask(left, "SUM *\n") != ask(right, "SUM *\n") { panic("the replicas still differ") }
}

pub fn largest_record(number: Int, filler: Str) -> Text {
  "PUT {number.zero_pad(4).repeat(256)} {Int.max_value()} {filler.repeat(65_536)}"
}
