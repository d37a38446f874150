// Repairs two built replicas over real sockets, with a large table and with the largest records.
// The program's path is in PROGRAM, and a free port in PORT. ROWS sets the size of the table.
import exec
import net
import settings
import server/listener

const batch_size = 256

fn main() {
  program = Env.get("PROGRAM") else panic("PROGRAM isn't set")
  port = settings.port("PORT") else panic("PORT isn't set")
  rows = (Env.get("ROWS") else "100000").to_int() else panic("ROWS isn't a number")

  left_server = start_replica(program, port, peer_port: port + 1)
  right_server = start_replica(program, port + 1, peer_port: port)
  check_repairs(left: port, right: port + 1, rows: rows)
  for stopped in [exec.stop(left_server, :term, 10s), exec.stop(right_server, :term, 10s)] {
    if stopped is not :exited(0) { panic("a replica didn't stop cleanly") }
  }
}

fn check_repairs(left: net.Port, right: net.Port, rows: Int) {
  write(left, rows, i => "PUT user:{i} 1 row number {i}")
  repair("an empty replica", right, "sent=0 received={rows} corrected={rows} peer_corrected=0")

  write(left, 3, i => "PUT user:{i} 2 edited")
  write(right, 2, i => "DEL user:{10 + i} 2")
  repair("a handful of rows", left, "sent=5 received=2 corrected=2 peer_corrected=3")

  write(left, rows, i => "PUT user:{i} 3 rewritten")
  repair("every row", left, "sent={rows} received=0 corrected=0 peer_corrected={rows}")

  write(left, batch_size, i => largest_record(i, "a"))
  write(right, batch_size, i => largest_record(i, "b"))
  repair("the largest records", left, "sent=256 received=256 corrected=256 peer_corrected=0")

  repair("equal replicas", right, "sent=0 received=0 corrected=0 peer_corrected=0")
  if ask(left, "SUM *\n") != ask(right, "SUM *\n") { panic("the replicas still differ") }
}

fn largest_record(number: Int, filler: Str) -> Text {
  "PUT {number.zero_pad(4).repeat(256)} {Int.max_value()} {filler.repeat(65_536)}"
}

fn start_replica(program: Str, port: net.Port, peer_port: net.Port) -> exec.Child {
  command = exec.any_program(program, [
    "--listen",
    "127.0.0.1:{port}",
    "--peer",
    "127.0.0.1:{peer_port}",
    "--data",
    "data-{port}",
  ])
  :started(server) = exec.start(command, exec.Start { output: :pipe, error: :inherit })
    else panic("the replica didn't start")
  if Exec.stream(server, :output)?.next() is none { panic("the replica didn't start") }
  server
}

fn ask(port: net.Port, request: Str) -> Text {
  socket = net.connect("127.0.0.1", port)
  var connection = listener.wrap_outgoing(socket.id(), 5m)
  connection.send(request)
  connection.read_line(256).utf8_lossy()
}

fn write(port: net.Port, count: Int, line: fn(Int) -> Text) {
  for first in 0..count by batch_size {
    size = min(batch_size, count - first)
    var request = "BATCH {size}\n"
    for i in first..first + size { request.add("{line(i)}\n") }
    if ask(port, request) != "OK {size}" { panic("a batch wasn't saved") }
  }
}

fn repair(title: Str, port: net.Port, expected: Str) {
  began = Clock.monotonic()
  report = ask(port, "REPAIR\n")
  Console.print("{title}: {report} in {Clock.monotonic() - began}")
  if not report.ends_with("unresolved=0 {expected}") { panic("the report is wrong") }
}
