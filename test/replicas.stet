// Starts built replicas and calls them, for the scripts in this folder. The program's path is in
// PROGRAM.
import exec
import io
import net
import server/listener

// `memory` is its limit, as STET_MEMORY takes it.
pub fn start(port: net.Port, peer_port: net.Port, memory: Setting? = none) -> exec.Child {
  program = Env.get("PROGRAM") else panic("PROGRAM isn't set")
  command = exec.any_program(program, [
    "--listen",
    "127.0.0.1:{port}",
    "--peer",
    "127.0.0.1:{peer_port}",
    "--data",
    "data-{port}",
  ])
  var settings = List<exec.EnvVar>()
  if memory is some(limit) {
    settings.push(exec.EnvVar { name: "STET_MEMORY", value: limit })
  }

  :started(server) = exec.start(command, exec.Start { output: :pipe, error: :inherit, settings })
    else panic("the replica didn't start")
  if Exec.stream(server, :output)?.next() is none { panic("the replica didn't start") }
  server
}

// Stops the replica that's at this port, and removes its data.
pub fn discard(take server: exec.Child, port: net.Port) {
  if exec.stop(server, :term, 10s) is not :exited(0) { panic("a replica didn't stop cleanly") }
  io.remove_tree("data-{port}")
}

pub fn ask(port: net.Port, request: Str) -> Text {
  socket = net.connect("127.0.0.1", port)
  var connection = listener.wrap_outgoing(socket.id(), 5m)
  connection.send(request)
  connection.read_line(256).utf8_lossy()
}

pub fn write(port: net.Port, count: Int, line: fn(Int) -> Text, batch_size: Int = 256) {
  for first in 0..count by batch_size {
    size = min(batch_size, count - first)
    var request = "BATCH {size}\n"
    for i in first..first + size { request.add("{line(i)}\n") }
    if ask(port, request) != "OK {size}" { panic("a batch wasn't saved") }
  }
}

pub fn repair(title: Str, port: net.Port, expected: Str) {
  began = Clock.monotonic()
  report = ask(port, "REPAIR\n")
  Console.print("{title}: {report} in {Clock.monotonic() - began}")
  if not report.ends_with("unresolved=0 {expected}") { panic("the report is wrong") }
}

pub fn expect_equal_tables(left: net.Port, right: net.Port) {
  if ask(left, "SUM *\n") != ask(right, "SUM *\n") { panic("the replicas still differ") }
}
