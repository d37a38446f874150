// Runs rounds among built replicas, with the largest records and with little memory. A free port is
// in PORT.
import io
import net
import settings
import tasks
import server/listener { Connection }
import ./replicas { ask }

fn main() {
  port = settings.port("PORT") else panic("PORT isn't set")
  set: List<net.Port> = [port, port + 1, port + 2]
  check_largest_records(set)
  check_full_replica(set)
  check_running_out_of_memory(set)
}

// Each has a full batch of its own, and all three run a round at once.
fn check_largest_records(set: [net.Port]) {
  servers = set.map(port => replicas.start_in_set(port, set))
  for number, port in set {
    replicas.write(port, 256, i => replicas.largest_record(256 * number + i, "v"))
  }

  replies = tasks.map(set, port => ask(port, "SYNC\n"))
  if replies.any(reply => reply != "OK 3") { panic("a round was incomplete") }
  if not ask(set[0], "SUM *\n").starts_with("OK 768:") { panic("records are missing") }
  for peer in set[1..] { replicas.expect_equal_tables(set[0], peer) }
  for number, server in take servers { replicas.discard(server, set[number]) }
}

// It refills both peers by SYNC, and after a restart by its schedule.
fn check_full_replica(set: [net.Port]) {
  (holder, peers) = (set[0], set[1..])
  value = "v".repeat(65_536)
  for has_schedule in [false, true] {
    holder_server = replicas.start_in_set(holder, set, "128M", has_schedule)
    if not has_schedule {
      _ = replicas.write_until_full(holder, i => "PUT k{i} 1 {value}", batch_size: 15)
    }

    servers = peers.map(port => replicas.start_in_set(port, set))
    if has_schedule {
      socket = net.connect("127.0.0.1", holder)
      var operator = listener.wrap_outgoing(socket.id(), 5m)
      for peer in peers { wait_for(edit operator, "STATUS\n", "{peer} last=ok") }
    } else if ask(holder, "SYNC\n") != "OK 3" {
      panic("a full replica's round was incomplete")
    }

    for peer in peers { replicas.expect_equal_tables(holder, peer) }
    replicas.stop(holder_server)
    for number, server in take servers { replicas.discard(server, peers[number]) }
  }

  io.remove_tree("data-{holder}")
}

// The small replica runs out of memory amid the large one's rows, and still has to repair with the
// other.
fn check_running_out_of_memory(set: [net.Port]) {
  (small, large, other) = (set[0], set[1], set[2])
  large_server = replicas.start_in_set(large, set)
  other_server = replicas.start_in_set(other, set)
  replicas.write(large, 256, i => replicas.largest_record(i, "v"))

  // It only has room for one connection, so it doesn't list itself.
  small_server = replicas.start_in_set(small, [large, other], "16M", has_schedule: true)
  socket = net.connect("127.0.0.1", small)
  var operator = listener.wrap_outgoing(socket.id(), 5m)
  wait_for(edit operator, "STATUS\n", "{large} last=peer_failed age=never")
  reply = lines_of_reply(edit operator, "SYNC\n")
  if not reply.contains("{large} ERR peer_failed\n127.0.0.1:{other} OK ") {
    panic("the round didn't go on")
  }

  replicas.write(other, 1, _ => "PUT kiwi 1 new")
  wait_for(edit operator, "GET kiwi\n", "PUT kiwi 1 new")

  replicas.discard(small_server, small)
  replicas.discard(large_server, large)
  replicas.discard(other_server, other)
}

// Returns the lines that follow the reply's count.
fn lines_of_reply(edit connection: Connection, request: Str) -> Text {
  connection.send(request)
  heading = connection.read_line(256)
  count = heading.cut(' ').1?.to_int() else panic("the reply has no count")
  var lines = ""
  for _ in 0..count { lines.add("{connection.read_line(256).utf8_lossy()}\n") }
  lines
}

fn wait_for(edit connection: Connection, request: Str, wanted: Str) {
  began = Clock.monotonic()
  while not lines_of_reply(edit connection, request).contains(wanted) {
    if Clock.monotonic() - began > 2m { panic("the schedule didn't get there") }
    _ = tasks.sleep(100ms)
  }
}
