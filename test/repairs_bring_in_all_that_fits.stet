// Repairs have to bring in whatever a replica would accept as plain writes, however little memory
// it has left. It may take several, but each has to correct something. A free port is in PORT.
import net
import settings
import ./replicas { ask }

type Call = own_repair | peer_repair | own_sync

// What a full replica's peer has. It has no room for new rows, unless there are deletions.
type News = updates | deletions | updates_and_new_rows | deletions_and_new_rows

fn main() {
  port = settings.port("PORT") else panic("PORT isn't set")
  for call in Call.all {
    check_largest_rows(port, "256M", 2_600, call, "2600:626a8ee2a5f09088")
    check_largest_rows(port, "128M", 1_024, call, "1024:06c0ba550508368e")
  }

  var call = Call.own_repair
  for value_size in [1_000, 16_000, 65_536] {
    for news in News.all {
      check_against_plain_writes(port, value_size, news, call)
      call = if call is :own_repair { :peer_repair } else { :own_repair }
    }

    call = if call is :own_repair { :peer_repair } else { :own_repair }
  }
}

// The peer uses the port after `stale`.
fn check_largest_rows(stale: net.Port, memory: Setting, rows: Int, call: Call, sum: Str) {
  peer = stale + 1
  stale_server = replicas.start(stale, peer_port: peer, memory: memory)
  peer_server = replicas.start(peer, peer_port: stale, memory: "4G")
  for (port, version) in [(stale, 1), (peer, 2)] {
    value = "{version}".repeat(65_536)
    replicas.write(port, rows, i => "PUT k{i} {version} {value}", batch_size: 16)
  }

  if not catch_up(stale, call).starts_with("OK ") { panic("a repair corrected nothing") }
  for port in [stale, peer] {
    if ask(port, "SUM *\n") != "OK {sum}" { panic("a sum is wrong") }
  }

  replicas.discard(stale_server, stale)
  replicas.discard(peer_server, peer)
}

// Once repairs correct no more, a full replica mustn't take any of the peer's records from a
// client.
fn check_against_plain_writes(stale: net.Port, value_size: Int, news: News, call: Call) {
  peer = stale + 1
  stale_server = replicas.start(stale, peer_port: peer, memory: "128M")
  peer_server = replicas.start(peer, peer_port: stale, memory: "4G")
  (old_value, value) = ("v".repeat(value_size), "w".repeat(value_size))
  batch_size = min(256, 1_048_576 / value_size)
  rows = replicas.write_until_full(stale, i => "PUT k{i} 1 {old_value}", batch_size)

  is_update = news is :updates | :updates_and_new_rows
  var lines = List.filled_by(400, i => if is_update { "PUT k{i} 2 {value}" } else { "DEL k{i} 2" })
  if news is :updates_and_new_rows | :deletions_and_new_rows {
    lines.append(List.filled_by(300, i => "PUT new{i} 1 {value}"))
  }

  replicas.write(peer, lines.size, i => copy lines[i])
  reply = catch_up(stale, call)
  for line in lines {
    answer = ask(stale, "{line}\n")
    if answer == "OK 1" { panic("repairs left out a record that fits") }
    if answer != "OK 0" and reply.starts_with("OK ") { panic("a repair's OK was false") }
  }

  if not ask(peer, "SUM *\n").starts_with("OK {rows + lines.size - 400}:") {
    panic("the peer lacks some rows")
  }

  replicas.discard(stale_server, stale)
  replicas.discard(peer_server, peer)
}

// Calls until one succeeds or corrects nothing, and returns that one's reply.
fn catch_up(stale: net.Port, call: Call) -> Text {
  for count in 1..=20 {
    before = ask(stale, "SUM *\n")
    reply = match call {
      :own_repair => ask(stale, "REPAIR\n")
      :peer_repair => ask(stale + 1, "REPAIR\n")
      :own_sync => ask(stale, "SYNC\n")
    }

    if reply.starts_with("OK ") or ask(stale, "SUM *\n") == before {
      Console.print("{call.name}, {count} times: {reply}")
      return reply
    }
  }

  panic("twenty repairs weren't enough")
}
