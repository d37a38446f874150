// A full replica with both short and large rows has to refill its peer at the first try, whatever
// else it's asked to save. A free port is in PORT.
import net
import random
import settings
import ./replicas { Client }

data Mix { memory: Setting, short_rows: Int, batch_size: Int = 256 }

// What the holder is sent besides the repair's requests. None of it is newer than what it has.
type Extra = nothing | old_writes | stale_peer

fn main() {
  port = settings.port("PORT") else panic("PORT isn't set")
  mixes: List<Mix> = [
    Mix { memory: "256M", short_rows: 50_000 },
    Mix { memory: "384M", short_rows: 100_000 },
  ]
  for mix in mixes {
    for caller in [port, port + 1] { check_refill(port, mix, caller, :nothing) }
  }

  var rng = random.new(1)
  memories: List<Setting> = ["128M", "160M", "256M"]
  for memory in memories {
    for extra in Extra.all {
      // Below 160 MB, the promise is only for batches of up to 8 MB.
      batch_size = if memory == "128M" { 64 + rng.below(56) } else { 224 + rng.below(33) }
      mix = Mix { memory, short_rows: 40_000 + rng.below(80_000), batch_size }
      check_refill(port, mix, if rng.below(2) == 0 { port } else { port + 1 }, extra)
    }
  }
}

// The peer uses the port after `holder`.
fn check_refill(holder: net.Port, mix: Mix, caller: net.Port, extra: Extra) {
  Console.print("{mix}, with {extra.name}")
  peer = holder + 1
  holder_server = replicas.start(holder, peer_port: peer, memory: mix.memory)
  peer_server = replicas.start(peer, peer_port: holder, memory: "4G")
  fill(holder, mix)
  match extra {
    :nothing => {}
    :old_writes => for _ in 0..1_000 { _ = replicas.ask(holder, "PUT 0 0 old\n") }
    :stale_peer => replicas.write(peer, mix.short_rows, i => "PUT {i} 0 old")
  }

  if not replicas.ask(caller, "REPAIR\n").starts_with("OK ") { panic("the refill failed") }
  replicas.expect_equal_tables(holder, peer)
  replicas.discard(holder_server, holder)
  replicas.discard(peer_server, peer)
}

// The batch that doesn't fit may be refused or reset. Single rows have to be refused.
fn fill(port: net.Port, mix: Mix) {
  replicas.write(port, mix.short_rows, i => "PUT {i} 1 vvvvvvvvvv")

  value = "v".repeat(65_536)
  var count = 0, writer = Client(port)
  loop {
    request = replicas.batch(count, mix.batch_size, i => "PUT big{i} 1 {value}")
    reply = writer.ask(request) catch _ { break }
    if reply != "OK {mix.batch_size}" { break }
    count += mix.batch_size
  }

  writer = Client(port)
  while writer.ask("PUT big{count} 1 {value}\n") != "ERR not_saved" { count += 1 }
}
