// A full replica with both short and large rows has to refill its peer at the first try. A free
// port is in PORT.
import net
import settings
import ./replicas { Client }

data Mix { memory: Setting, short_rows: Int, value_size: Int = 65_536, batch_size: Int = 256 }

fn main() {
  port = settings.port("PORT") else panic("PORT isn't set")
  mixes: List<Mix> = [
    Mix { memory: "256M", short_rows: 50_000 },
    Mix { memory: "384M", short_rows: 100_000 },
  ]
  for mix in mixes {
    for caller in [port, port + 1] { check_refill(port, mix, caller) }
  }
}

// The peer uses the port after `holder`.
fn check_refill(holder: net.Port, mix: Mix, caller: net.Port) {
  peer = holder + 1
  holder_server = replicas.start(holder, peer_port: peer, memory: mix.memory)
  peer_server = replicas.start(peer, peer_port: holder, memory: "4G")
  fill(holder, mix)

  if not replicas.ask(caller, "REPAIR\n").starts_with("OK ") { panic("the refill failed") }
  replicas.expect_equal_tables(holder, peer)
  replicas.discard(holder_server, holder)
  replicas.discard(peer_server, peer)
}

// The batch that doesn't fit may be refused or reset. Single rows have to be refused.
fn fill(port: net.Port, mix: Mix) {
  replicas.write(port, mix.short_rows, i => "PUT {i} 1 vvvvvvvvvv")

  value = "v".repeat(mix.value_size)
  var count = 0, writer = Client(port)
  loop {
    request = replicas.batch(count, mix.batch_size, i => "PUT big{i} 1 {value}")
    reply = writer.ask(request) catch _ { break }
    if reply != "OK {mix.batch_size}" { break }
    count += mix.batch_size
  }

  writer = Client(port)
  while writer.ask("PUT big{count} 1 {value}\n") != "ERR not_saved" { count += 1 }
}
