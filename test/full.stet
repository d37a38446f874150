// A replica that's full has to be able to refill an empty peer. A free port is in PORT.
import settings
import ./replicas

fn main() {
  holder = settings.port("PORT") else panic("PORT isn't set")
  peer = holder + 1
  holder_server = replicas.start(holder, peer_port: peer, memory: "256M")
  peer_server = replicas.start(peer, peer_port: holder, memory: "4G")

  value = "v".repeat(16_000)
  rows = replicas.write_until_full(holder, i => "PUT k{i} 1 {value}", batch_size: 64)
  if rows < 8_389 { panic("it refused writes too soon") }

  replicas.repair(
    "a full replica",
    holder,
    "sent={rows} received=0 corrected=0 peer_corrected={rows}",
  )
  replicas.expect_equal_tables(holder, peer)

  replicas.discard(holder_server, holder)
  replicas.discard(peer_server, peer)
}
