// Repairs built replicas that have little memory. A free port is in PORT.
import settings
import ./replicas

fn main() {
  port = settings.port("PORT") else panic("PORT isn't set")
  left_server = replicas.start(port, peer_port: port + 1, memory: "128M")
  right_server = replicas.start(port + 1, peer_port: port, memory: "128M")

  replicas.write(port, 700, i => "PUT k{i} 2 {"a".repeat(65_536)}", batch_size: 16)
  replicas.repair("46 MB of rows", port, "sent=700 received=0 corrected=0 peer_corrected=700")
  replicas.expect_equal_tables(port, port + 1)

  replicas.stop(left_server)
  replicas.stop(right_server)
}
