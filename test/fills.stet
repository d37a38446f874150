// Fills a built replica with rows of one size, for the scripts about what it does next.
import exec
import net
import ./replicas { Client }

// It has to confirm `min_rows` or more, which is 95% of what earlier builds held.
pub data Load { memory: Setting = "128M", value_size: Int, min_rows: Int }

pub const usual = Load { value_size: 4_000, min_rows: 20_850 }

pub fn Load.line(self, number: Int, version: Int, filler: Str) -> Text {
  "PUT k{number} {version} {filler.repeat(@value_size)}"
}

// Returns how many rows it confirmed.
pub fn Load.fill(self, port: net.Port, batch_size: Int = 16) -> Int {
  rows = replicas.write_until_full(port, i => @line(i, 1, "v"), batch_size)
  if rows < @min_rows { panic("it refused writes too soon") }
  rows
}

// Updates 4,000 rows, one at a time.
pub fn Load.update(self, port: net.Port, version: Int, stride: Int = 1) {
  var client = Client(port)
  for i in 0..4_000 { client.check(@line(i * stride, version, "w"), "OK 1") }
}

// The peer uses the next port. It has the same rows, and newer versions of 2,000.
pub fn start_pair(port: net.Port, load: Load) -> (exec.Child, exec.Child) {
  server = replicas.start(port, peer_port: port + 1, memory: load.memory)
  peer_server = replicas.start(port + 1, peer_port: port, memory: "4G")
  replicas.write(port + 1, load.fill(port), i => load.line(i, 1, "v"))
  replicas.write(port + 1, 2_000, i => load.line(i, 2, "n"))
  (server, peer_server)
}
