// A replica whose table takes a third of its memory has to be able to hand all of it over, whatever
// the size of its rows and whichever side calls. A free port is in PORT.
import net
import settings
import ./replicas

const table_bytes = 700 * 65_536

// A stale peer needs more, since its view keeps the records that the repair replaces.
table PeerTable | memory: Setting {
  empty         | "128M"
  stale         | "256M"
}

type Caller = holder | peer

fn main() {
  port = settings.port("PORT") else panic("PORT isn't set")
  for value_size in [65_536, 1_000] {
    for peer_table in PeerTable.all {
      for caller in Caller.all { check_repair(port, port + 1, value_size, peer_table, caller) }
    }
  }
}

fn check_repair(
  holder: net.Port,
  peer: net.Port,
  value_size: Int,
  peer_table: PeerTable,
  caller: Caller,
) {
  holder_server = replicas.start(holder, peer_port: peer, memory: "128M")
  peer_server = replicas.start(peer, peer_port: holder, memory: peer_table.memory)

  rows = table_bytes / value_size
  stale_rows = if peer_table is :stale { rows } else { 0 }
  fill(holder, rows, value_size, version: 2)
  fill(peer, stale_rows, value_size, version: 1)

  (port, expected) = match caller {
    :holder => (holder, "sent={rows} received=0 corrected=0 peer_corrected={rows}")
    :peer => (peer, "sent={stale_rows} received={rows} corrected={rows} peer_corrected=0")
  }

  title = "{value_size} bytes a row, the peer is {peer_table.name}, the {caller.name} calls"
  replicas.repair(title, port, expected)
  replicas.expect_equal_tables(holder, peer)

  replicas.discard(holder_server, holder)
  replicas.discard(peer_server, peer)
}

// Each batch has about a megabyte at most, so that only the repair is short of memory.
fn fill(port: net.Port, rows: Int, value_size: Int, version: Int) {
  value = "v".repeat(value_size)
  batch_size = min(256, 1_048_576 / value_size)
  replicas.write(port, rows, i => "PUT k{i} {version} {value}", batch_size)
}
