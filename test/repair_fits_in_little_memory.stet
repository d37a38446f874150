// A replica whose table takes a third of its memory has to be able to hand all of it over, whatever
// the size of its rows and whichever side calls.
import ./support/loads { Load }
import ./support/pairs { either_side, Call, Pair }

const table_bytes = 700 * 65_536

// A stale peer needs more, since its view keeps the records that the repair replaces.
table PeerTable | memory: Setting {
  empty         | "128M"
  stale         | "256M"
}

fn main() {
  for value_size in [65_536, 1_000] {
    load = Load { value_size, rows: table_bytes / value_size }
    for peer_table in PeerTable.all {
      for call in either_side { check_repair(load, peer_table, call) }
    }
  }
}

fn check_repair(load: Load, peer_table: PeerTable, call: Call) {
  pair = Pair(load.memory, peer_table.memory)
  rows = load.rows
  stale_rows = if peer_table is :stale { rows } else { 0 }
  load.write(pair.replica, version: 2)
  load.write(pair.peer, stale_rows)

  title = "{load.value_size} bytes a row, the peer is {peer_table.name}, by {call.name}"
  if call is :own_repair {
    pair.replica.check_repair(title, "sent={rows} received=0 corrected=0 peer_corrected={rows}")
  } else {
    expected = "sent={stale_rows} received={rows} corrected={rows} peer_corrected=0"
    pair.peer.check_repair(title, expected)
  }

  pair.expect_equal_tables()
}
