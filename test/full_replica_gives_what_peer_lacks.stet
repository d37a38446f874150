// A replica whose memory is full has to hand over all of its rows in one repair, though the peer
// has rows that it can't take.
import ./support/loads { Load }
import ./support/pairs { Call, Pair }

// These rows take half of the memory.
const load = Load { memory: "256M", value_size: 16_000, rows: 8_389, max_batch: 64 }
const peer_rows = 200

fn main() {
  check_handover(:own_repair, "ERR not_saved")
  check_handover(:peer_repair, "ERR peer_failed")
}

fn check_handover(call: Call, expected: Str) {
  pair = Pair(load.memory)
  rows = load.fill(pair.replica)
  pair.peer.write(peer_rows, i => "PUT new{i} 1 {load.value()}")

  if pair.call(call) != expected { panic("the call didn't fail as it should") }
  if not pair.peer.sum().starts_with("OK {rows + peer_rows}:") { panic("the peer lacks some rows") }
}
