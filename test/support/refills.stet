// Fills a built replica until it refuses writes, and requires it to hand all that it confirmed to
// an empty peer. It tries each side as the caller, before and after a restart with the same memory.
import ./loads { Load }
import ./replicas { Replica }

// For values of 16,000 bytes and up, the load's `rows` should be as many as take half of its
// memory. For short rows, they should be nine tenths of what earlier builds held.
pub fn check(load: Load) {
  title = "{load.memory}, keys of {load.key_size} bytes and values of {load.value_size}"
  var replica = replicas.start(load.memory)
  rows = load.fill(replica)
  refill_peers(title, replica, rows)

  replica.restart()
  refill_peers("{title}, restarted", replica, rows)
}

fn refill_peers(title: Str, replica: Replica, rows: Int) {
  for is_own_repair in [true, false] {
    peer = replicas.start_peer()
    if is_own_repair {
      replica.check_repair(title, "sent={rows} received=0 corrected=0 peer_corrected={rows}")
    } else {
      peer.check_repair(title, "sent=0 received={rows} corrected={rows} peer_corrected=0")
    }

    replicas.expect_equal_tables(replica, peer)
  }
}
