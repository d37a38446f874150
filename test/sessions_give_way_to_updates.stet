// A session's memory mustn't cost a client a read or a write.
import tasks
import ./support/clients { begin_empty }
import ./support/loads { Load }
import ./support/pairs { Pair }
import ./support/updates { Updater }

// Who keeps a session open: this replica's call to a frozen peer, or a caller that says no more.
type Holder = own_call | silent_caller

fn main() {
  check_updates(Load { memory: "128M", rows: 1_000_000, value_size: 10 }, count: 30_000)
  check_updates(Load { memory: "256M", rows: 2_000, value_size: 65_536 }, count: 3_000)
}

fn check_updates(load: Load, count: Int) {
  pair = Pair(load.memory, peer_memory: none)
  pair.peer.freeze()
  load.write(pair.replica)

  var updater = Updater(pair.replica, load, :drawn(among: load.rows))
  for holder in Holder.all {
    var session = pair.replica.connect()
    session.send(if holder is :own_call { "SYNC" } else { begin_empty })
    _ = tasks.sleep(100ms)

    updater.run(count)
    if holder is :own_call {
      session.expect_lines("INCOMPLETE 1\n{pair.peer.address()} ERR peer_failed")
    }
  }

  pair.peer.thaw()
}
