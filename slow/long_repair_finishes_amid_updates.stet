// A long repair has to finish, in several rounds if need be, while a replica with little memory
// takes 1,000 updates a second. Run it in an empty folder, with the built program's path in PROGRAM
// and a free port in PORT.
import tasks
import /test/support/loads { Load }
import /test/support/pairs { Pair }
import /test/support/replicas { Replica }
import /test/support/updates { Updater }

const load = Load { value_size: 10, rows: 1_000_000 }

fn main() {
  pair = Pair(load.memory)
  load.write(pair.replica)
  load.write(pair.peer, version: 0)

  has_finished = tasks.cancel_when(
    () => any _ in 0..10 { pair.call(:own_sync) == "OK 1" },
    () => update_until_canceled(pair.replica) catch _ {
      if not tasks.is_canceled() { panic("an update was reset") }
    },
  )
  if not has_finished { panic("none of ten rounds finished") }
}

fn update_until_canceled(replica: Replica) {
  var updater = Updater(replica, load, :drawn(among: load.rows)), due = Clock.monotonic()
  while not tasks.is_canceled() {
    updater.run(10)
    due += 10ms
    _ = tasks.sleep(due - Clock.monotonic())
  }
}
