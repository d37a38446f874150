// A long repair has to finish, in several rounds if need be, while a replica with little memory
// takes 1,000 updates a second. Run it in an empty folder, with the built program's path in PROGRAM
// and a free port in PORT.
import net
import settings
import tasks
import /test/replicas
import /test/updates { Updater }

const rows = 1_000_000

fn main() {
  port = settings.port("PORT") else panic("PORT isn't set")
  server = replicas.start(port, peer_port: port + 1, memory: "128M")
  peer_server = replicas.start(port + 1, peer_port: port, memory: "4G")
  replicas.write(port, rows, i => "PUT k{i} 1 vvvvvvvvvv")
  replicas.write(port + 1, rows, i => "PUT k{i} 0 vvvvvvvvvv")

  has_finished = tasks.cancel_when(
    () => any _ in 0..10 { replicas.ask(port, "SYNC\n") == "OK 1" },
    () => update_until_canceled(port) catch _ {
      if not tasks.is_canceled() { panic("an update was reset") }
    },
  )
  if not has_finished { panic("none of ten rounds finished") }

  replicas.discard(server, port)
  replicas.discard(peer_server, port + 1)
}

fn update_until_canceled(port: net.Port) {
  var updater = Updater(port, rows, value_size: 10), due = Clock.monotonic()
  while not tasks.is_canceled() {
    updater.run(10)
    due += 10ms
    _ = tasks.sleep(due - Clock.monotonic())
  }
}
