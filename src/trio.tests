// Helpers for scenes with three replicas, A, B and C, which each have all three as their peers.
import net
import server/scenarios { becomes_true, connect_to, start_command, HostProcess }
import ./main as replica
import ./scenes { load, send }

pub table Member | port: net.Port | address: Str {
  a              | 7001           | "127.0.0.1:7001"
  b              | 7002           | "127.0.0.1:7002"
  c              | 7003           | "127.0.0.1:7003"
}

pub const all_three = "--peer 127.0.0.1:7001 --peer 127.0.0.1:7002 --peer 127.0.0.1:7003"

pub const merged_sum = "OK 3:9c62c0d6dc93bac7"  // once they have all the fruit

pub fn with_no_replicas(scene: fn()) { scenarios.run(replica.main, autostart: false, scene) }

// Starts it on its own folder, and points the connection that has its name at it.
pub fn Member.start(self, flags: Str = all_three) -> HostProcess {
  process = start_command("--listen {@address} --data {@name} {flags}")
  expect becomes_true(5s, () => process.stdout().contains("listening on"))
  connect_to(@name, @port)
  process
}

pub fn Member.start_with_fruit(self, flags: Str = all_three) -> HostProcess {
  process = @start(flags)
  load(@name, match self {
    :a => ["PUT pear 1 green"]
    :b => ["PUT plum 1 ripe"]
    :c => ["DEL pear 2", "PUT fig 1 dry"]
  })

  process
}

pub fn sums() -> List<Text> { Member.all.map(member => send(member.name, "SUM *")) }

// Writes a reply as the ticket does, with letters for the addresses and slashes between the lines.
pub fn in_short(reply: Str) -> Text {
  var text = reply.replace("\n", " / ")
  for member in Member.all {
    text = text.replace(member.address, member.name.upper_ascii())
  }

  text
}

pub fn ask(connection: Str, request: Str) -> Text { in_short(send(connection, request)) }

// It's a kill, since in a scene one replica's shutdown also ends the others' idle connections.
pub fn stop(process: HostProcess) {
  process.signal(:kill)
  expect process.wait_for_exit(5s) is not none
}
