// Helpers for the tests that run the real main on a simulated network, disk and clock.
import net
import server/scenarios { becomes_true, connect_to, host, main_host, start_command, write_bytes }
import server/scenarios { HostProcess }
import ./main as replica

// ## Starting replicas

// A connection goes to A, unless the scene points it at another port.
pub table Member | port: net.Port | address: Str {
  a              | 8090           | "127.0.0.1:8090"
  b              | 9000           | "127.0.0.1:9000"
  c              | 9001           | "127.0.0.1:9001"
  d              | 9002           | "127.0.0.1:9002"
  e              | 9003           | "127.0.0.1:9003"
}

pub const trio: List<Member> = [:a, :b, :c]

pub fn peer_flags(peers: [Member]) -> Text { peers.map(peer => "--peer {peer.address}").join(" ") }

pub const only_a = peer_flags([:a])
pub const only_b = peer_flags([:b])
pub const all_three = peer_flags(trio)

// How a replica begins a scene.
pub data Setup { member: Member, flags: Text = "", rows: List<Text> = [], runs_as: Kind = :command }

pub type Kind =
  | command
  | service           // `main_host().start()` brings it back after a simulation has killed it.
  | service_on(Text)  // That machine has its own disk. The scene can't reach it to load rows.

// It has no rows, unless its folder had some.
pub fn bare(member: Member, flags: Str = "") -> Setup { Setup { member, flags } }

// Starts these replicas in order, and runs the scene, which may start more.
pub fn with_replicas(setups: [Setup], scene: fn()) {
  scenarios.run(replica.main, autostart: false, () => {
    for setup in setups { setup.start() }
    scene()
  })
}

// Runs A with no peers, as the program that `start`, `power_loss` and `send_sigterm` act on.
pub fn with_server(scene: fn()) {
  scenarios.run(replica.main, settings: ["--listen", Member.a.address], scene)
}

pub fn Setup.start(self) {
  match @runs_as {
    :command => _ = @start_as_command()
    :service => {
      main_host().start_service(@arguments())
      @connect_and_load()
    }
    :service_on(machine) => host(machine).start_service("--listen 0.0.0.0:{@member.port} {@flags}")
  }
}

// Returns its process, for a scene that stops it.
pub fn Setup.start_as_command(self) -> HostProcess {
  process = start_command(@arguments())
  expect becomes_true(5s, () => process.stdout().contains("listening on"))
  @connect_and_load()
  process
}

fn Setup.arguments(self) -> Text { "--listen {@member.address} --data {@member.name} {@flags}" }

fn Setup.connect_and_load(self) {
  @member.connect()
  load(@member.name, @rows)
}

// Points the connection that has its name at it.
pub fn Member.connect(self) { connect_to(@name, @port) }

// It's a kill, since in a scene one replica's shutdown also ends the others' idle connections.
pub fn stop(process: HostProcess) {
  process.signal(:kill)
  expect process.wait_for_exit(5s) is not none
}

// ## Talking to them

pub const empty_sum = "OK 0:0000000000000000"
pub const begin_empty = "BEGIN 0:0000000000000000"

// Sends a request on the named connection, which stays open. Returns the reply, which is empty if
// there wasn't one.
pub fn send(connection: Str, request: Str) -> Text {
  write_bytes(connection, "{request}\n", 50s).bytes().utf8_lossy().trim_suffix("\n")
}

// Returns what has arrived on the connection, or does within a second.
pub fn heard(connection: Str) -> Text {
  write_bytes(connection, "", 1s).bytes().utf8_lossy().trim_suffix("\n")
}

// Puts a reply on one line, with letters for the addresses and slashes between the lines.
pub fn in_short(reply: Str) -> Text {
  var text = reply.replace("\n", " / ")
  for member in Member.all {
    text = text.replace(member.address, member.name.upper_ascii())
  }

  text
}

pub fn ask(connection: Str, request: Str) -> Text { in_short(send(connection, request)) }

pub fn load(side: Str, lines: [Text]) {
  for batch in lines.chunks(256) {
    expect send(side, "BATCH {batch.size}\n{batch.join("\n")}").starts_with("OK ")
  }
}

pub fn sums(members: [Member]) -> List<Text> { members.map(member => send(member.name, "SUM *")) }

// Opens sessions with A, on the connections from "caller-0" on. Each has to get that reply.
pub fn open_sessions(count: Size, begin: Str = begin_empty, reply: Str = empty_sum) {
  for i in 0..count { expect send("caller-{i}", begin) == reply }
}
