// Runs built replicas for the scripts. The program's path is in PROGRAM. They're numbered from 0,
// and use the free ports from PORT on.
import exec
import io
import net
import settings
import ./clients { batch, begin_empty, Client }

pub data Setup {
  number: Int = 0,
  peers: List<Int> = [1],
  memory: Setting? = none,     // its limit, as STET_MEMORY takes it
  has_schedule: Bool = false,  // Its rounds are a second apart.
  keeps_log: Bool = false,     // Its log goes to a file, and not to the script's.
}

// When it's dropped, it has to stop cleanly, and its data is removed.
pub unique type Replica { pub setup: Setup, process: Process?, _folder: Folder }

unique type Process { id: exec.ChildId } cleanup stop(id)

unique type Folder { number: Int } cleanup remove_folder(number)

pub fn Setup.start(self) -> Replica {
  Replica { setup: self, process: @launch(), _folder: Folder { number: @number } }
}

// The replica that a script is about. Its peer is number 1, which needn't be running.
pub fn start(memory: Setting?) -> Replica { Setup { memory }.start() }

pub fn start_peer(memory: Setting? = "4G") -> Replica {
  Setup { number: 1, peers: [0], memory }.start()
}

// Stops it, and starts it on the same data, with any changes to its setup.
pub fn Replica.restart(edit self) {
  @process = none
  @process = @setup.launch()
}

// The same, but it loses its data.
pub fn Replica.restart_empty(edit self) {
  @process = none
  remove_folder(@setup.number)
  @process = @setup.launch()
}

// It's lent more memory to write these rows, so it may begin fuller than writes could make it.
pub fn start_overfull<E>(memory: Setting, write_rows: fn(Replica) fails E) -> Replica {
  var replica = start("256M")
  write_rows(replica)
  replica.setup.memory = memory
  replica.restart()
  replica
}

fn port_of(number: Int) -> net.Port {
  first = settings.port("PORT") else panic("PORT isn't set")
  net.Port(Int(first) + number)
}

pub fn address_of(number: Int) -> Text { "127.0.0.1:{port_of(number)}" }

pub fn Replica.address(self) -> Text { address_of(@setup.number) }

fn Setup.launch(self) -> Process {
  program = Env.get("PROGRAM") else panic("PROGRAM isn't set")
  var flags: List<Text> = ["--listen", address_of(@number), "--data", "data-{@number}"]
  for peer in @peers { flags.append(["--peer", address_of(peer)]) }
  if @has_schedule { flags.append(["--every", "1"]) }

  var settings = List<exec.EnvVar>()
  if @memory is some(limit) {
    settings.push(exec.EnvVar { name: "STET_MEMORY", value: limit })
  }

  error: exec.Stdio = if @keeps_log { :file("log-{@number}", :truncate) } else { :inherit }
  options = exec.Start { output: :pipe, error, settings }
  :started(child) =
    exec.start(exec.any_program(program, flags), options) else panic("the replica didn't start")
  if Exec.stream(child, :output)?.next() is none { panic("the replica didn't start") }
  Process { id: child.into_id() }
}

fn stop(id: exec.ChildId) {
  if exec.stop(id.into_owner(), :term, 10s) is not :exited(0) {
    panic("a replica didn't stop cleanly")
  }
}

fn remove_folder(number: Int) {
  io.remove_tree("data-{number}") catch _ { panic("a replica's data couldn't be removed") }
}

// Returns what this run has logged, if its setup keeps that.
pub fn Replica.log(self) -> Text { io.read_text("log-{@setup.number}") }

// It still takes connections, and answers none until it's thawed.
pub fn Replica.freeze(self) {
  if Exec.signal(@child(), :stop, false) is not :done { panic("a replica didn't freeze") }
}

pub fn Replica.thaw(self) {
  if Exec.signal(@child(), :cont, false) is not :done { panic("a replica didn't thaw") }
}

fn Replica.child(self) -> exec.ChildId { @process?.id else panic("it only stops to restart") }

// ## Requests

pub fn Replica.connect(self, timeout: Duration = 5m) -> Client {
  Client(port_of(@setup.number), timeout)
}

// Returns the first line of the reply, on a connection of its own.
pub fn Replica.ask(self, request: Str) -> Text {
  var client = @connect()
  client.ask(request)
}

pub fn Replica.sum(self) -> Text { @ask("SUM *") }

pub fn Replica.begin_session(self) -> Client {
  var caller = @connect()
  if not caller.ask(begin_empty).starts_with("OK ") { panic("no session began") }
  caller
}

// A caller begins a session, says no more while the work runs, and then hangs up.
pub fn Replica.during_session<E>(self, work: fn() fails E) {
  _caller = @begin_session()
  work()
}

pub fn Replica.write(self, count: Int, line: fn(Int) -> Text, batch_size: Int = 256) {
  for first in 0..count by batch_size {
    size = min(batch_size, count - first)
    if not @write_batch(first, size, line) { panic("a batch wasn't saved") }
  }
}

// Writes until not even one more record is saved, and returns how many were.
pub fn Replica.write_until_full(self, line: fn(Int) -> Text, batch_size: Int) -> Int {
  var count = 0
  for size in [batch_size, 1] {
    while @write_batch(count, size, line) { count += size }
  }

  count
}

// Returns false if the replica says that it didn't save them.
fn Replica.write_batch(self, first: Int, size: Int, line: fn(Int) -> Text) -> Bool {
  reply = @ask(batch(first, size, line))
  if reply != "OK {size}" and reply != "ERR not_saved" { panic("a batch got the wrong reply") }
  reply == "OK {size}"
}

// Its REPAIR has to give a report that ends in this way.
pub fn Replica.check_repair(self, title: Str, expected: Str) {
  began = Clock.monotonic()
  report = @ask("REPAIR")
  Console.print("{title}: {report} in {Clock.monotonic() - began}")
  if not report.ends_with("unresolved=0 {expected}") { panic("the report is wrong") }
}

pub fn expect_equal_tables(left: Replica, right: Replica) {
  if left.sum() != right.sum() { panic("the replicas still differ") }
}
