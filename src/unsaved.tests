// Repairs in which a replica can't save. "sick" and "well" are on machines of their own.
import net
import server/listener
import server/scenarios { host, TestHost }
import ./plain { PlainTable }
import ./samples { numbered_rows, Write }
import ./scenes { with_replicas, Setup }

with scenarios

table Machine | peer: Str {
  sick        | "well:8090"
  well        | "sick:8090"
}

const pair = Machine.all.map(machine => Setup {
  member: :a,
  flags: "--peer {machine.peer}",
  runs_as: :service_on(machine.name),
})

fn Machine.host(self) -> TestHost { host(@name) }

// Returns the last of that many lines of the reply.
fn Machine.ask(self, request: Str, lines: Size = 1) -> Text {
  @host().run_function(() => exchange(request, lines) catch _ { "no reply" })
}

fn exchange(request: Str, lines: Size) -> Text {
  socket = net.connect("127.0.0.1", 8090)
  var connection = listener.wrap_outgoing(socket.id(), 5m)
  connection.send("{request}\n")
  for _ in 1..lines { connection.skip_line() }
  connection.read_line(256).utf8_lossy()
}

fn Machine.load(self, lines: [Text]) {
  for batch in lines.chunks(256) {
    expect @ask("BATCH {batch.size}\n{batch.join("\n")}").starts_with("OK ")
  }
}

test "a replica whose disk is full hands over all of its rows in one repair" {
  set_time_limit(120s)
  with_replicas(pair, () => {
    Machine.sick.load(List.filled_by(10_000, i => "PUT k{i} 1 {"v".repeat(100)}"))
    Machine.well.load(List.filled_by(200, i => "PUT new{i} 1 {"n".repeat(100)}"))
    Machine.sick.host().set_disk_fault(:full)
    expect Machine.sick.ask("PUT pear 1 green") == "ERR not_saved"

    (caller, word) = each((Machine.well, "peer_failed"), (Machine.sick, "not_saved"))
    expect caller.ask("REPAIR") == "ERR {word}"
    expect caller.ask("STATUS", lines: 2) == "{caller.peer} last={word} age=never"
    expect Machine.well.ask("SUM *") == "OK 10200:065ee3db172ce56b"
    expect Machine.sick.ask("SUM *") == "OK 10000:9959f4de31231f0f"

    Machine.sick.host().set_disk_fault(:ok)
    expect Machine.sick.ask("REPAIR").ends_with(" corrected=200 peer_corrected=0")
  })
}

// These rows make a repair take several swaps. Each side has them at that version, if at all.
data Holding { writes: List<Write>, version_of_rows: samples.SmallVersion? }

fn Holding.lines(self) -> List<Text> {
  rows = if @version_of_rows is some(version) { numbered_rows(300, version) } else { [] }
  rows + @writes.map(write => write.line())
}

type DiskTrouble = full | failing

test "the peer gets all that's newer in the range, and the call only succeeds if nothing was due" (
  on_sick: Holding,
  on_well: Holding,
  caller: Machine,
  trouble: DiskTrouble,
  is_whole: Bool,
) {
  set_time_limit(120s)
  with_replicas(pair, () => {
    Machine.sick.load(on_sick.lines())
    Machine.well.load(on_well.lines())
    Machine.sick.host().set_disk_fault(if trouble is :full { :full } else { :error })
    range: Text = if is_whole { "*" } else { "6*" }
    reply = caller.ask("REPAIR {caller.peer} {range}")

    (sick, well) = (PlainTable(on_sick.lines()), PlainTable(on_well.lines()))
    handed_over = PlainTable(well.lines() + sick.within([range]).lines())
    expect Machine.well.ask("SUM *") == "OK {handed_over.summary("*")}"
    expect Machine.sick.ask("SUM *") == "OK {sick.summary("*")}"

    if well.within([range]).news_for(sick).is_empty() {
      given = sick.within([range]).news_for(well).size
      (ours, theirs) = if caller is :sick { (0, given) } else { (given, 0) }
      expect reply.ends_with(" corrected={ours} peer_corrected={theirs}")
      return
    }

    own_word: Text = if trouble is :full { "not_saved" } else { "unsure" }
    word: Text = if caller is :sick { own_word } else { "peer_failed" }
    expect reply == "ERR {word}"
    expect caller.ask("STATUS", lines: 2) == "{caller.peer} last={word} age=never"
  })
}
