// Repairs two built replicas over real sockets, with a large table and with the largest records.
// A free port is in PORT. ROWS sets the size of the table.
import net
import settings
import ./replicas { ask, largest_record, repair, write }

const batch_size = 256

fn main() {
  port = settings.port("PORT") else panic("PORT isn't set")
  rows = (Env.get("ROWS") else "100000").to_int() else panic("ROWS isn't a number")

  left_server = replicas.start(port, peer_port: port + 1)
  right_server = replicas.start(port + 1, peer_port: port)
  check_repairs(left: port, right: port + 1, rows: rows)
  replicas.discard(left_server, port)
  replicas.discard(right_server, port + 1)
}

fn check_repairs(left: net.Port, right: net.Port, rows: Int) {
  write(left, rows, i => "PUT user:{i} 1 row number {i}")
  repair("an empty replica", right, "sent=0 received={rows} corrected={rows} peer_corrected=0")

  write(left, 3, i => "PUT user:{i} 2 edited")
  write(right, 2, i => "DEL user:{10 + i} 2")
  repair("a handful of rows", left, "sent=5 received=2 corrected=2 peer_corrected=3")

  write(left, rows, i => "PUT user:{i} 3 rewritten")
  repair("every row", left, "sent={rows} received=0 corrected=0 peer_corrected={rows}")

  write(right, rows, i => "PUT user:{i} 4 rewritten again")
  repair_in_slices("every row", left, right, rows)

  write(left, batch_size, i => largest_record(i, "a"))
  write(right, batch_size, i => largest_record(i, "b"))
  repair("the largest records", left, "sent=256 received=256 corrected=256 peer_corrected=0")

  write(right, batch_size, i => largest_record(i, "c"))
  repair_in_slices("the largest records", left, right, batch_size)

  repair("equal replicas", right, "sent=0 received=0 corrected=0 peer_corrected=0")
  replicas.expect_equal_tables(left, right)
}

// The stale replica calls. Each slice has to mend its own range, and leave the later ones
// differing.
fn repair_in_slices(title: Str, stale: net.Port, fresh: net.Port, differing: Int) {
  began = Clock.monotonic()
  var corrected = 0
  for digit in 0..16 {
    range = "{digit.hex(1)}*"
    report = ask(stale, "REPAIR 127.0.0.1:{fresh} {range}\n")
    if count_in(report, "unresolved") != 15 - digit { panic("the wrong ranges are unresolved") }
    if ask(stale, "SUM {range}\n") != ask(fresh, "SUM {range}\n") { panic("a slice still differs") }
    corrected += count_in(report, "corrected")
  }

  Console.print("{title}, in slices: {corrected} corrected in {Clock.monotonic() - began}")
  if corrected != differing { panic("the reports are wrong") }
  replicas.expect_equal_tables(stale, fresh)
}

fn count_in(report: Str, name: Str) -> Int {
  (_, rest) = report.cut_text(" {name}=")
  rest?.cut(' ').0.to_int() else panic("the report lacks a count")
}
