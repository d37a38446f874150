// Repairs two built replicas over real sockets, with a large table and with the largest records.
// ROWS sets the size of the table.
import ./support/loads { largest_record }
import ./support/replicas { expect_equal_tables, Replica }

const batch_size = 256

fn main() {
  rows = (Env.get("ROWS") else "100000").to_int() else panic("ROWS isn't a number")
  left = replicas.start(memory: none)
  right = replicas.start_peer(memory: none)

  left.write(rows, i => "PUT user:{i} 1 row number {i}")
  right.check_repair("an empty replica", "sent=0 received={rows} corrected={rows} peer_corrected=0")

  left.write(3, i => "PUT user:{i} 2 edited")
  right.write(2, i => "DEL user:{10 + i} 2")
  left.check_repair("a handful of rows", "sent=5 received=2 corrected=2 peer_corrected=3")

  left.write(rows, i => "PUT user:{i} 3 rewritten")
  left.check_repair("every row", "sent={rows} received=0 corrected=0 peer_corrected={rows}")

  right.write(rows, i => "PUT user:{i} 4 rewritten again")
  repair_in_slices("every row", left, right, rows)

  left.write(batch_size, i => largest_record(i, "a"))
  right.write(batch_size, i => largest_record(i, "b"))
  left.check_repair("the largest records", "sent=256 received=256 corrected=256 peer_corrected=0")

  right.write(batch_size, i => largest_record(i, "c"))
  repair_in_slices("the largest records", left, right, batch_size)

  right.check_repair("equal replicas", "sent=0 received=0 corrected=0 peer_corrected=0")
  expect_equal_tables(left, right)
}

// The stale replica calls. Each slice has to mend its own range, and leave the later ones
// differing.
fn repair_in_slices(title: Str, stale: Replica, fresh: Replica, differing: Int) {
  began = Clock.monotonic()
  var corrected = 0
  for digit in 0..16 {
    range = "{digit.hex(1)}*"
    report = stale.ask("REPAIR {fresh.address()} {range}")
    if count_in(report, "unresolved") != 15 - digit { panic("the wrong ranges are unresolved") }
    if stale.ask("SUM {range}") != fresh.ask("SUM {range}") { panic("a slice still differs") }
    corrected += count_in(report, "corrected")
  }

  Console.print("{title}, in slices: {corrected} corrected in {Clock.monotonic() - began}")
  if corrected != differing { panic("the reports are wrong") }
  expect_equal_tables(stale, fresh)
}

fn count_in(report: Str, name: Str) -> Int {
  (_, rest) = report.cut_text(" {name}=")
  rest?.cut(' ').0.to_int() else panic("the report lacks a count")
}
