// Repairs have to bring in whatever a replica would accept as plain writes, however little memory
// it has left. It may take several, but each has to correct something.
import ./support/loads { Load }
import ./support/pairs { either_side, Call, Pair }

// What a full replica's peer has. It has no room for new rows, unless there are deletions.
type News = updates | deletions | updates_and_new_rows | deletions_and_new_rows

fn main() {
  for call in Call.all {
    larger = Load { memory: "256M", value_size: 65_536, rows: 2_600 }
    check_largest_rows(larger, call, "2600:626a8ee2a5f09088")
    check_largest_rows(Load { value_size: 65_536, rows: 1_024 }, call, "1024:06c0ba550508368e")
  }

  // The sides take turns to call.
  for i, value_size in [1_000, 16_000, 65_536] {
    for j, news in News.all {
      check_against_plain_writes(Load { value_size, rows: 400 }, news, either_side[(i + j) % 2])
    }
  }
}

fn check_largest_rows(load: Load, call: Call, sum: Str) {
  pair = Pair(load.memory)
  load.write(pair.replica, version: 1, filler: "1")
  load.write(pair.peer, version: 2, filler: "2")

  last = pair.call_while_it_helps(call)
  if not last.reply.starts_with("OK ") { panic("a repair corrected nothing") }
  if pair.replica.sum() != "OK {sum}" { panic("a sum is wrong") }
  pair.expect_equal_tables()
}

// The peer has news of the load's rows. Once repairs correct no more, a full replica mustn't take
// any of the peer's records from a client.
fn check_against_plain_writes(load: Load, news: News, call: Call) {
  pair = Pair(load.memory)
  filled = load.fill(pair.replica)

  is_update = news is :updates | :updates_and_new_rows
  added = if news is :updates_and_new_rows | :deletions_and_new_rows { 300 } else { 0 }
  lines = List.filled_by(load.rows, i => if is_update {
    load.line(i, 2, "w")
  } else {
    "DEL k{i} 2"
  }) + List.filled_by(added, i => "PUT new{i} 1 {load.value("w")}")

  pair.peer.write(lines.size, i => copy lines[i])

  last = pair.call_while_it_helps(call)
  for line in lines {
    answer = pair.replica.ask(line)
    if answer == "OK 1" { panic("repairs left out a record that fits") }
    if answer != "OK 0" and last.reply.starts_with("OK ") { panic("a repair's OK was false") }
  }

  if not pair.peer.sum().starts_with("OK {filled + added}:") { panic("the peer lacks some rows") }
}
