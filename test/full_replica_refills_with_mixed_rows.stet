// A full replica with both short and large rows has to refill its peer at the first try, whatever
// else it's asked to save.
import random
import ./support/clients { batch }
import ./support/pairs { either_side, Call, Pair }
import ./support/replicas { Replica }

data Mix { memory: Setting, short_rows: Int, batch_size: Int = 256 }

// What the replica is sent besides the repair's requests. None of it is newer than what it has.
type Extra = nothing | old_writes | stale_peer

fn main() {
  mixes: List<Mix> = [
    Mix { memory: "256M", short_rows: 50_000 },
    Mix { memory: "384M", short_rows: 100_000 },
  ]
  for mix in mixes {
    for call in either_side { check_refill(mix, call, :nothing) }
  }

  var rng = random.new(1)
  memories: List<Setting> = ["128M", "160M", "256M"]
  for memory in memories {
    for extra in Extra.all {
      // Below 160 MB, the promise is only for batches of up to 8 MB.
      batch_size = if memory == "128M" { 64 + rng.below(56) } else { 224 + rng.below(33) }
      mix = Mix { memory, short_rows: 40_000 + rng.below(80_000), batch_size }
      check_refill(mix, either_side[rng.below(2)], extra)
    }
  }
}

fn check_refill(mix: Mix, call: Call, extra: Extra) {
  Console.print("{mix}, with {extra.name}")
  pair = Pair(mix.memory)
  fill(pair.replica, mix)
  match extra {
    :nothing => {}
    :old_writes => for _ in 0..1_000 { _ = pair.replica.ask("PUT 0 0 old") }
    :stale_peer => pair.peer.write(mix.short_rows, i => "PUT {i} 0 old")
  }

  if not pair.call(call).starts_with("OK ") { panic("the refill failed") }
  pair.expect_equal_tables()
}

// The batch that doesn't fit may be refused or reset. Single rows have to be refused.
fn fill(replica: Replica, mix: Mix) {
  replica.write(mix.short_rows, i => "PUT {i} 1 vvvvvvvvvv")

  value = "v".repeat(65_536)
  var count = 0, writer = replica.connect()
  loop {
    request = batch(count, mix.batch_size, i => "PUT big{i} 1 {value}")
    reply = writer.ask(request) catch _ { break }
    if reply != "OK {mix.batch_size}" { break }
    count += mix.batch_size
  }

  writer = replica.connect()
  while writer.ask("PUT big{count} 1 {value}") != "ERR not_saved" { count += 1 }
}
