// Whatever has happened to a full replica, and whatever the size of its rows, it takes each update
// that adds no data, and a repair brings it 100 of those or more.
import random
import ./support/pairs { Call, Pair }
import ./support/replicas { Replica }
import ./support/updates

// The sizes of a table's values are drawn from these.
table Mix | least: Int | most: Int | batch_size: Int {
  short   | 200        | 200       | 256
  medium  | 500        | 500       | 256
  long    | 11_000     | 11_000    | 18
  varied  | 0          | 12_000    | 16
}

type Event =
  | repair           // with a peer that has newer rows
  | catch_up         // with such a peer, in as many repairs as it takes
  | silent_caller    // who holds a session open during updates
  | several_callers  // whose sessions begin at different times
  | more_rows        // until it's full again
  | restart

// `sizes` has each key's size of value, or none if it's deleted.
unique type History { mix: Mix, rng: random.Rng, sizes: List<Int?> = [], version: Int = 1 }

fn main() {
  for mix in Mix.all {
    var history = History { mix, rng: random.new(Int(mix)) }
    history.run()
  }
}

fn History.run(edit self) {
  var pair = Pair("128M")
  @fill(pair.replica)

  var events = Event.all[..] + Event.all
  @rng.shuffle(edit events)
  for event in events {
    Console.print("{@mix.name}: {event.name}")
    match event {
      :repair => {
        @update_peer(pair, 1_000)
        _ = pair.call(@draw_call())
      }
      :catch_up => {
        @update_peer(pair, 1_000)
        pair.catch_up(@draw_call(), max_calls: 10)
      }
      :silent_caller => pair.replica.during_session(() => @update(pair.replica, 700))
      :several_callers => pair.replica.during_session(() => {
        @update(pair.replica, 50)
        pair.replica.during_session(() => @update(pair.replica, 600))
      })
      :more_rows => @fill(pair.replica)
      :restart => pair.replica.restart()
    }

    @update(pair.replica, 150)
  }

  // It can still hand over all that it has confirmed.
  pair.peer.restart_empty()
  rows = @sizes.size
  pair.replica.check_repair(@mix.name, "sent={rows} received=0 corrected=0 peer_corrected={rows}")
}

fn History.fill(edit self, replica: Replica) {
  (first, mix) = (@sizes.size, @mix)
  added = replica.write_until_full(i => @line(first + i, mix.size_of(first + i)), mix.batch_size)
  for i in first..first + added { @sizes.push(mix.size_of(i)) }
}

fn Mix.size_of(self, number: Int) -> Int { @least + number * 7_919 % (@most - @least + 1) }

fn History.line(self, number: Int, size: Int?) -> Text {
  if size is some(bytes) {
    "PUT k{number} {@version} {"v".repeat(bytes)}"
  } else {
    "DEL k{number} {@version}"
  }
}

// Most keep their row's size, and a few shrink or delete it. They come singly and in batches.
fn History.update(edit self, replica: Replica, count: Int) {
  var client = replica.connect(), left = count
  while left > 0 {
    lines =
      List.filled_by(if @rng.chance(0.05) { 16 } else { 1 }, _ => @draw_update(may_shrink: true))
    updates.send(edit client, lines)
    left -= lines.size
  }
}

// Brings the two into step, and then gives the peer newer rows of the same sizes.
fn History.update_peer(edit self, pair: Pair, count: Int) {
  if not any _ in 0..20 { pair.call(:peer_repair).starts_with("OK ") } {
    panic("it took too many repairs")
  }

  lines = List.filled_by(count, _ => @draw_update(may_shrink: false))
  pair.peer.write(count, i => copy lines[i])
}

fn History.draw_update(edit self, may_shrink: Bool) -> Text {
  number = @rng.below(@sizes.size)
  if may_shrink and @rng.chance(0.02) {
    @sizes[number] = if @sizes[number] is some(size) and @rng.chance(0.5) { size / 2 } else { none }
  }

  @version += 1
  @line(number, @sizes[number])
}

fn History.draw_call(edit self) -> Call {
  if @rng.chance(0.5) { :own_repair } else { :peer_repair }
}
