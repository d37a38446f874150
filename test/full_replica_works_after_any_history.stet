// Whatever has happened to a full replica, and whatever the size of its rows, it takes each update
// that adds no data, and a repair brings it 100 of those or more. A free port is in PORT, and the
// peer uses the next.
import exec
import net
import random
import settings
import ./replicas { ask, Client }

// The sizes of a table's values are drawn from these.
table Mix | least: Int | most: Int {
  short   | 200        | 200
  medium  | 500        | 500
  long    | 11_000     | 11_000
  varied  | 0          | 12_000
}

type Event =
  | repair           // with a peer that has newer rows
  | catch_up         // with such a peer, in as many repairs as it takes
  | silent_caller    // who holds a session open during updates
  | several_callers  // whose sessions begin at different times
  | more_rows        // until it's full again
  | restart

// `sizes` has each key's size of value, or none if it's deleted.
unique type History {
  port: net.Port,
  mix: Mix,
  rng: random.Rng,
  sizes: List<Int?> = [],
  version: Int = 1,
}

fn main() {
  port = settings.port("PORT") else panic("PORT isn't set")
  for mix in Mix.all {
    var history = History { port, mix, rng: random.new(Int(mix)) }
    history.run()
  }
}

fn History.start(self) -> exec.Child { replicas.start(@port, peer_port: @port + 1, memory: "128M") }

fn History.run(edit self) {
  var server = @start()
  peer_server = replicas.start(@port + 1, peer_port: @port, memory: "4G")
  @fill()

  var events = Event.all[..] + Event.all
  @rng.shuffle(edit events)
  for event in events {
    Console.print("{@mix.name}: {event.name}")
    match event {
      :repair => {
        @update_peer(1_000)
        _ = ask(@draw_side(), "REPAIR\n")
      }
      :catch_up => {
        @update_peer(1_000)
        replicas.repair_until_done(@port, caller: @draw_side(), max_repairs: 10)
      }
      :silent_caller => replicas.during_session(@port, () => @update(700))
      :several_callers => replicas.during_session(@port, () => {
        @update(50)
        replicas.during_session(@port, () => @update(600))
      })
      :more_rows => @fill()
      :restart => {
        replicas.stop(server)
        server = @start()
      }
    }

    @update(150)
  }

  // It can still hand over all that it has confirmed.
  replicas.discard(peer_server, @port + 1)
  empty_server = replicas.start(@port + 1, peer_port: @port, memory: "4G")
  replicas.repair(
    @mix.name,
    @port,
    "sent={@sizes.size} received=0 corrected=0 peer_corrected={@sizes.size}",
  )
  replicas.discard(empty_server, @port + 1)
  replicas.discard(server, @port)
}

fn History.fill(edit self) {
  (first, mix) = (@sizes.size, @mix)
  added = replicas.write_until_full(
    @port,
    i => @line(first + i, mix.size_of(first + i)),
    min(256, 200_000 / mix.most),
  )
  for i in first..first + added { @sizes.push(mix.size_of(i)) }
}

fn Mix.size_of(self, number: Int) -> Int { @least + number * 7_919 % (@most - @least + 1) }

fn History.line(self, number: Int, size: Int?) -> Text {
  if size is some(bytes) {
    "PUT k{number} {@version} {"v".repeat(bytes)}"
  } else {
    "DEL k{number} {@version}"
  }
}

// Most keep their row's size, and a few shrink or delete it. They come singly and in batches.
fn History.update(edit self, count: Int) {
  var client = Client(@port), left = count
  while left > 0 {
    lines =
      List.filled_by(if @rng.chance(0.05) { 16 } else { 1 }, _ => @draw_update(may_shrink: true))
    client.check("BATCH {lines.size}\n{lines.join("\n")}", "OK {lines.size}")
    left -= lines.size
  }
}

// Brings the two into step, and then gives the peer newer rows of the same sizes.
fn History.update_peer(edit self, count: Int) {
  if not any _ in 0..20 { ask(@port + 1, "REPAIR\n").starts_with("OK ") } {
    panic("it took too many repairs")
  }

  lines = List.filled_by(count, _ => @draw_update(may_shrink: false))
  replicas.write(@port + 1, count, i => copy lines[i])
}

fn History.draw_update(edit self, may_shrink: Bool) -> Text {
  number = @rng.below(@sizes.size)
  if may_shrink and @rng.chance(0.02) {
    @sizes[number] = if @sizes[number] is some(size) and @rng.chance(0.5) { size / 2 } else { none }
  }

  @version += 1
  @line(number, @sizes[number])
}

fn History.draw_side(edit self) -> net.Port {
  if @rng.chance(0.5) { @port } else { @port + 1 }
}
