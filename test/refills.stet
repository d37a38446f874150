// Fills a built replica until it refuses writes, and requires it to hand all that it confirmed to
// an empty peer. It tries each side as the caller, before and after a restart with the same memory.
import net
import ./replicas

// It has to confirm `min_rows` or more. For values of 16,000 bytes and up, that's as many as take
// half of its memory. For short rows, it's nine tenths of what earlier builds held.
pub data Load { memory: Setting, key_size: Int = 8, value_size: Int, min_rows: Int }

// The peer uses the port after `holder`.
pub fn check(holder: net.Port, load: Load) {
  title = "{load.memory}, keys of {load.key_size} bytes and values of {load.value_size}"
  first_run = replicas.start(holder, peer_port: holder + 1, memory: load.memory)

  value = "v".repeat(load.value_size)
  batch_size = min(256, 1_048_576 / (load.key_size + load.value_size))
  rows =
    replicas.write_until_full(holder, i => "PUT {i.zero_pad(load.key_size)} 1 {value}", batch_size)
  if rows < load.min_rows { panic("it refused writes too soon") }
  refill_peers(title, holder, rows)

  replicas.stop(first_run)
  second_run = replicas.start(holder, peer_port: holder + 1, memory: load.memory)
  refill_peers("{title}, restarted", holder, rows)
  replicas.discard(second_run, holder)
}

fn refill_peers(title: Str, holder: net.Port, rows: Int) {
  peer = holder + 1
  for holder_calls in [true, false] {
    peer_server = replicas.start(peer, peer_port: holder, memory: "4G")
    if holder_calls {
      replicas.repair(title, holder, "sent={rows} received=0 corrected=0 peer_corrected={rows}")
    } else {
      replicas.repair(title, peer, "sent=0 received={rows} corrected={rows} peer_corrected=0")
    }

    replicas.expect_equal_tables(holder, peer)
    replicas.discard(peer_server, peer)
  }
}
