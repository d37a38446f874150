// The replica that a script is about, and its peer. Each is the other's only one.
import ./loads { Load }
import ./replicas { Replica, Setup }

pub unique type Pair { pub replica: Replica, pub peer: Replica }

pub type Call = own_repair | peer_repair | own_sync

pub const either_side: List<Call> = [:own_repair, :peer_repair]

pub fn Pair.new(memory: Setting?, peer_memory: Setting? = "4G") -> Pair {
  Pair { replica: replicas.start(memory), peer: replicas.start_peer(peer_memory) }
}

// The replica is full. Its peer has the same rows, and newer versions of the first 2,000.
pub fn full_and_stale(load: Load, keeps_log: Bool = false) -> Pair {
  replica = Setup { memory: load.memory, keeps_log }.start()
  pair = Pair { replica, peer: replicas.start_peer() }
  pair.peer.write(load.fill(pair.replica), i => load.line(i))
  pair.peer.write(2_000, i => load.line(i, 2, "n"))
  pair
}

// Returns the first line of the reply.
pub fn Pair.call(self, call: Call) -> Text {
  match call {
    :own_repair => @replica.ask("REPAIR")
    :peer_repair => @peer.ask("REPAIR")
    :own_sync => @replica.ask("SYNC")
  }
}

pub fn Pair.expect_equal_tables(self) { replicas.expect_equal_tables(@replica, @peer) }

// `has_corrected` is whether it changed the replica's table.
pub data LastCall { reply: Text, has_corrected: Bool }

// Calls until one succeeds, or corrects nothing in the replica.
pub fn Pair.call_while_it_helps(self, call: Call, max_calls: Int = 20) -> LastCall {
  for count in 1..=max_calls {
    before = @replica.sum()
    reply = @call(call)
    has_corrected = @replica.sum() != before
    if reply.starts_with("OK ") or not has_corrected {
      Console.print("{call.name}, {count} times: {reply}")
      return LastCall { reply, has_corrected }
    }
  }

  panic("it took too many repairs")
}

// One of the calls has to succeed, and each up to and including that one has to correct something.
pub fn Pair.catch_up(self, call: Call, max_calls: Int = 20) {
  if not @call_while_it_helps(call, max_calls).has_corrected { panic("a repair corrected nothing") }
}
