// Which running sessions hold memory that a client could use. Nothing here waits or measures.
import ./gaps { Gaps }
import ../records { Record }

pub shared port Holds = Ledger {
  add,
  remove,
  note_change,
  note_bulk,
  ask_to_give_way,
  is_asked,
  is_any_asked,
  is_any_stale,
  did_any_begin_full,
  last_release,
  open_gaps,
  open_large_bytes,
  left_gaps,
}

pub type HoldId = Int

// How a client's write is short of memory.
pub type Shortage =
  | foreseen              // It would have too little to run in, or take views past their share.
  | refused(growth: Int)  // It was refused, and would make the table grow by that many bytes.

// What's known of one session.
data Hold {
  gaps: Gaps,              // What its view will leave behind.
  began_full: Bool,        // The table alone had filled the memory.
  is_stale: Bool = false,  // The table has changed, so its view keeps what was replaced.
  is_bulky: Bool = false,  // It has had a lot of records or open ranges of its own.
  growth: Int = 0,         // If it began full, the bytes that the table has gained since.
  is_asked: Bool = false,  // It has to give way.
}

// `last_release` is when a stale view was last dropped. `left_gaps` is the most bytes of gaps that
// any has left, since each view reuses those of the ones before it.
pub type Ledger {
  holds: Map<HoldId, Hold> = Map(),
  next_id: HoldId = 0,
  last_release: MonotonicTime? = none,
  left_gaps: Int = 0,
}

pub fn Ledger.new() -> Ledger { Ledger {} }

pub fn Ledger.add(edit self, is_memory_full: Bool, in_use: Int) -> HoldId {
  began_full = is_memory_full and @holds.all((_, hold) => hold.began_full or not hold.is_stale)
  @next_id += 1
  @holds[@next_id] = Hold { gaps: Gaps(table_bytes: in_use), began_full }
  @next_id
}

pub fn Ledger.remove(edit self, id: HoldId, now: MonotonicTime) {
  if @holds.swap_remove(id) is some(hold) and hold.is_stale {
    @last_release = now
    @left_gaps = max(@left_gaps, hold.gaps.bytes)
  }
}

pub fn Ledger.note_change(edit self, batch: [Record], growth: Int) {
  for _, edit hold in @holds {
    hold.is_stale = true
    hold.growth += growth
    hold.gaps.note_change(batch)
  }
}

pub fn Ledger.note_bulk(edit self, id: HoldId) {
  if edit @holds.get(id) is some(hold) { hold.is_bulky = true }
}

pub fn Ledger.ask_to_give_way(edit self, shortage: Shortage) {
  // Only a replica that was full without it lets a session keep memory, and only from a write that
  // adds data. One that holds none is never ended.
  claim every id: HoldId {
    if (old @holds).get(id) is some(was) {
      @holds.get(id) is some(hold)
        and if was.is_stale or was.is_bulky {
          hold.is_asked or (was.began_full and shortage is :refused(growth) and growth > 0)
        } else {
          hold.is_asked == was.is_asked
        }
    }
  }

  for _, edit hold in @holds {
    if hold.is_in_the_way(shortage) { hold.is_asked = true }
  }
}

// A full replica has to be able to hand over its records while clients go on trying to add more.
fn Hold.is_in_the_way(self, shortage: Shortage) -> Bool {
  is_refused_anyway =
    @began_full and shortage is :refused(growth) and growth > 0 and @growth + growth > 0
  (@is_stale or @is_bulky) and not is_refused_anyway
}

pub fn Ledger.is_asked(self, id: HoldId) -> Bool { @holds.get(id) is some(hold) and hold.is_asked }

pub fn Ledger.is_any_asked(self) -> Bool { @holds.any((_, hold) => hold.is_asked) }

pub fn Ledger.is_any_stale(self) -> Bool { @holds.any((_, hold) => hold.is_stale) }

pub fn Ledger.did_any_begin_full(self) -> Bool { @holds.any((_, hold) => hold.began_full) }

pub fn Ledger.last_release(self) -> MonotonicTime? { @last_release }

// The bytes of gaps that the running sessions will leave. Their views share what they keep.
pub fn Ledger.open_gaps(self) -> Int { @holds.map((_, hold) => hold.gaps.bytes).max() else 0 }

pub fn Ledger.open_large_bytes(self) -> Int {
  @holds.map((_, hold) => hold.gaps.large_bytes).max() else 0
}

pub fn Ledger.left_gaps(self) -> Int { @left_gaps }
