// Shares the memory between clients and sessions. If there isn't enough for both, a session gives
// way: its waits are canceled, so it fails, and its view is freed.
import runtime
import serving
import tasks
import ./holds { HoldId, Holds }

// The store refuses to add data once this much of the memory is in use.
const full_percent = 75

// A little beyond this, the runtime stops even small requests.
const ceiling_percent = 82

// A session's records or open ranges only count once they take this many bytes.
const bulk_size = 1_048_576

// The runtime may take a second to notice that a view's memory is free.
const recount_time = 1500ms

// These outlast a recount. Sessions may keep ending, and a write still has to get its answer.
pub const max_retries = 40
const retry_pause = 50ms

const holds_changed = tasks.Notify.new()

// The session was ended to make room for a client.
pub data GaveWay {}

pub GaveWay is Shown {
  fn text(self) -> LogLine {
    "this replica is short of memory, so the session gave way to a client"
  }
}

unique type Held { id: HoldId } cleanup release(id)

fn release(id: HoldId) {
  Holds.remove(id, Clock.monotonic())
  holds_changed.wake_all()
}

// Runs the session until it ends or has to give way.
pub fn run_session<R, E>(session: fn(HoldId) -> R fails E) -> R fails E | GaveWay {
  // A full replica's memory wavers by a few hundred KB, so this allows 128 pages of 4 KB.
  held = Held { id: Holds.add(is_memory_full: serving.lasts_past(full_percent, pages: 128)) }
  id = held.id
  tasks.cancel_when(
    () => session(id),
    () => { _ = holds_changed.wait_until(test: () => Holds.is_asked(id)) },
  ) catch e {
    if Holds.is_asked(id) { fail GaveWay {} }
    fail e
  }
}

// The session has that many bytes of its own, apart from its view.
pub fn note_buffer(id: HoldId, bytes: Int) {
  if bytes >= bulk_size { Holds.note_bulk(id) }
}

// How many bytes of a swap a session may read before it saves them. With memory to spare, that's
// any swap's.
pub fn piece_size() -> Int { spare() / 8 }

// A correction is never held back for a view's sake unless some view is stale, so each repair gets
// as far as a plain write would.
pub fn allows_correction(bytes: Int) -> Bool { spare() >= 3 * bytes or not Holds.is_any_stale() }

// Call this as a client's write arrives, with its bytes so far. A request that runs out of memory
// is stopped where it is, so it can't wait to be refused.
pub fn make_for_write(bytes: Int) {
  // A save copies the records twice, and the next line has to be read.
  if spare() < 3 * bytes + 524_288 { clear(growth: 0) }
}

// Call this when a client's write was refused for lack of memory. Returns whether to try it again.
pub fn make_after_refusal(growth: Int) -> Bool {
  clear(growth)
  time_to_recount() > 0s and tasks.sleep(retry_pause) is :woke
}

fn clear(growth: Int) {
  Holds.ask_to_give_way(growth)
  if not Holds.is_any_asked() { return }

  holds_changed.wake_all()
  _ = holds_changed.wait_until(test: () => not Holds.is_any_asked())
}

// Returns false if there was none to wait for.
pub fn wait_for_recount() -> Bool {
  left = time_to_recount()
  left > 0s and tasks.sleep(left) is :woke
}

fn time_to_recount() -> Duration {
  released = Holds.last_release() else return 0s
  released + recount_time - Clock.monotonic()
}

// How many more bytes a request can count on.
fn spare() -> Int {
  limit = runtime.read(:memory_limit) else return Int.max_value()
  if serving.lasts_past(ceiling_percent, pages: 0) { return 0 }

  // The first is a sample, which may be older than the last save.
  in_use = max(runtime.read(:memory) else 0, runtime.read(:memory_long_lived) else 0)
  serving.may_hold(in_use, limit)
}
