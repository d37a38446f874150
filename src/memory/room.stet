// Shares the memory between clients and sessions. If there isn't enough for both, a session gives
// way: its waits are canceled, so it fails, and its view is freed.
import tasks
import ./figures { bulk_size, copies_in_a_save, full_margin, min_piece_cost, open_range_size }
import ./figures { piece_divisor, reading_margin, recount_time, retry_pause }
import ./gauge
import ./holds { HoldId, Holds }

const holds_changed = tasks.Notify.new()

// The session was ended to make room for a client.
pub data GaveWay {}

pub GaveWay is Shown {
  fn text(self) -> LogLine {
    "this replica is short of memory, so the session gave way to a client"
  }
}

unique type Held { id: HoldId } cleanup release(id)

fn release(id: HoldId) {
  Holds.remove(id, Clock.monotonic())
  holds_changed.wake_all()
}

// Runs the session, on a table of that many rows, until it ends or has to give way.
pub fn run_session<R, E>(rows: Int, session: fn(HoldId) -> R fails E) -> R fails E | GaveWay {
  is_memory_full = gauge.table_room(rows) < full_margin
  held = Held { id: Holds.add(is_memory_full, in_use: gauge.lasting_memory()) }
  id = held.id
  tasks.cancel_when(
    () => session(id),
    () => { _ = holds_changed.wait_until(test: () => Holds.is_asked(id)) },
  ) catch e {
    if Holds.is_asked(id) { fail GaveWay {} }
    fail e
  }
}

// The session has that many bytes of its own, apart from its view.
pub fn note_buffer(id: HoldId, bytes: Int) {
  if bytes >= bulk_size { Holds.note_bulk(id) }
}

pub fn note_open_ranges(id: HoldId, count: Int) { note_buffer(id, count * open_range_size) }

// Whether a session that has read this much of a swap may read more before it saves. With memory to
// spare, it may read all of any swap.
pub fn allows_longer_piece(count: Int, bytes: Int) -> Bool {
  bytes < gauge.spare() / piece_divisor
    and gauge.cost_to_views(count, bytes) < max(gauge.view_room(), min_piece_cost)
}

// A correction is never held back for a view's sake unless some view is stale, so each repair gets
// as far as a plain write would.
pub fn allows_correction(bytes: Int) -> Bool {
  if not Holds.is_any_stale() { return true }

  // The last session's view may still count as in use.
  if gauge.room_below_last_view() <= 0 { _ = wait_for_recount() }
  gauge.spare() >= copies_in_a_save * bytes and gauge.view_room() > 0
}

// Whether views have room for what they'd keep after a change of that many records and bytes.
pub fn do_views_allow(count: Int, bytes: Int) -> Bool {
  gauge.cost_to_views(count, bytes) <= gauge.view_room()
}

// Call this as a client's write arrives, with its bytes so far. A request that runs out of memory
// is stopped where it is, so it can't wait to be refused.
pub fn make_for_write(bytes: Int) {
  if gauge.spare() < copies_in_a_save * bytes + reading_margin { clear(growth: 0) }
}

// Call this when a client's write was refused for lack of memory. Returns whether to try it again.
pub fn make_after_refusal(growth: Int) -> Bool {
  clear(growth)
  time_to_recount() > 0s and tasks.sleep(retry_pause) is :woke
}

// Has the sessions give way that are in the way of a write, and waits until they've ended.
pub fn clear(growth: Int) {
  Holds.ask_to_give_way(growth)
  if not Holds.is_any_asked() { return }

  holds_changed.wake_all()
  _ = holds_changed.wait_until(test: () => not Holds.is_any_asked())
}

// Returns false if there was none to wait for.
pub fn wait_for_recount() -> Bool {
  left = time_to_recount()
  left > 0s and tasks.sleep(left) is :woke
}

fn time_to_recount() -> Duration {
  released = Holds.last_release() else return 0s
  released + recount_time - Clock.monotonic()
}
