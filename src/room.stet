// Shares the memory between clients and sessions. If there isn't enough for both, a session gives
// way: its waits are canceled, so it fails, and its view is freed.
import runtime
import serving
import tasks
import ./gaps { large_record_size, page_size }
import ./holds { HoldId, Holds }

// How much of the memory may be in use, in thousandths.
table Level  | per_mille: Int {
  full_table | 725  // The table stops growing, which leaves a reserve for views.
  free_views | 735  // Beyond this, views may only leave `gaps_per_mille` in gaps.
  full_large | 745  // A table of large rows stops, since its views leave few gaps.
  full_store | 750  // The store refuses to add data.
  overfull   | 760  // A table leaves too little for views.
  last_view  | 770  // Views leave no more gaps, since at 780 the store refuses even updates.
}

const gaps_per_mille = 20

// A little beyond this, the runtime stops even small requests.
const ceiling_percent = 82

// A session's records or open ranges only count once they take this many bytes.
const bulk_size = 1_048_576

// What a repair may save at once, however little room its view has.
const min_piece_cost = 262_144

// The runtime may take a second to notice that a view's memory is free.
const recount_time = 1500ms

// These outlast a recount. Sessions may keep ending, and a write still has to get its answer.
pub const max_retries = 40
const retry_pause = 50ms

const holds_changed = tasks.Notify.new()

// The session was ended to make room for a client.
pub data GaveWay {}

pub GaveWay is Shown {
  fn text(self) -> LogLine {
    "this replica is short of memory, so the session gave way to a client"
  }
}

unique type Held { id: HoldId } cleanup release(id)

fn release(id: HoldId) {
  Holds.remove(id, Clock.monotonic())
  holds_changed.wake_all()
}

// Runs the session, on a table of that many rows, until it ends or has to give way.
pub fn run_session<R, E>(rows: Int, session: fn(HoldId) -> R fails E) -> R fails E | GaveWay {
  // A full replica's memory wavers by a few hundred KB.
  is_memory_full = table_room(rows) < 524_288
  held = Held { id: Holds.add(is_memory_full, in_use: lasting_memory()) }
  id = held.id
  tasks.cancel_when(
    () => session(id),
    () => { _ = holds_changed.wait_until(test: () => Holds.is_asked(id)) },
  ) catch e {
    if Holds.is_asked(id) { fail GaveWay {} }
    fail e
  }
}

// The session has that many bytes of its own, apart from its view.
pub fn note_buffer(id: HoldId, bytes: Int) {
  if bytes >= bulk_size { Holds.note_bulk(id) }
}

// Whether a session that has read this much of a swap may read more before it saves. With memory to
// spare, it may read all of any swap.
pub fn allows_longer_piece(count: Int, bytes: Int) -> Bool {
  bytes < spare() / 8 and cost_to_views(count, bytes) < max(view_room(), min_piece_cost)
}

// A correction is never held back for a view's sake unless some view is stale, so each repair gets
// as far as a plain write would.
pub fn allows_correction(bytes: Int) -> Bool {
  if not Holds.is_any_stale() { return true }

  // The last session's view may still count as in use.
  if room_below_last_view() <= 0 { _ = wait_for_recount() }
  spare() >= 3 * bytes and view_room() > 0
}

// Whether views have room for what they'd keep after a change of that many records and bytes.
pub fn do_views_allow(count: Int, bytes: Int) -> Bool { cost_to_views(count, bytes) <= view_room() }

// At most, since the records may share pages, and views may have kept some already.
fn cost_to_views(count: Int, bytes: Int) -> Int { count * page_size + bytes }

// How many more bytes views may keep.
fn view_room() -> Int {
  limit = runtime.read(:memory_limit) else return Int.max_value()
  gaps_room = limit / 1_000 * gaps_per_mille - Holds.open_gaps()
  min(max(room_below(:free_views), gaps_room), room_below_last_view())
}

// Views that mostly keep large rows may go further, since that memory is back once they give way.
fn room_below_last_view() -> Int {
  if Holds.open_large_bytes() > Holds.open_gaps() {
    Int.max_value()
  } else {
    room_below(:last_view)
  }
}

// How many more bytes a table of that many rows may take. The gaps that views have left count as in
// use, though new rows can fill them, so the limit rises by that much, as far as the store allows.
pub fn table_room(rows: Int) -> Int {
  level: Level = if lasting_memory() < rows * large_record_size { :full_table } else { :full_large }
  min(room_below(level).saturating_add(Holds.left_gaps()), room_below(:full_store))
}

pub fn is_reserve_in_use() -> Bool { room_below(:full_table) <= 0 }

pub fn is_overfull() -> Bool { room_below(:overfull) <= 0 }

fn room_below(level: Level) -> Int {
  limit = runtime.read(:memory_limit) else return Int.max_value()
  limit / 1_000 * level.per_mille - lasting_memory()
}

fn lasting_memory() -> Int { runtime.read(:memory_long_lived) else 0 }

// Call this as a client's write arrives, with its bytes so far. A request that runs out of memory
// is stopped where it is, so it can't wait to be refused.
pub fn make_for_write(bytes: Int) {
  // A save copies the records twice, and the next line has to be read.
  if spare() < 3 * bytes + 524_288 { clear(growth: 0) }
}

// Call this when a client's write was refused for lack of memory. Returns whether to try it again.
pub fn make_after_refusal(growth: Int) -> Bool {
  clear(growth)
  time_to_recount() > 0s and tasks.sleep(retry_pause) is :woke
}

// Has the sessions give way that are in the way of a write, and waits until they've ended.
pub fn clear(growth: Int) {
  Holds.ask_to_give_way(growth)
  if not Holds.is_any_asked() { return }

  holds_changed.wake_all()
  _ = holds_changed.wait_until(test: () => not Holds.is_any_asked())
}

// Returns false if there was none to wait for.
pub fn wait_for_recount() -> Bool {
  left = time_to_recount()
  left > 0s and tasks.sleep(left) is :woke
}

fn time_to_recount() -> Duration {
  released = Holds.last_release() else return 0s
  released + recount_time - Clock.monotonic()
}

// How many more bytes a request can count on.
fn spare() -> Int {
  limit = runtime.read(:memory_limit) else return Int.max_value()
  if serving.lasts_past(ceiling_percent, pages: 0) { return 0 }

  // The first is a sample, which may be older than the last save.
  in_use = max(runtime.read(:memory) else 0, lasting_memory())
  serving.may_hold(in_use, limit)
}
