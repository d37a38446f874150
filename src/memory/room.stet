// Shares the memory between the table, clients and sessions. Each decision to refuse a write, or to
// end a session, for lack of memory is made here.
//
// A session's *view* keeps whatever the table has replaced since the session began. Once a view is
// freed, some of that memory stays counted as in use, as *gaps*.
//
// 1. The table stops growing before the store would stop it, which leaves a *reserve* for views. A
//    full table still takes a change that adds no data (`save`).
// 2. Clients come first. If a write would be short of memory, or is refused, the sessions that hold
//    any *give way*: their waits are canceled, so they fail, and their views are freed. The write
//    is then tried again (`save_for_client`).
// 3. A session that began on a full table needn't give way to a write that would be refused anyway,
//    so a full replica can still hand over its rows (`Ledger.ask_to_give_way`).
// 4. A session saves a swap in *pieces* that fit (`allows_longer_piece`). Once views have had their
//    share, it saves no more, but still hands over its own records (`allows_correction`).
// 5. The store's log is rewritten while there's still memory for that (rewrites.stet).
//
// figures.stet has the numbers, and gauge.stet does the measuring. holds.stet is the ledger of what
// each session holds, and gaps.stet estimates what its view will leave.
import error
import tasks
import ./figures { bulk_size, copies_in_a_save, full_margin, large_record_size, max_retries }
import ./figures { min_piece_cost, open_range_size, piece_divisor, reading_margin, recount_time }
import ./figures { retry_pause, row_overhead }
import ./gauge
import ./holds { HoldId, Holds, Shortage }
import ./rewrites { Rewrites }
import ../records { Record }
import ../state

// ## Any change to the table

// Saves the records, unless the table is too full for them. Returns how many were kept.
pub fn save(batch: [Record]) -> Size {
  proved require records.have_right_hashes(batch)

  bytes = rewrites.logged_size(batch)
  rewrites.make_way_for(bytes)

  // Working out the growth takes a look at each record, and only matters when memory is tight.
  (is_in_reserve, has_full_session) = (gauge.is_reserve_in_use(), Holds.did_any_begin_full())
  growth = if is_in_reserve or has_full_session { gauge.growth_from(batch) } else { 0 }
  if is_too_full_for(growth) {
    fail error.new_with_cause(507, "memory is full, so nothing was saved", :no_memory)
  }

  // Past its own limit, the store would refuse even the odd byte that a new checksum may add.
  kept = state.save(batch, even_if_full: is_in_reserve and growth <= 0)
  if kept > 0 {
    Rewrites.note_change(bytes)
    Holds.note_change(batch, growth: if has_full_session { growth } else { 0 })
  }

  kept
}

// A full table takes no new key, but like the store, it lets a value grow by a few bytes.
fn is_too_full_for(growth: Int) -> Bool { growth > row_overhead and gauge.table_room() <= 0 }

// ## Clients

// Saves a client's batch, for which sessions have to make room. Returns how many records were kept.
pub fn save_for_client(batch: [Record]) -> Size {
  proved require records.have_right_hashes(batch)
  claim if succeeds { last save(batch) returned kept and result == kept }

  bytes = records.size_of(batch)
  make_for_write(bytes)

  // The gaps that a view leaves would outlast it, so it can't wait until a write is refused.
  is_past_share = gauge.cost_to_views(batch.size, bytes) > gauge.view_room()
  if is_past_share and not is_too_full_for(gauge.growth_from(batch)) { clear(:foreseen) }

  for _ in 0..max_retries {
    return save(batch) catch failure {
      if failure.cause is :no_memory and failure.had_no_effect() {
        clear(:refused(growth: gauge.growth_from(batch)))
        if time_to_recount() > 0s and tasks.sleep(retry_pause) is :woke { continue }
      }

      fail failure
    }
  }

  save(batch)
}

// Call this as a client's write arrives, with its bytes so far. A request that runs out of memory
// is stopped where it is, so it can't wait to be refused.
pub fn make_for_write(bytes: Int) {
  if gauge.spare() < copies_in_a_save * bytes + reading_margin { clear(:foreseen) }
}

// Has the sessions give way that are in the way of a write, and waits until they've ended.
fn clear(shortage: Shortage) {
  Holds.ask_to_give_way(shortage)
  if not Holds.is_any_asked() { return }

  holds_changed.wake_all()
  _ = holds_changed.wait_until(test: () => not Holds.is_any_asked())
}

// ## Sessions

const holds_changed = tasks.Notify.new()

// The session was ended to make room for a client.
pub data GaveWay {}

pub GaveWay is Shown {
  fn text(self) -> LogLine {
    "this replica is short of memory, so the session gave way to a client"
  }
}

unique type Held { id: HoldId } cleanup release(id)

fn release(id: HoldId) {
  Holds.remove(id, Clock.monotonic())
  holds_changed.wake_all()
}

// Runs the session until it ends or has to give way.
pub fn run_session<R, E>(session: fn(HoldId) -> R fails E) -> R fails E | GaveWay {
  is_memory_full = gauge.table_room() < full_margin
  held = Held { id: Holds.add(is_memory_full, in_use: gauge.lasting_memory()) }
  id = held.id
  tasks.cancel_when(
    () => session(id),
    () => { _ = holds_changed.wait_until(test: () => Holds.is_asked(id)) },
  ) catch e {
    if Holds.is_asked(id) { fail GaveWay {} }
    fail e
  }
}

// The session has that many bytes of its own, apart from its view.
pub fn note_buffer(id: HoldId, bytes: Int) {
  if bytes >= bulk_size { Holds.note_bulk(id) }
}

pub fn note_open_ranges(id: HoldId, count: Int) { note_buffer(id, count * open_range_size) }

// ## A session's corrections

// Whether a session that has read this much of a swap may read more before it saves. With memory to
// spare, it may read all of any swap.
pub fn allows_longer_piece(count: Int, bytes: Int) -> Bool {
  bytes < gauge.spare() / piece_divisor
    and gauge.cost_to_views(count, bytes) < max(gauge.view_room(), min_piece_cost)
}

// A correction is never held back for a view's sake unless some view is stale, so each repair gets
// as far as a plain write would.
pub fn allows_correction(bytes: Int) -> Bool {
  if not Holds.is_any_stale() { return true }

  // The last session's view may still count as in use.
  if gauge.room_below_last_view() <= 0 { _ = wait_for_recount() }
  gauge.spare() >= copies_in_a_save * bytes and gauge.view_room() > 0
}

// Whether to try a piece again that was refused for lack of memory. Each repair has to get
// somewhere, even if the last one's view still counts as in use, so this may wait.
pub fn allows_second_try(has_corrected: Bool) -> Bool { not has_corrected and wait_for_recount() }

// Whether a session may go on to other records, after this one was refused even on its own. Once it
// has got somewhere, it only does so among large ones, which leave no gaps.
pub fn allows_going_past(refused: Record, has_corrected: Bool) -> Bool {
  not has_corrected or refused.size() >= large_record_size
}

// Returns false if there was none to wait for.
fn wait_for_recount() -> Bool {
  left = time_to_recount()
  left > 0s and tasks.sleep(left) is :woke
}

fn time_to_recount() -> Duration {
  released = Holds.last_release() else return 0s
  released + recount_time - Clock.monotonic()
}
