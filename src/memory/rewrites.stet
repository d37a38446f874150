// Finishes the store's rewrite of its log while there's still memory for that.
//
// Each change takes a step of any rewrite that's under way, even if it saves nothing. The last step
// needs twice the memory of the largest change since the rewrite began. A request that's stopped
// in that step leaves the memory in use, and every request is then reset for up to a minute. So a
// background task, which isn't held to a request's limits, gets it done before the memory fills.
import runtime
import serving
import tasks
import ./figures { copies_in_a_rewrite, logged_overhead, quiet_bytes, rewrite_divisor }
import ./gauge
import ../records { Record }
import ../state { database }

pub shared port Rewrites = Backlog { note_change, largest_with, ask, is_asked, note_rewrite }

// `largest` is the bytes of the largest change that a rewrite may have to copy.
pub type Backlog { largest: Int = 0, quiet_bytes_left: Int = 0, is_asked: Bool = false }

pub fn Backlog.new() -> Backlog { Backlog {} }

pub fn Backlog.note_change(edit self, bytes: Int) {
  @largest = @largest_with(bytes)
  @quiet_bytes_left = max(0, @quiet_bytes_left - bytes)
}

// What `largest` would be after a change of that many bytes.
pub fn Backlog.largest_with(self, bytes: Int) -> Int {
  if bytes <= @quiet_bytes_left { @largest } else { max(@largest, bytes) }
}

pub fn Backlog.ask(edit self) { @is_asked = true }

pub fn Backlog.is_asked(self) -> Bool { @is_asked }

pub fn Backlog.note_rewrite(edit self) { self = Backlog { quiet_bytes_left: quiet_bytes } }

const backlog_changed = tasks.Notify.new()

// About how many bytes the batch takes in the log.
pub fn logged_size(batch: [Record]) -> Int { records.size_of(batch) + logged_overhead * batch.size }

// Call this before each change.
pub fn make_way_for(bytes: Int) {
  if not is_last_chance(bytes) or serving.is_shutting_down() { return }

  Rewrites.ask()
  backlog_changed.wake_all()
  _ = backlog_changed.wait_until(test: () => not Rewrites.is_asked())
}

// Whether the last step might not fit once this change is saved, and another like it has arrived.
fn is_last_chance(bytes: Int) -> Bool {
  limit = runtime.read(:memory_limit) else return false
  in_use = runtime.read(:memory_long_lived) else return false
  (largest, margin) = (Rewrites.largest_with(bytes), limit / rewrite_divisor)
  needed = 2 * bytes + copies_in_a_rewrite * largest + margin
  largest > margin and in_use + needed > serving.Split.shut.of(limit)
}

// Call this after loading. If it returns true, the store has to be opened again.
pub fn close_if_overfull() -> Bool {
  if not gauge.is_overfull() { return false }

  database.erase_removed_data() catch e {
    Log.line("can't rewrite the log: {e}")
    return false
  }

  database.close()
  true
}

// Runs in the background until it's canceled.
pub fn run() {
  while backlog_changed.wait_until(test: () => Rewrites.is_asked()) {
    database.erase_removed_data() catch e { Log.line("can't rewrite the log: {e}") }
    Rewrites.note_rewrite()
    backlog_changed.wake_all()
  }
}
