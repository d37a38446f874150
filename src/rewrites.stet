// Finishes the store's rewrite of its log, when a request would have no room to.
//
// Each change takes a step of any rewrite that's under way, even if it saves nothing. The last step
// needs twice the memory of the largest change since the rewrite began. A request that's stopped
// in that step leaves the memory in use, and every request is then reset for up to a minute. A
// background task isn't held to a request's limits, so it can get through.
import runtime
import serving
import tasks
import ./state { database }

pub shared port Rewrites = Backlog { note_change, largest_change, ask, is_asked, clear }

// `largest_change` is in bytes, since this module last rewrote the log.
pub type Backlog { largest_change: Int = 0, is_asked: Bool = false }

pub fn Backlog.new() -> Backlog { Backlog {} }

pub fn Backlog.note_change(edit self, bytes: Int) { @largest_change = max(@largest_change, bytes) }

pub fn Backlog.largest_change(self) -> Int { @largest_change }

pub fn Backlog.ask(edit self) { @is_asked = true }

pub fn Backlog.is_asked(self) -> Bool { @is_asked }

pub fn Backlog.clear(edit self) { self = Backlog {} }

const backlog_changed = tasks.Notify.new()

// Call this before each change.
pub fn finish_if_too_costly() {
  if not is_too_costly(Rewrites.largest_change()) { return }

  Rewrites.ask()
  backlog_changed.wake_all()

  // The limit is for a shutdown, when nobody is left to do it.
  _ = backlog_changed.wait_until(1s, () => not Rewrites.is_asked())
}

// A change of under a 64th of the memory leaves a step that even a full replica has room for.
fn is_too_costly(largest_change: Int) -> Bool {
  limit = runtime.read(:memory_limit) else return false
  in_use = runtime.read(:memory_long_lived) else return false
  last_step = 2 * largest_change + limit / 64  // with a margin
  largest_change > limit / 64 and in_use + last_step > serving.Split.shut.of(limit)
}

// Runs in the background until it's canceled. Nothing else is served during a rewrite.
pub fn run() {
  while backlog_changed.wait_until(test: () => Rewrites.is_asked()) {
    database.erase_removed_data() catch e { Log.line("can't rewrite the log: {e}") }
    Rewrites.clear()
    backlog_changed.wake_all()
  }
}
