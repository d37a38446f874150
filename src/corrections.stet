// Saves the records that a session receives, as far as there's room. A replica that can't save
// still has to hand over its own records, so a failure is kept until the session's end, in place of
// its report.
import ./failures { Unsaved }
import ./memory/holds { HoldId }
import ./memory/room
import ./records { Record }
import ./state

pub type Corrections {
  pub readonly hold: HoldId,
  pub readonly unsaved: Unsaved? = none,
  has_corrected: Bool = false,
  has_stopped: Bool = false,
}
  claim if @has_stopped { @unsaved is not none }

pub fn Corrections.new(hold: HoldId) -> Corrections { Corrections { hold } }

// Returns how many of the records were newer, and were saved.
pub fn Corrections.save(edit self, incoming: [Record]) -> Size {
  proved require records.have_right_hashes(incoming)

  // While nothing is unsaved, each batch was saved, or had nothing newer than what's on disk.
  claim if @unsaved is none {
    (old @unsaved) is none
      and (room.save(incoming) returned _ or last state.has_saved(incoming) returned true)
  }

  // It saves no other records. Unless a save fails, it counts just what was kept.
  claim before state.save(batch, _) {
    every record in batch { incoming.has(record) }
  }

  claim if room.save never failed {
    (last room.save returned kept and result == kept) or (room.save never called and result == 0)
  }

  if @has_stopped or state.has_saved(incoming) { return 0 }
  if not room.allows_correction(records.size_of(incoming)) {
    @stop(@unsaved else :crowded_out)
    return 0
  }

  @save_whole(incoming) catch failure {
    if failure.cause is not :no_memory {
      @stop(:failed(failure))  // A disk that has failed is slow to fail again.
      return 0
    }

    kept = @save_replacements(incoming)
    if not @has_stopped and not state.has_saved(incoming) { @unsaved = :failed(failure) }
    kept
  }
}

fn Corrections.save_whole(edit self, incoming: [Record]) -> Size {
  proved require records.have_right_hashes(incoming)

  @save_together(incoming) catch failure {
    may_retry = failure.cause is :no_memory and room.allows_second_try(@has_corrected)
    if not may_retry { fail failure }
    @save_together(incoming)
  }
}

// A full replica refuses new keys, but takes most records that replace others.
fn Corrections.save_replacements(edit self, incoming: [Record]) -> Size {
  proved require records.have_right_hashes(incoming)

  var kept: Size = 0
  for record in incoming {
    if not state.would_replace(record) { continue }

    kept += @save_together([record]) catch failure {
      if failure.cause is :no_memory and room.allows_going_past(record, @has_corrected) { continue }

      @stop(:failed(failure))
      break
    }
  }

  kept
}

fn Corrections.save_together(edit self, batch: [Record]) -> Size {
  proved require records.have_right_hashes(batch)

  kept = room.save(batch)
  if kept > 0 { @has_corrected = true }
  kept
}

fn Corrections.stop(edit self, take why: Unsaved) {
  @unsaved = why
  @has_stopped = true
}

// A session has to pass this before it reports.
pub fn Corrections.confirm(self) {
  claim succeeds == (@unsaved is none)

  if @unsaved is some(why) { fail why }
}
