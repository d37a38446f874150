// Saves the records that a session receives. A replica that can't save still has to hand over its
// own records, so a failure is kept until the session's end, in place of its report.
import error
import ./holds { HoldId }
import ./records { Record }
import ./state

pub type Corrections { pub readonly hold: HoldId, pub readonly unsaved: error.Error? = none }

pub fn Corrections.new(hold: HoldId) -> Corrections { Corrections { hold } }

// Returns how many of the records were newer, and were saved.
pub fn Corrections.save(edit self, incoming: [Record]) -> Size {
  proved require records.have_right_hashes(incoming)

  // While nothing is unsaved, each batch was saved, or had nothing newer than what's on disk.
  claim if @unsaved is none {
    (old @unsaved) is none
      and ((last state.save(incoming) returned kept and result == kept)
        or (state.has_saved(incoming) returned true and result == 0))
  }

  // Memory may have room for other records. A disk that has failed is slow to fail again.
  if @unsaved is some(earlier) and earlier.cause is not :no_memory { return 0 }
  if state.has_saved(incoming) { return 0 }

  state.save(incoming) catch failure {
    @unsaved = failure
    0
  }
}

// A session has to pass this before it reports.
pub fn Corrections.confirm(self) {
  claim succeeds == (@unsaved is none)

  if @unsaved is some(failure) { fail failure }
}
