// The ways in which a save or a call to a peer can fail, and the word that a client gets for each.
import error

pub type FailureKind = peer_failed | wrong_table | own_peer | busy | not_saved | unsure

// A call that failed. `kind` is the word that the operator gets, and `why` is for the log.
pub data Failure { kind: FailureKind = :peer_failed, why: LogLine }

// A save that failed may still have reached the disk.
pub fn kind_of_save(failure: error.Error) -> FailureKind {
  if failure.had_no_effect() { :not_saved } else { :unsure }
}

// Why a session didn't save all that it received.
pub type Unsaved =
  | failed(error.Error)
  | crowded_out  // Views keep so much of what was replaced that clients need the rest.

pub Unsaved is Shown {
  fn text(self) -> LogLine {
    match self {
      :failed(failure) => "can't save a change: {failure}"
      :crowded_out =>
        "this replica is short of memory, so the session gave way and left records unsaved"
    }
  }
}

// `if_crowded_out` is the word for a session that had no save fail, which differs between the
// sides.
pub fn Unsaved.kind(self, if_crowded_out: FailureKind) -> FailureKind {
  if self is :failed(failure) { kind_of_save(failure) } else { if_crowded_out }
}
