// One call to a peer. It counts as a session, and however it ends, STATUS hears of it.
import ./failures { Failure }
import ./memory/room
import ./peers { Peer }
import ./protocol { TableName }
import ./ranges { Range }
import ./repair { Finished }
import ./session_limit
import ./status { Status }

// A call that runs out of memory is stopped where it is, and only this cleanup runs.
unique type Unfinished { peer: Text } cleanup Status.note_failure(peer, :peer_failed)

// Repairs that range of this replica and the peer, and returns the report.
pub fn call(peer: Peer, wanted: Range, table_name: TableName?) -> Finished {
  // A success is only noted for this peer, after a finished repair with it. It only moves the age
  // if that repair delivered everything.
  claim before Status.note_success(name, _) {
    name == peer.name
      and (last repair.run(peer.address, wanted, table_name) returned done
        and done.has_delivered_all)
  }

  claim before Status.note_partial_success(name) {
    name == peer.name and repair.run(peer.address, wanted, table_name) returned _
  }

  claim if succeeds and wanted == ranges.root { Status.note_success called }
  claim if succeeds {
    if result.has_delivered_all {
      Status.note_success called
    } else {
      Status.note_partial_success called
    }
  }

  // The time that's noted is from before the repair took its view of all that was confirmed.
  claim before start_time() { repair.run never called }
  claim before Status.note_success(_, noted) { last start_time returned time and noted == time }

  unfinished = Unfinished { peer: peer.name }
  started = start_time()
  report = repair_if_free(peer, wanted, table_name) catch failure {
    unfinished.cancel_cleanup()
    Status.note_failure(peer.name, failure.kind)
    log_failure(peer, failure.why)
    fail failure.kind
  }

  unfinished.cancel_cleanup()
  if report.has_delivered_all {
    Status.note_success(peer.name, started)
  } else {
    Status.note_partial_success(peer.name)
  }

  report
}

// It has a name so that claims can tell it from the libraries' readings of the clock.
fn start_time() -> MonotonicTime { Clock.monotonic() }

fn repair_if_free(peer: Peer, wanted: Range, table_name: TableName?) -> Finished {
  finished = session_limit.try_run(
    hold => repair.run(peer.address, wanted, table_name, hold)
  ) catch room.GaveWay(reason) {
    fail Failure { why: "{reason}" }
  }

  finished else fail Failure { kind: :busy, why: "eight sessions are running here" }
}

pub fn log_failure(peer: Peer, why: LogLine) {
  Log.line("can't finish a repair with the peer: {why} (--peer {peer.name})")
}
