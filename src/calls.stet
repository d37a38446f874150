// One call to a peer. It counts as a session, and however it ends, STATUS hears of it.
import ./peers { Peer }
import ./protocol { TableName }
import ./repair { Failure, Finished }
import ./session_limit
import ./status { Status }

// A call that runs out of memory is stopped where it is, and only this cleanup runs.
unique type Unfinished { peer: Text } cleanup Status.note_failure(peer, :peer_failed)

// Repairs this replica and the peer, and returns the report.
pub fn call(peer: Peer, table_name: TableName?) -> Finished {
  unfinished = Unfinished { peer: peer.name }

  // This has to be read before the repair takes its view, which has all that's confirmed by then.
  started = Clock.monotonic()
  report = repair_if_free(peer, table_name) catch failure {
    unfinished.cancel_cleanup()
    Status.note_failure(peer.name, failure.kind)
    log_failure(peer, failure.why)
    fail failure.kind
  }

  unfinished.cancel_cleanup()
  Status.note_success(peer.name, started)
  report
}

fn repair_if_free(peer: Peer, table_name: TableName?) -> Finished {
  session_limit.try_run(() => repair.run(peer.address, table_name))
    else fail Failure { kind: :busy, why: "eight sessions are running here" }
}

pub fn log_failure(peer: Peer, why: LogLine) {
  Log.line("can't finish a repair with the peer: {why} (--peer {peer.name})")
}
