// A round brings this replica and all of its peers into step. The first calls gather what the peers
// have, and the second ones pass it on to those that were called too early to get it.
import semaphore
import tasks
import server/listener
import ./calls
import ./failures { FailureKind }
import ./peers { Peer, ReplicaSet }
import ./protocol { TableName }
import ./ranges
import ./records { Record }
import ./state { database, State }
import ./summaries { Summary }

part proofs/rounds

// It has one permit, which the running round holds.
pub shared port RoundTurn = semaphore.Semaphore

// How a round went for one peer. A peer can report any Int, so the totals are wider.
pub type Outcome = repaired(corrected: i128, peer_corrected: i128) | failed(FailureKind)

// `table_before` is this replica's summary from just before the call.
pub data FirstCall { table_before: Summary, outcome: Outcome }

// Waits for any round that's running, and then runs one. Returns an outcome for each peer.
pub fn run(set: ReplicaSet) -> List<Outcome> {
  semaphore.with_permit(RoundTurn, () => call_all(set)) catch tasks.CancelReason(_) {
    set.peers.map(peer => give_up(peer, "this replica is stopping"))
  }
}

fn call_all(set: ReplicaSet) -> List<Outcome> {
  claim result.size == set.peers.size
  claim set.peers.size <= try_call.calls.size <= 2 * set.peers.size

  var first_calls = List<FirstCall>()
  for peer in set.peers {
    table_before = table_summary()
    first_calls.push(FirstCall { table_before, outcome: try_call(peer, set.table_name) })
  }

  gathered = table_summary()
  var outcomes = first_calls.map(first => first.outcome)
  for i, peer in set.peers {
    if needs_second_call(first_calls, i, gathered) {
      outcomes[i] = combined(outcomes[i], try_call(peer, set.table_name))
    }
  }

  outcomes
}

fn table_summary() -> Summary { database.state().summary(ranges.root) }

// This goes by the table and not by what the later calls corrected. Another session may have
// brought in a later peer's records first, and that peer's call then corrects nothing.
fn needs_second_call(first_calls: [FirstCall], at: Size, gathered: Summary) -> Bool {
  first_calls[at].outcome is :repaired(_, _)
    and first_calls[at].table_before != gathered
    and first_calls[at + 1..].any(later => later.outcome is :repaired(_, _))
}

// A call that runs out of memory fails alone, and the round goes on.
fn try_call(peer: Peer, table_name: TableName?) -> Outcome {
  claim calls.call.calls.size <= 1

  // A peer is only listed as OK after a call to it has succeeded.
  claim if result is :repaired(_, _) { calls.call(peer, ranges.root, table_name) returned _ }

  if listener.is_stopping() { return give_up(peer, "this replica is stopping") }

  report = tasks.isolated(
    limits: tasks.request_limits,
    () => calls.call(peer, ranges.root, table_name),
  ) catch e {
    match e {
      FailureKind(kind) => return :failed(kind)
      tasks.StopReport(stop) => return give_up(peer, "{stop}")
    }
  }

  :repaired(report.corrected, report.peer_corrected)
}

fn give_up(peer: Peer, why: LogLine) -> Outcome {
  calls.log_failure(peer, why)
  :failed(:peer_failed)
}

fn combined(first: Outcome, second: Outcome) -> Outcome {
  // A failure of either call is never listed as OK.
  claim (result is :repaired(_, _)) == (first is :repaired(_, _) and second is :repaired(_, _))

  match (first, second) {
    (:repaired(ours, theirs), :repaired(more_ours, more_theirs)) =>
      :repaired(ours + more_ours, theirs + more_theirs)
    (:failed(kind), _) | (_, :failed(kind)) => :failed(kind)
  }
}

fn is_complete(outcomes: [Outcome]) -> Bool {
  outcomes.any(outcome => outcome is :repaired(_, _))
    and outcomes.all(outcome => outcome is :repaired(_, _) | :failed(:own_peer))
}

pub fn reply(set: ReplicaSet, outcomes: [Outcome]) -> Text {
  var text = "{if is_complete(outcomes) { "OK" } else { "INCOMPLETE" }} {set.peers.size}"
  for i, peer in set.peers {
    text.add(match outcomes[i] {
      :repaired(ours, theirs) => "\n{peer.name} OK corrected={ours} peer_corrected={theirs}"
      :failed(kind) => "\n{peer.name} ERR {kind.name}"
    })
  }

  text
}
