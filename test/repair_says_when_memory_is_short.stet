// A full replica has no room to take 2,000 updates in one repair. Whichever side calls, it corrects
// some, and the call fails without closing the operator's connection.
import ./support/loads { usual }
import ./support/pairs { either_side, Call }

fn main() {
  for call in either_side { check_repair(call) }
}

fn check_repair(call: Call) {
  pair = pairs.full_and_stale(usual, keeps_log: true)
  before = pair.replica.sum()

  is_own = call is :own_repair
  var operator = if is_own { pair.replica.connect() } else { pair.peer.connect() }
  called = if is_own { pair.peer.address() } else { pair.replica.address() }
  operator.check("REPAIR", "ERR peer_failed")
  operator.check("STATUS", "OK 1\n{called} last=peer_failed age=never")

  if pair.replica.sum() == before { panic("the repair corrected nothing") }
  if not pair.replica.log().contains("this replica is short of memory") {
    panic("the log doesn't say why")
  }
}
