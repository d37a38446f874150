import ./samples { record }

// Returns whether the rules allow this edit of a State in which k was deleted at version 5.
fn is_allowed(make_edit: fn(edit State)) -> Bool {
  var before = State.new()
  _ = before.merge(record("DEL k 5"))

  var after = copy before, tx = saved_state.fake_tx("", Moment.epoch())
  make_edit(edit after)
  saved_state.run_rules(before, after, edit tx)
  tx.broken_rule is none
}

test "the store refuses a change that goes back to an older record or drops one" {
  expect is_allowed(state => state.records.put("k", record("PUT k 6 new")))
  expect not is_allowed(state => state.records.put("k", record("PUT k 4 old")))
  expect not is_allowed(state => state.records.remove("k"))
}
