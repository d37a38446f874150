import ./samples { range, record, state_of }

// The keys a, b and c are in the ranges ca*, 3e* and 2e*.
const table_lines: List<Text> = ["PUT a 1 x", "PUT b 2 y", "DEL c 3"]

// No table has this summary, so it never matches.
const unlike_any = Summary { count: 0, checksum: 1 }

fn begin(theirs: Summary) -> Session { Session(Frozen.of(state_of(table_lines)), theirs) }

fn every_part(summary: Summary) -> PartSummaries { List.filled(ranges.fanout, summary) }

fn Session.records_handed_over(edit self, chosen: [Range], theirs: [Record]) -> List<Record> {
  offer = @hand_over(chosen)
  places = @hold_back(offer, theirs)
  places.map(place => @view.record_at(place))
}

test "equal tables leave nothing to split" {
  var session = begin(state_of(table_lines).summary(ranges.root))
  expect session.split(ranges.root, every_part(unlike_any)) fails :not_open
  expect session.report == Report { compared: 1, matched: 1 }
}

test "a split opens just the parts that differ" {
  var session = begin(Summary {})
  expect session.split(range("c*"), every_part(Summary {})) fails :not_open

  session.split(ranges.root, every_part(Summary {}))
  expect session.open.keys().map(it => it.text()) == ["2*", "3*", "c*"]
  expect session.split(ranges.root, every_part(unlike_any)) fails :not_open
  expect session.report == Report { compared: 17, matched: 13 }
}

test "a single position can't be split" {
  var session = begin(unlike_any)
  for depth in 0..ranges.max_depth {
    session.split(ranges.around(0, depth), every_part(unlike_any))
  }

  expect session.split(range("000000000000000*"), every_part(unlike_any)) fails :too_deep
}

test "a peer can't open ranges without limit" {
  var session = begin(unlike_any)
  for _ in 0..4 {
    for open in session.open.keys() { session.split(open, every_part(unlike_any)) }
  }

  expect session.split(range("0000*"), every_part(unlike_any)) fails :too_many
  expect session.open.size == 65_536
}

test "nothing is sent from a range that matched, or from one above or inside it" {
  theirs = state_of(["PUT a 1 x"])
  var session = begin(theirs.summary(ranges.root))
  session.split(ranges.root, ranges.root.parts().map(part => theirs.summary(part)))

  expect session.hand_over([range("3*"), range(each("c*", "*", "ca*"))]) fails :not_open
  expect session.records_handed_over([range("3*")], []) == [record("PUT b 2 y")]
}

test "a range is sent only once" {
  var session = begin(Summary {})
  expect session.hand_over([ranges.root, ranges.root]) fails :not_open
  expect session.hand_over([ranges.root]).size == 3
  expect session.hand_over([ranges.root]) fails :not_open
  expect session.report.sent == 3
}

test "a record isn't sent to a side that has it, or a newer one" {
  var session = begin(Summary {})
  theirs = [record("PUT a 1 x"), record("DEL b 2"), record("PUT c 2 stale")]
  expect session.records_handed_over([ranges.root], theirs) == [record("DEL c 3")]
  expect session.report.sent == 1
}

test "records are unresolved while this side has some in an open range" {
  var session = begin(Summary {})
  expect session.has_unresolved_records()

  session.split(ranges.root, every_part(unlike_any))
  _ = session.hand_over([range("2*"), range("3*")])
  expect session.has_unresolved_records()

  _ = session.hand_over([range("c*")])
  expect session.open.size == 13 and not session.has_unresolved_records()
}

test "a range of more than a batch has to be split first" {
  count = each(256, 257)
  var session = Session(Frozen.of(state_of(List.filled_by(count, i => "DEL k{i} 1"))), Summary {})
  if count == 256 {
    expect session.hand_over([ranges.root]).size == 256
  } else {
    expect session.hand_over([ranges.root]) fails :too_many
  }
}
