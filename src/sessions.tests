import ./samples { range, state_of }

// The keys a, b and c are in the ranges ca*, 3e* and 2e*.
const table_lines: List<Text> = ["PUT a 1 x", "PUT b 2 y", "DEL c 3"]

// No table has this summary, so it never matches.
const unlike_any = Summary { count: 0, checksum: 1 }

fn begin(theirs: Summary) -> Session { Session(Frozen.of(state_of(table_lines)), theirs) }

fn every_part(summary: Summary) -> PartSummaries { List.filled(ranges.fanout, summary) }

test "equal tables leave nothing to split" {
  var session = begin(state_of(table_lines).summary(ranges.root))
  expect session.split(ranges.root, every_part(unlike_any)) fails :not_open
  expect session.report == Report { compared: 1, matched: 1 }
}

test "a split opens just the parts that differ" {
  var session = begin(Summary {})
  expect session.split(range("c*"), every_part(Summary {})) fails :not_open

  session.split(ranges.root, every_part(Summary {}))
  expect session.open.keys().map(it => it.text()) == ["2*", "3*", "c*"]
  expect session.split(ranges.root, every_part(unlike_any)) fails :not_open
  expect session.report == Report { compared: 17, matched: 13 }
}

test "a single position can't be split" {
  var session = begin(unlike_any)
  for depth in 0..ranges.max_depth {
    session.split(ranges.around(0, depth), every_part(unlike_any))
  }

  expect session.split(range("000000000000000*"), every_part(unlike_any)) fails :too_deep
}

test "a peer can't open ranges without limit" {
  var session = begin(unlike_any)
  for _ in 0..4 {
    for open in session.open.keys() { session.split(open, every_part(unlike_any)) }
  }

  expect session.split(range("0000*"), every_part(unlike_any)) fails :too_many
  expect session.open.size == 65_536
}
