import ./samples { range }

fn difference(word: Str, ours: Int, theirs: Int) -> Difference {
  Difference { range: range(word), ours, theirs }
}

test "a range differs if its count or its checksum does" {
  one = Summary { count: 1, checksum: 7 }
  theirs = [one, Summary { ..one, count: 2 }, Summary { ..one, checksum: 8 }]
  expect among([range("0*"), range("1*"), range("2*")], [one, one, one], theirs)
    == [difference("1*", 1, 2), difference("2*", 1, 1)]
}

test "a range is swapped once the sides can share nothing in it, and it fits a batch" {
  expect difference("*", 1, 1).is_ready_to_swap()
  expect difference("*", 0, 256).is_ready_to_swap()
  expect difference("*", 256, 0).is_ready_to_swap()
  expect not difference("*", 1, 2).is_ready_to_swap()
  expect not difference("*", 0, 257).is_ready_to_swap()
}

test "keys with the same position are swapped together" {
  expect difference("000000000000000*", 2, 2).is_ready_to_swap()
}

test "a batch is filled and not overfilled" {
  found = [difference("0*", 255, 0), difference("1*", 1, 1), difference("2*", 0, 1)]
  expect batches(found) == [[range("0*"), range("1*")], [range("2*")]]
  expect batches([]).is_empty()
}
