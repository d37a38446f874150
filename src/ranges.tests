import ./samples { range }

expect position_of("abc") == 0xba7816bf8f01cfe  // from the SHA-256 standard's example
expect around(position_of("abc"), 3) == range("ba7*")
expect range("*") == root

test "a range reads back as it was written" {
  word = each("*", "0*", "00*", "0a*", "fffffffffffffff*")
  expect range(word).text() == word
}

test "a word that isn't a range is refused" {
  expect parse(each("", "a", "g*", "-1*", "**", "0000000000000000*")) is none
}

test "a range has just the positions that begin with its digits" {
  expect not range("a*").has(0x9ffffffffffffff)
  expect range("a*").has(0xa00000000000000)
  expect range("a*").has(0xaffffffffffffff)
  expect not range("a*").has(0xb00000000000000)
}

test "a position is in exactly one part of its range" (position: Position, depth: Depth) {
  whole = around(position, depth)
  if not whole.can_split() { return }
  expect whole.parts().filter(part => part.has(position)) == [around(position, depth + 1)]
}
