fn row(number: Int, value_size: Int) -> Record {
  records.parse("PUT k{number} 1 {"v".repeat(value_size)}") else panic("it's a record")
}

fn gaps_after(table_bytes: Int, batch: [Record]) -> Int {
  var gaps = Gaps(table_bytes)
  gaps.note_change(batch)
  gaps.bytes
}

test "a change leaves a page and its row, however often the row is changed" {
  expect gaps_after(1 << 30, List.filled(each(1, 100), row(1, 3_998))) == 8_192 + 4_000
}

test "a large row leaves only its page" { expect gaps_after(1 << 30, [row(1, 16_000)]) == 8_192 }

test "changing every row of a table leaves about as much as the table" {
  table_bytes = 10 * 8_192
  expect table_bytes <= gaps_after(table_bytes, List.filled_by(1_000, i => row(i, 10))) <= 83_000
}

test "a view of an empty table leaves next to nothing" {
  expect gaps_after(0, List.filled_by(100, i => row(i, 10))) == 8_192 + 12
}
