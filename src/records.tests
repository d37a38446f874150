import ./samples { record }

test "a line reads back as it was written" {
  line = each("PUT k 0 v", "PUT k 1 ", "PUT clé 2  two  words ", "DEL k 9223372036854775807")
  expect record(line).line() == line
}

test "a line that isn't a record is refused" {
  line = each(
    "",
    "PUT k 1",
    "PUT  1 v",
    "PUT k -1 v",
    "PUT k 9223372036854775808 v",
    "PUT k\t 1 v",
    "PUT k 1 v\r",
    "DEL k 1 v",
    "SET k 1 v",
  )
  expect parse(line) is none
}

test "keys and values are accepted up to their limits" {
  key = "k".repeat(1_024)
  value = "v".repeat(65_536)
  expect parse("PUT {key} 1 {value}") is not none
  expect parse("PUT {key}k 1 v") is none
  expect parse("PUT k 1 {value}v") is none
}

test "records are ordered by version, then deletion, then value" {
  oldest_first = ["DEL k 1", "PUT k 2 ", "PUT k 2 a", "PUT k 2 b", "DEL k 2", "PUT k 10 a"]
  for i, first in oldest_first {
    for j, second in oldest_first {
      expect record(first).is_newer_than(record(second)) == (i > j)
    }
  }
}
