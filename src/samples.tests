// Values that the tests of several modules use.
import ./ranges { Range }
import ./records { Record }
import ./state { State }

pub fn record(line: Str) -> Record { records.parse(line) else panic("not a record") }

pub fn range(word: Str) -> Range { ranges.parse(word) else panic("not a range") }

// These keys' hashes both begin with 381d930f0e42de8, so no split can part them.
pub const twin_keys: (Text, Text) = ("6438a6760e6e66b", "f2e98ca7950ef7c")

// A generated write. There are few keys and versions, so writes often clash and tie.
pub data Write { key: KeyNumber, version: SmallVersion, content: SampleContent }

pub type KeyNumber = Int where 0 <= it < 24
pub type SmallVersion = Int where 0 <= it < 3
pub type SampleContent = apple | pear | deleted  // A later case wins a tie.

pub fn Write.line(self) -> Text {
  if @content is :deleted { return "DEL k{@key} {@version}" }
  "PUT k{@key} {@version} {@content.name}"
}

pub fn numbered_rows(count: Size, version: Int) -> List<Text> {
  List.filled_by(count, i => "PUT k{i} {version} v")
}

pub fn state_of(lines: [Text]) -> State {
  var state = State.new()
  for line in lines { _ = state.merge(record(line)) }
  state
}

// The summaries that a table of these lines has for a range's parts.
pub fn parts_of(lines: [Text], word: Str) -> Text {
  copy_of_table = state_of(lines)
  range(word).parts().map(part => copy_of_table.summary(part).text()).join(" ")
}

// A plain model of the table, which gives the line of each key's newest write.
pub fn newest_lines(writes: [Write]) -> List<Text> {
  var newest = Map<Int, Text>()
  for write in writes.sorted_by(it => (it.version, Int(it.content))) {
    newest[write.key] = write.line()
  }

  newest.values()
}
