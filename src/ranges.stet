// The tree of key ranges. A key's position is the first 15 hex digits of its hash, and a range is
// all of the positions that begin with the same digits.
import sha256

pub const fanout = 16
pub const max_depth = 15
const position_count = 1 << 60

pub type Position = Int where 0 <= it < position_count
pub type Depth = Int where 0 <= it <= max_depth

// `depth` is how many digits the range's positions share.
pub data Range { start: Position, depth: Depth } where start % width_at(depth) == 0

pub Range is Ordered

pub const root = Range { start: 0, depth: 0 }

fn width_at(depth: Depth) -> Int { position_count >> (4 * depth) }

pub fn position_of(key: Str) -> Position {
  claim result == big_endian(sha256.sha256_of(key)[..8]) / 16

  Int((sha256.sha256(key).be64(0) else panic("a hash has 32 bytes")) >> 4)
}

// The range of this depth that has the position.
pub fn around(position: Position, depth: Depth) -> Range {
  claim result.depth == depth and result.has(position)
  claim every other: Range {
    if other.depth == depth and other.has(position) { other == result }
  }

  Range { start: position - position % width_at(depth), depth }
}

// The first position after the range.
pub fn Range.end(self) -> Int {
  claim result > @start

  @start + width_at(@depth)
}

pub fn Range.has(self, position: Position) -> Bool { @start <= position < @end() }

pub spec fn Range.is_apart_from(self, other: Range) -> Bool {
  @end() <= other.start or other.end() <= @start
}

pub spec fn Range.is_inside(self, other: Range) -> Bool {
  other.start <= @start and @end() <= other.end()
}

pub spec fn Range.is_part_of(self, other: Range) -> Bool {
  @is_inside(other) and @depth == other.depth + 1
}

// Two ranges never overlap in part, so the start of the narrower one decides.
pub proof fn ranges_nest_or_are_apart(wider: Range, narrower: Range) {
  require wider.depth <= narrower.depth
  claim wider.has(narrower.start) or wider.is_apart_from(narrower)
  claim if wider.has(narrower.start) and wider.depth == narrower.depth { wider == narrower }
}

pub fn Range.can_split(self) -> Bool { @depth < max_depth }

// The ranges that share one more digit, in order.
pub fn Range.parts(self) -> List<Range> {
  require @can_split()
  claim result.size == fanout
  claim every part in result { @start <= part.start and part.end() <= @end() }
  claim every i in 0..fanout {
    every j in 0..i { result[j].end() <= result[i].start }
  }

  claim every part in result { part.depth == @depth + 1 }
  claim every position: Position {
    if @has(position) {
      any part in result { part.has(position) }
    }
  }

  depth = @depth + 1
  List.filled_by(fanout, digit => Range { start: @start + digit * width_at(depth), depth })
}

// The range's shared digits, and then a star.
pub fn Range.text(self) -> Text { "{@start.hex(max_depth).first_bytes(@depth)}*" }

pub fn parse(word: Str) -> Range? {
  digits = try word.strip_suffix("*")
  depth = try Depth.of(digits.size)
  Range { start: try digits.pad_end(max_depth, '0').parse_digits(16), depth }
}
