// How the calling side chooses which ranges to split, and which to swap together.
import ./ranges { Range }
import ./records { max_batch_size }
import ./summaries { Summary }

// A range whose summaries differ, and how many records each side has in it.
pub data Difference { range: Range, ours: Int, theirs: Int }

pub spec fn lists(found: [Difference], range: Range) -> Bool {
  any difference in found { difference.range == range }
}

pub spec fn surround(found: [Difference], range: Range) -> Bool {
  any difference in found { range.is_inside(difference.range) }
}

// Takes each side's summaries of the ranges, in the same order.
pub fn among(compared: [Range], ours: [Summary], theirs: [Summary]) -> List<Difference> {
  require ours.size == compared.size and theirs.size == compared.size
  claim every i, range in compared { ours[i] == theirs[i] or lists(result, range) }
  claim every difference in result { compared.has(difference.range) }

  var found = List<Difference>()
  for i, range in compared {
    if ours[i] != theirs[i] {
      found.push(Difference { range, ours: ours[i].count, theirs: theirs[i].count })
    }
  }

  found
}

// The two sides can't have a record in common if one has none, or each has only one. Waiting for
// that means that only differing records are sent.
pub fn Difference.is_ready_to_swap(self) -> Bool {
  claim result or @range.can_split()

  is_one_sided = @ours == 0 or @theirs == 0
  @weight() == 1 or (is_one_sided and @weight() <= max_batch_size) or not @range.can_split()
}

// How much of a batch the range takes up. Even an empty one has to be named.
fn Difference.weight(self) -> Int { max(1, max(@ours, @theirs)) }

// Groups the ranges so that neither side has more than a batch of records in a group.
pub fn batches(found: [Difference]) -> List<List<Range>> {
  claim every difference in found {
    any group in result { group.has(difference.range) }
  }

  claim every group in result {
    every range in group { lists(found, range) }
  }

  var groups = List<List<Range>>(), room = 0
  for difference in found {
    if difference.weight() > room {
      groups.push([])
      room = max_batch_size
    }

    groups[groups.size - 1].push(difference.range)
    room -= difference.weight()
  }

  groups
}
