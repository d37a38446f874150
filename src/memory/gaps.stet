// Estimates the gaps that a view leaves in the memory.
//
// A view keeps the rows and pages that the table replaces, which lie among those that are still in
// use. Once they're freed, the runtime reuses them for others of their size, but still counts them
// as in use. So a measurement can't tell gaps from data, nor see a view that grows into old gaps.
import ./figures { large_record_size, page_size }
import ../ranges
import ../records { Record }

// The table is taken to be spread evenly over its positions, in stretches of a page each. `bytes`
// errs on the high side. `large_bytes` is what the view keeps in large rows, which leave no gaps.
pub type Gaps {
  stretch_width: Int,
  changed: Set<Int> = Set(),
  pub readonly bytes: Int = 0,
  pub readonly large_bytes: Int = 0,
}

pub fn Gaps.new(table_bytes: Int) -> Gaps {
  Gaps { stretch_width: ranges.root.end() / max(1, table_bytes / page_size) }
}

// A view only keeps what the first change to a stretch replaced.
pub fn Gaps.note_change(edit self, batch: [Record]) {
  for record in batch {
    if not @changed.add(record.position / @stretch_width) { continue }

    size = record.size()
    @bytes += page_size
    if size < large_record_size { @bytes += size } else { @large_bytes += size }
  }
}
