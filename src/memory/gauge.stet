// Measures how much room there is, for the table, for views and for a request. It changes nothing.
import runtime
import serving
import ./figures {
  ceiling_percent, gaps_per_mille, large_record_size, page_size, row_overhead, Level,
}
import ./holds { Holds }
import ../records { Record }
import ../state { database }

// What outlasts a request: the table, the views, and the gaps that they've left.
pub fn lasting_memory() -> Int { runtime.read(:memory_long_lived) else 0 }

fn room_below(level: Level) -> Int {
  limit = runtime.read(:memory_limit) else return Int.max_value()
  limit / 1_000 * level.per_mille - lasting_memory()
}

// ## The table

// How many more bytes the table may take. The gaps that views have left count as in use, though new
// rows can fill them, so the limit rises by that much, as far as the store allows.
pub fn table_room() -> Int {
  rows = database.state().row_count()
  level: Level = if lasting_memory() < rows * large_record_size { :full_table } else { :full_large }
  min(room_below(level).saturating_add(Holds.left_gaps()), room_below(:full_store))
}

// This is true of any table that has no room, and of some that still have.
pub fn is_reserve_in_use() -> Bool { room_below(:full_table) <= 0 }

pub fn is_overfull() -> Bool { room_below(:overfull) <= 0 }

// About how many bytes the table would gain by these records, or lose.
pub fn growth_from(batch: [Record]) -> Int {
  saved = database.state()
  batch.sum(record => match saved.held_for(record) {
    some(held) => if record.is_newer_than(held) { record.size() - held.size() } else { 0 }
    none => record.size() + row_overhead
  })
}

// ## Views

// What views would keep after a change of that many records and bytes. That's at most, since the
// records may share pages, and views may have kept some already.
pub fn cost_to_views(count: Int, bytes: Int) -> Int { count * page_size + bytes }

// How many more bytes views may keep.
pub fn view_room() -> Int {
  limit = runtime.read(:memory_limit) else return Int.max_value()
  gaps_room = limit / 1_000 * gaps_per_mille - Holds.open_gaps()
  min(max(room_below(:free_views), gaps_room), room_below_last_view())
}

// Views that mostly keep large rows may go further, since that memory is back once they give way.
pub fn room_below_last_view() -> Int {
  if Holds.open_large_bytes() > Holds.open_gaps() {
    Int.max_value()
  } else {
    room_below(:last_view)
  }
}

// ## Requests

// How many more bytes a request can count on.
pub fn spare() -> Int {
  limit = runtime.read(:memory_limit) else return Int.max_value()
  if serving.lasts_past(ceiling_percent, pages: 0) { return 0 }

  // The first is a sample, which may be older than the last save.
  in_use = max(runtime.read(:memory) else 0, lasting_memory())
  serving.may_hold(in_use, limit)
}
