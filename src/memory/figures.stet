// The numbers behind the rules on memory, which room.stet explains. Sizes are in bytes.
//
// Those in the first two sections were measured from the store and the runtime, which promise none
// of them. Check them whenever the toolchain changes, by running the scripts in test/ and slow/.

// ## Measured from the store

// How much of the memory may be in use, in thousandths. The store refuses to add data at 750, and
// refuses even updates at 780. The other levels were chosen to fit around those two.
pub table Level | per_mille: Int {
  full_table    | 725  // The table stops growing, which leaves a reserve for views.
  free_views    | 735  // Beyond this, views may only leave `gaps_per_mille` in gaps.
  full_large    | 745  // A table of large rows stops, since its views leave few gaps.
  full_store    | 750  // The store refuses to add data.
  overfull      | 760  // A table leaves too little for views.
  last_view     | 770  // Views leave no more gaps.
}

// A change copies up to this much of the table around each record.
pub const page_size = 8_192

// About what a row takes in the table, apart from its key and value.
pub const row_overhead = 64

// About what a record adds to the log apart from its key and value, with the summaries it changes.
pub const logged_overhead = 256

// A save holds its records this many times over, since it copies them twice.
pub const copies_in_a_save = 3

// The last step of a rewrite of the log holds the largest change this many times over.
pub const copies_in_a_rewrite = 2

// After a rewrite, the store doesn't begin another until its log has grown by more than this.
pub const quiet_bytes = 56 << 20

// ## Measured from the runtime

// A little beyond this, the runtime stops even small requests.
pub const ceiling_percent = 82

// The memory of a record this large all comes back once it's freed. A smaller one leaves a gap.
pub const large_record_size = 16_000

// A full replica's memory wavers by a few hundred KB, so with less room than this it counts as
// full.
pub const full_margin = 524_288

// A write needs this much besides its records, to read its next line.
pub const reading_margin = 524_288

// About what a session takes for each range that's open.
pub const open_range_size = 64

// The runtime may take a second to notice that a view's memory is free.
pub const recount_time = 1500ms

// ## Chosen here

// The gaps that views may leave beyond `free_views`, in thousandths of the memory.
pub const gaps_per_mille = 20

// A session's records or open ranges only count once they take this much.
pub const bulk_size = 1_048_576

// A piece of a swap may take one part in this many of the spare memory.
pub const piece_divisor = 8

// What a repair may save at once, however little room its view has.
pub const min_piece_cost = 262_144

// Even a full replica can rewrite its log if no change was over one part in this many of the
// memory.
pub const rewrite_divisor = 64

// These outlast a recount. Sessions may keep ending, and a write still has to get its answer.
pub const max_retries = 40
pub const retry_pause = 50ms
