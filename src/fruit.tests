// The small tables that many scenes begin with, and what they lead to. The hashes of plum, fig and
// pear begin with 04, 8c and 97.
import ./scenes { all_three, trio, Member, Setup }

pub const pear_sum = "OK 1:e0d2051699a557f7"    // A's
pub const plum_sum = "OK 1:b71b0372f85569e4"    // B's
pub const merged_sum = "OK 3:9c62c0d6dc93bac7"  // once a replica has all the fruit

// What a repair between A and B gives.
pub const fruit_report =
  "OK compared=1 matched=0 unresolved=0 sent=1 received=1 corrected=1 peer_corrected=1"

pub fn fruit_on(member: Member, flags: Str = all_three) -> Setup {
  rows: List<Text> = match member {
    :a => ["PUT pear 1 green"]
    :b => ["PUT plum 1 ripe"]
    :c => ["DEL pear 2", "PUT fig 1 dry"]
    :d | :e => []
  }

  Setup { member, flags, rows }
}

pub const fruit_trio = trio.map(member => fruit_on(member))
