// What lets a replica tell that it has called itself, by any address or through any proxy.
//
// Each run has a random key, which isn't saved. It answers a GET of that key with `ERR own_peer`,
// where any other replica, of any build, gives its usual reply.
import codec

pub shared port ThisReplica = Identity { own_key, is_own_key, count_begin, begin_count }

pub type Identity { key: Text, begins: Int = 0 }

pub fn Identity.new() -> Identity { Identity { key: codec.hex(Random.bytes(16)) } }

pub fn Identity.own_key(self) -> Text { @key }

pub fn Identity.is_own_key(self, key: Str) -> Bool { key == @key }

pub fn Identity.count_begin(edit self) { @begins += 1 }

// How many BEGINs for its own table this run has been sent.
pub fn Identity.begin_count(self) -> Int { @begins }
