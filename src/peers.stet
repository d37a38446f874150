// The replicas that this one may call, and which of them a REPAIR means.
import settings

pub const max_peers = 8

// `name` is the text of its --peer, exactly as given. Two names may lead to the same replica.
pub data Peer { name: Text, address: settings.Peer }

pub type Unchosen = no_peer | which_peer

pub fn choose(listed: [Peer], name: Text?) -> Peer {
  claim if name is some(wanted) {
    succeeds == listed.any(peer => peer.name == wanted) and if succeeds { result.name == wanted }
  } else {
    succeeds == (listed.size == 1)
  }

  claim if succeeds { listed.has(result) }

  if name is some(wanted) {
    return listed.first_where(peer => peer.name == wanted) else fail Unchosen.no_peer
  }

  if listed.size > 1 { fail Unchosen.which_peer }
  listed.first() else fail Unchosen.no_peer
}
