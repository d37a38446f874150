// The replicas that this one may call, and which of them a REPAIR means.
import settings
import ./protocol { TableName }

pub const max_peers = 8

// `name` is the text of its --peer, exactly as given. Two names may lead to the same replica.
pub data Peer { name: Text, address: settings.Peer }

// What the command line says of the replicas that share this table. The peers may include this one.
pub data ReplicaSet { peers: List<Peer>, table_name: TableName? }

pub type Unchosen = no_peer | which_peer

pub fn ReplicaSet.choose(self, name: Text?) -> Peer {
  claim if name is some(wanted) {
    succeeds == @peers.any(peer => peer.name == wanted) and if succeeds { result.name == wanted }
  } else {
    succeeds == (@peers.size == 1)
  }

  claim if succeeds { @peers.has(result) }

  if name is some(wanted) {
    return @peers.first_where(peer => peer.name == wanted) else fail Unchosen.no_peer
  }

  if @peers.size > 1 { fail Unchosen.which_peer }
  @peers.first() else fail Unchosen.no_peer
}
