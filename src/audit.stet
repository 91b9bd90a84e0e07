// Looks at the whole network at once, as no peer can, to tell whether it has finished mending.
import ./links { Contact, shared_level }
import ./network { Network }

// Whether the peers that can reach the entry form an exact skip graph, and between them vouch for
// every name. To them, a peer that's cut off is the same as one that has crashed.
pub fn is_settled(network: Network) -> Bool {
  peers = network.names().filter(name => network.can_reach_entry(name))
  peers.all(name => network.peer(name).is_in_place())
    and is_linked(network, peers.map(name => network.peer(name).me()), level: 0)
}

// Checks one list of a level, and the lists above it.
fn is_linked(network: Network, list: [Contact], level: Int) -> Bool {
  for at, peer in list {
    links = network.peer(peer.name).links
    if links.pointer(:left, level) != list.get(at - 1) { return false }
    if links.pointer(:right, level) != list.get(at + 1) { return false }
  }

  if list.size < 2 or level == 64 { return true }
  is_linked(network, list.filter(peer => shared_level(peer, list[0]) > level), level + 1)
    and is_linked(network, list.filter(peer => shared_level(peer, list[0]) == level), level + 1)
}
