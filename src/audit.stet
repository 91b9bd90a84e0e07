// Looks at the whole network at once, as no peer can, to tell whether it has finished mending.
import ./links { Contact, shared_level }
import ./network { Network, usual_max_delay }
import ./peer { ticks_per_beat }

// With no faults, any link or lease is renewed within a beat and a round trip.
const ticks_to_renew = ticks_per_beat + 2 * usual_max_delay

// A message may be delayed for far longer than anyone would wait, so those due later are left out.
const ticks_of_foresight = 5000

// Whether the peers that can reach the entry form an exact skip graph, between them vouch for every
// name, and have nothing left over from a fault that would undo that. To them, a peer that's cut
// off is the same as one that has crashed.
pub fn is_settled(network: Network) -> Bool {
  peers = network.names().filter(name => network.can_reach_entry(name))
  peers.all(name => network.peer(name).is_in_place())
    and peers.all(name => network.peer(name).can_last_until(network.now + ticks_to_renew))
    and is_linked(network, peers.map(name => network.peer(name).me()), level: 0)
    and not network.has_stray_message(due_by: network.now + ticks_of_foresight)
}

// Checks one list of a level, and the lists above it.
fn is_linked(network: Network, list: [Contact], level: Int) -> Bool {
  for at, peer in list {
    links = network.peer(peer.name).links
    if links.pointer(:left, level) != list.get(at - 1) { return false }
    if links.pointer(:right, level) != list.get(at + 1) { return false }
  }

  if list.size < 2 or level == 64 { return true }
  is_linked(network, list.filter(peer => shared_level(peer, list[0]) > level), level + 1)
    and is_linked(network, list.filter(peer => shared_level(peer, list[0]) == level), level + 1)
}
