// A simulated network of peers. Time passes in ticks, and all chance comes from one seed.
import random
import ./links { Contact, contact }
import ./messages { Address, Message, Outbox }
import ./peer { Peer, ticks_per_beat }

const usual_max_delay = 5

data Host { peer: Peer, start_order: Int }
data Packet { from: Contact, to: Address, message: Message }
type Event = beat(Contact) | arrival(Packet)

pub type Network {
  pub readonly now: Int = 0,
  rng: random.Rng,
  hosts: Map<Text, Host> = Map(),
  starts: Int = 0,
  entry: Contact? = none,
  calendar: Map<Int, List<Event>> = Map(),
}

pub fn Network.new(seed: Int) -> Network { Network { rng: random.new(seed) } }

pub fn Network.is_running(self, name: Str) -> Bool { @hosts.has(name) }

// Returns the names of the running peers, in order.
pub fn Network.names(self) -> List<Text> { @hosts.keys().sorted() }

pub fn Network.peer(self, name: Str) -> read Peer {
  host = @hosts.get(name) else panic("the peer is running")
  host.peer
}

pub fn Network.join(edit self, name: Str) { @join_with_bits(name, @rng.next()) }

pub fn Network.join_with_bits(edit self, name: Str, bits: u64) {
  require not @is_running(name)

  me = contact(name, bits)
  @hosts[name] = Host { peer: Peer.new(me), start_order: @starts }
  @starts += 1
  if @entry is none { @entry = me }
  @schedule(1, :beat(me))
}

pub fn Network.wait(edit self, ticks: Int) {
  for _ in 0..ticks { @tick() }
}

fn Network.tick(edit self) {
  @now += 1
  events = @calendar.swap_remove(@now) else return
  var outbox = Outbox {}
  for event in take events {
    match take event {
      :beat(who) => @beat(who, edit outbox)
      :arrival(packet) => @deliver(packet, edit outbox)
    }
  }
}

fn Network.beat(edit self, who: Contact, edit outbox: Outbox) {
  edit host = @hosts.get(who.name) else return
  host.peer.beat(edit outbox)
  @dispatch(who, edit outbox)
  @schedule(ticks_per_beat, :beat(who))
}

fn Network.deliver(edit self, packet: Packet, edit outbox: Outbox) {
  to = match packet.to {
    :entry => @entry else return
    :peer(peer) => peer
  }

  edit host = @hosts.get(to.name) else return
  host.peer.receive(packet.from, packet.message, @now, edit outbox)
  me = host.peer.me()
  @dispatch(me, edit outbox)
}

// Empties a peer's outbox onto the network.
fn Network.dispatch(edit self, from: Contact, edit outbox: Outbox) {
  while outbox.messages.pop() is some(outgoing) {
    packet = Packet { from, to: outgoing.to, message: outgoing.message }
    @schedule(@rng.between(1, usual_max_delay), :arrival(packet))
  }
}

fn Network.schedule(edit self, delay: Int, take event: Event) {
  @calendar.get_or_insert(@now + delay, []).push(event)
}
