// A simulated network of peers. Time passes in ticks, and all chance comes from one seed.
import random
import ./deadline { Deadline }
import ./links { Contact, contact }
import ./messages { Address, Message, Outbox, SearchId }
import ./peer { Peer, ticks_per_beat }
import ./search { Question }
import ./tally { Answer }

pub type Percent = Int where 0 <= it <= 100
pub type Delay = Int where 1 <= it <= 1_000_000_000

pub const usual_max_delay: Delay = 5

// A message gets through only if its two ends are on the same island when it arrives.
const mainland = 0

data Host { peer: Peer, start_order: Int }
data Packet { from: Contact, to: Address, message: Message }
data Alarm { origin: Contact, id: SearchId }
type Event = beat(Contact) | arrival(Packet) | alarm(Alarm)

// There's no answer if the peer that was asked crashed first.
pub data Outcome { id: SearchId, answer: Answer? }

pub type Network {
  pub readonly now: Int = 0,
  pub loss: Percent = 0,
  pub max_delay: Delay = usual_max_delay,
  rng: random.Rng,
  hosts: Map<Text, Host> = Map(),
  starts: Int = 0,
  islands: Int = 0,
  cut_off: Map<Text, Int> = Map(),  // A name keeps its island after a crash, for its last messages.
  pub readonly entry: Contact? = none,
  calendar: Map<Int, List<Event>> = Map(),
  searches_started: Int = 0,
  outcomes: List<Outcome> = [],
}

pub fn Network.new(seed: Int) -> Network { Network { rng: random.new(seed) } }

pub fn Network.is_running(self, name: Str) -> Bool { @hosts.has(name) }

// Returns the names of the running peers, in order.
pub fn Network.names(self) -> List<Text> { @hosts.keys().sorted() }

fn Network.host(self, name: Str) -> edit Host { @hosts.get(name) else panic("the peer is running") }

// It's none once this run of the peer has crashed, even if its name has joined again.
fn Network.host_of_run(self, run: Contact) -> edit Host? {
  edit host = @hosts.get(run.name) else return none
  if host.peer.me() == run { host } else { none }
}

pub fn Network.peer(self, name: Str) -> read Peer { @host(name).peer }

fn Network.island(self, name: Str) -> Int { @cut_off.get(name) else mainland }

pub fn Network.can_reach_entry(self, name: Str) -> Bool {
  @entry is some(entry) and @island(entry.name) == @island(name)
}

// Whether a message that's due by then will speak for a peer that has crashed or been cut off. The
// peers that can reach the entry would take it for a sign of life.
pub fn Network.has_stray_message(self, due_by: Int) -> Bool {
  @calendar.any((due_at, events) => due_at <= due_by and events.any(event => @is_stray(event)))
}

fn Network.is_stray(self, event: Event) -> Bool {
  :arrival(packet) = event else return false
  if not @can_reach_entry(packet.from.name) { return false }
  speaker = if packet.message is :seek(seeker) { seeker } else { packet.from }
  has_crashed = @host_of_run(speaker) is none
  has_crashed or not @can_reach_entry(speaker.name)
}

pub fn Network.join(edit self, name: Str) { @join_with_bits(name, @rng.next()) }

pub fn Network.join_with_bits(edit self, name: Str, bits: u64) {
  require not @is_running(name)

  me = contact(name, bits)
  peer = if @hosts.is_empty() { Peer.founder(me, @now) } else { Peer.newcomer(me, @now) }
  @hosts[name] = Host { peer, start_order: @starts }
  @starts += 1
  _ = @cut_off.swap_remove(name)
  is_entry_reachable = @entry is some(entry) and @island(entry.name) == mainland
  if not is_entry_reachable { @entry = me }
  @schedule(1, :beat(me))
}

// The peer stops without a word, and loses all that it knew.
pub fn Network.crash(edit self, name: Str) {
  require @is_running(name)

  ids = @peer(name).searches.running.keys()
  for id in ids { @outcomes.push(Outcome { id, answer: none }) }
  _ = @hosts.swap_remove(name)
  if @entry?.name == name { @choose_entry() }
}

// Cuts these peers off from all the others, though not from each other.
pub fn Network.isolate(edit self, names: [Text]) {
  require names.all(name => @is_running(name))

  @islands += 1
  for name in names { @cut_off[name] = @islands }
  @choose_entry()
}

pub fn Network.heal(edit self) {
  @cut_off.clear()
  @choose_entry()
}

fn Network.choose_entry(edit self) {
  var best: (Bool, Int)? = none
  previous = @entry.take()
  for name, host in @hosts {
    rank = (@island(name) != mainland, host.start_order)
    if best is some(best_rank) and best_rank < rank { continue }
    best = rank
    @entry = host.peer.me()
  }

  now = @now
  if @entry != previous and @entry is some(entry) { @host(entry.name).peer.become_entry(now) }
}

// Ids count up, so they put searches in the order that they began.
pub fn Network.new_search_id(edit self) -> SearchId {
  id = SearchId(@searches_started)
  @searches_started += 1
  id
}

// Each call leads to exactly one outcome, sooner or later. If that's a crash, the search may be
// started again elsewhere with the same id, which keeps its place among the others.
pub fn Network.start_search(
  edit self,
  id: SearchId,
  origin: Str,
  question: Question,
  deadline: Deadline?,
) {
  var outbox = Outbox {}
  now = @now
  @host(origin).peer.start_search(id, question, deadline, now, edit outbox)
  me = copy @peer(origin).me()
  @dispatch(me, edit outbox)
  @set_alarm(Alarm { origin: me, id })
}

// Only a search that has a deadline, and is still running, needs one.
fn Network.set_alarm(edit self, alarm: Alarm) {
  deadline = @peer(alarm.origin.name).searches.running.get(alarm.id)?.deadline else return
  @schedule(deadline.next_alarm(@now) - @now, :alarm(alarm))
}

// Returns the searches that have ended since the last call.
pub fn Network.take_outcomes(edit self) -> List<Outcome> { replace(edit @outcomes, []) }

pub fn Network.wait(edit self, ticks: Int) {
  for _ in 0..ticks { @tick() }
}

fn Network.tick(edit self) {
  @now += 1
  events = @calendar.swap_remove(@now) else return
  var outbox = Outbox {}, alarms = List<Alarm>()
  for event in take events {
    match take event {
      :beat(who) => @beat(who, edit outbox)
      :arrival(packet) => @deliver(packet, edit outbox)
      :alarm(alarm) => alarms.push(alarm)
    }
  }

  // Alarms ring last, so that this tick's reports count. The oldest search's rings first.
  alarms.sort_by(alarm => alarm.id)
  for alarm in alarms { @ring(alarm, edit outbox) }
}

fn Network.ring(edit self, alarm: Alarm, edit outbox: Outbox) {
  now = @now
  edit host = @host_of_run(alarm.origin) else return
  host.peer.on_alarm(alarm.id, now, edit outbox)
  @dispatch(alarm.origin, edit outbox)
  @set_alarm(alarm)
}

fn Network.beat(edit self, who: Contact, edit outbox: Outbox) {
  now = @now
  edit host = @host_of_run(who) else return
  host.peer.beat(now, edit outbox)
  @dispatch(who, edit outbox)
  @schedule(ticks_per_beat, :beat(who))
}

fn Network.deliver(edit self, packet: Packet, edit outbox: Outbox) {
  to = match packet.to {
    :entry => @entry else return
    :peer(peer) => peer
  }

  if @island(packet.from.name) != @island(to.name) { return }
  edit host = @hosts.get(to.name) else return
  host.peer.receive(packet.from, packet.message, @now, edit outbox)
  me = host.peer.me()
  @dispatch(me, edit outbox)
}

// Empties a peer's outbox onto the network.
fn Network.dispatch(edit self, from: Contact, edit outbox: Outbox) {
  for (id, answer) in replace(edit outbox.answers, []) { @outcomes.push(Outcome { id, answer }) }
  while outbox.messages.pop() is some(outgoing) {
    if @rng.below(100) < @loss { continue }
    packet = Packet { from, to: outgoing.to, message: outgoing.message }
    @schedule(@rng.between(1, @max_delay), :arrival(packet))
  }
}

fn Network.schedule(edit self, delay: Int, take event: Event) {
  @calendar.get_or_insert(@now + delay, []).push(event)
}
