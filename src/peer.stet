// The rules that each peer follows. A peer sees only its own state, its messages and the time.
import ./board { Board, Word, notice_period }
import ./deadline { Deadline }
import ./links { Contact, Links, Side, shared_level }
import ./messages { Lease, Message, Neighbors, Outbox, SearchId }
import ./origin { Searches, only_advances }
import ./relay { Relay }
import ./search { Question }
import ./spans { Span }
import ./territory { Territory }

pub const ticks_per_beat = 20

// A neighbor that's silent for this long is taken to have failed.
const silence_limit = 8 * ticks_per_beat

// Even a peer that sees nothing wrong checks its place this often, which joins split lists.
const beats_per_checkup = 8

// A seek needs every hop to succeed. So a peer that's still alone after this many beats also greets
// the entry, and works its way from neighbor to neighbor, keeping its progress if a message is
// lost.
const beats_of_patience = 3

// After its links change, a peer climbs for several beats, since a climb may be lost or too early.
const beats_of_climbing = 4

// A peer is sure of its place once this many seeks in a row have found it there, and may then
// take over any part of its cell that it doesn't hold. That takes longer than a checkup or the
// silence limit, so a peer that it's skipping has time to turn up, and longer still on a lossy
// network.
const confirmations_needed = 12

// A peer that can't reach the entry for this long gives its territory up, at its next beat.
const lease_ticks = 10 * ticks_per_beat
const renewal_age = 2 * ticks_per_beat

// So it has stopped vouching before the entry grants those names to another.
claim lease_ticks + ticks_per_beat <= notice_period

pub type Peer {
  pub readonly links: Links,
  pub readonly territory: Territory,
  pub readonly searches: Searches = Searches.new(),
  board: Board,  // It's only used while this peer is the entry.
  pub readonly leased_at: Int,
  doubted_at: Int,
  has_lapsed: Bool = false,
  beats: Int = 0,
  confirmations: Int = 0,
  changed_at_beat: Int = 0,
  greeted: Set<Text> = Set(),  // Many neighbors name the same peer, and one hello a beat is enough.
}
  claim @territory.fits(@links)

pub fn Peer.founder(me: Contact, now: Int) -> Peer {
  Peer { ..Peer.newcomer(me, now), territory: Territory.of(Span.everything()) }
}

pub fn Peer.newcomer(me: Contact, now: Int) -> Peer {
  Peer {
    links: Links.new(me),
    territory: Territory.of(Span.only(me.name)),
    board: Board.new(now),
    leased_at: now,
    doubted_at: now,
  }
}

// Call this when the entry address starts to lead here. Another peer has been renewing leases, if
// only for a tick, so any bids from an earlier turn as the entry have to start again.
pub fn Peer.become_entry(edit self, now: Int) {
  claim identical(self, Peer { ..old self, board: @board }) and @board.opened_at == now

  @board = Board.new(now)
}

pub fn Peer.me(self) -> read Contact { @links.owner }

pub fn Peer.has_joined(self) -> Bool { @territory.span != Span.only(@me().name) }

// Whether it can vouch for every name that its pointers would lead to it.
pub fn Peer.is_in_place(self) -> Bool { @territory.span == @links.cell() }

// Whether it would keep its lease and all its neighbors, if it heard nothing more until then.
pub fn Peer.can_last_until(self, time: Int) -> Bool {
  time - @leased_at < lease_ticks
    and Side.all.all(side => @links.on(side).all(link => time - link.heard_at < silence_limit))
}

// Call this when the peer starts, and every `ticks_per_beat` after that.
pub fn Peer.beat(edit self, now: Int, edit outbox: Outbox) {
  // A beat never extends a lease, and ends one that has run out.
  claim @leased_at == old @leased_at
  claim @territory.span
    == if now - @leased_at >= 200 { Span.only(@me().name) } else { old @territory.span }
  claim only_advances(old @searches, @searches, old outbox, outbox)

  // It pings at every beat once its lease is over 40 ticks old. The longest safe cut rests on this.
  claim if now - @leased_at > 40 {
    Outbox.send_to_entry(message: :ping(Lease { span: @territory.span, since: now })) called
  }

  // It ends no search that has a deadline and is still incomplete.
  claim every id, search in old @searches.running {
    @searches.running.has(id) or search.is_over(now)
  }

  @beats += 1
  @greeted.clear()
  @board.tidy(now)
  @searches.give_up_on_silent(now, edit outbox)
  @drop_silent_neighbors(now)
  @keep_lease(now, edit outbox)
  @territory.resend_handovers(edit outbox)
  if @confirmations > 0 and not @is_in_place() {
    outbox.send_to_entry(:bid(Lease { span: @links.cell(), since: now }))
  }

  is_checkup = @beats % beats_per_checkup == 0
  if is_checkup or @confirmations < confirmations_needed { outbox.send_to_entry(:seek(@me())) }

  should_climb = is_checkup or @beats - @changed_at_beat <= beats_of_climbing
  neighbors = @neighbors()
  if neighbors.value.size == 1 and @beats > beats_of_patience {
    outbox.send_to_entry(:hello(neighbors))
  }

  for side in Side.all {
    for link in @links.on(side) {
      outbox.send(link.to, :hello(neighbors))
      if should_climb { outbox.send(link.to, :climb(@me(), link.top_level)) }
    }
  }
}

// The next shortcut stands in for a dropped neighbor, and its hellos lead back to the nearest peer.
fn Peer.drop_silent_neighbors(edit self, now: Int) {
  cutoff = now - silence_limit
  for side in Side.all {
    silent = @links.on(side).find_where(link => link.heard_at <= cutoff) else continue
    @changed_at_beat = @beats
    if silent == 0 { @doubt_place(now) }
  }

  @links.drop_silent_since(cutoff)
}

fn Peer.doubt_place(edit self, now: Int) {
  @confirmations = 0
  @doubted_at = now
}

fn Peer.keep_lease(edit self, now: Int, edit outbox: Outbox) {
  age = now - @leased_at
  if age >= lease_ticks {
    if @has_joined() { @has_lapsed = true }
    @territory = Territory.of(Span.only(@me().name))
    @doubt_place(now)
    @ping(now, edit outbox)
  } else {
    // Pings go faster as the lease runs out, so that mere message loss seldom ends it.
    for _ in 0..(age - renewal_age).ceil_div(ticks_per_beat) { @ping(now, edit outbox) }
  }
}

fn Peer.ping(self, now: Int, edit outbox: Outbox) {
  outbox.send_to_entry(:ping(Lease { span: @territory.span, since: now }))
}

pub fn Peer.receive(edit self, from: Contact, message: Message, now: Int, edit outbox: Outbox) {
  // A peer comes to vouch for a name only by a handover or a grant, on a lease that's still
  // running.
  claim every name: Text {
    if @territory.span.has(name) and not (old @territory.span).has(name) {
      message is :handover(_, lease) | :grant(lease)
        and lease.span.has(name)
        and @leased_at == lease.since
        and now - lease.since < 200
    }
  }

  // A lease is extended only for names that the message covers, and only to the time that it gives.
  claim if @leased_at > old @leased_at {
    message is :handover(_, lease) | :grant(lease) | :pong(lease)
      and @leased_at == lease.since
      and every name: Text {
        if @territory.span.has(name) { lease.span.has(name) }
      }
  }

  // The board is told of every ping and bid.
  claim if message is :ping(lease) | :bid(lease) {
    @board.heard == (old @board).heard + [Word { from, span: lease.span, at: now }]
  }

  claim only_advances(old @searches, @searches, old outbox, outbox)

  match message {
    :seek(seeker) => @on_seek(seeker, now, edit outbox)
    :welcome(neighbors) => {
      @meet(from, neighbors, now, edit outbox)
      if @links.is_next_door(from.name) { @confirmations += 1 }
    }
    :hello(neighbors) => {
      // A linked peer gets heartbeats anyway. The reply goes before the sender displaces anyone, so
      // that it learns of the neighbor that it has come in front of.
      if not @links.has(from) { outbox.send(from, :hello_back(@neighbors())) }
      @meet(from, neighbors, now, edit outbox)
    }
    :hello_back(neighbors) => @meet(from, neighbors, now, edit outbox)
    :climb(seeker, level) => @on_climb(seeker, level, edit outbox)
    :handover(to, lease) => if to == @me() { @on_handover(from, lease, now, edit outbox) }
    :handover_received => @territory.note_receipt(from)
    :ping(lease) => {
      @board.note_holder(from, lease.span, now)
      outbox.send(from, :pong(lease))
    }
    :pong(lease) => if lease.span.covers(@territory.span) {
      @leased_at = max(@leased_at, lease.since)
    }
    // allow(slow-guard): It compares two names, to see that the span isn't empty.
    :bid(lease) => if @board.bid(from, lease.span, now) { outbox.send(from, :grant(lease)) }
    :grant(lease) => @on_grant(lease, now, edit outbox)
    :range(query, span) =>
      Relay(@links, @territory).fan_out(query, span, now, edit @searches, edit outbox)
    :nearest(query, target) =>
      Relay(@links, @territory).close_in(query, target, now, edit @searches, edit outbox)
    :report(id, covered) => @searches.record(id, from.name, covered, now, edit outbox)
  }
}

fn Peer.neighbors(self) -> Neighbors { Frozen.of(@links.contacts()) }

// A seek ignores pointers to the seeker, so that it ends at a peer that should be next to it, on
// either side, even if a shortcut already leads to the seeker from a list that it's missing from.
fn Peer.on_seek(edit self, seeker: Contact, now: Int, edit outbox: Outbox) {
  next = @links.next_hop_avoiding(seeker.name) else {
    @confirmations += 1  // This peer is the entry, and is alone.
    return
  }

  if next == @me() {
    outbox.send(seeker, :welcome(@neighbors()))
    @hear_from(seeker, now, edit outbox)
  } else {
    outbox.send(next, :seek(seeker))
  }
}

fn Peer.on_climb(edit self, seeker: Contact, level: Int, edit outbox: Outbox) {
  if shared_level(@me(), seeker) > level {
    if not @links.has(seeker) { @greet(seeker, edit outbox) }
    return
  }

  onward: Side = if seeker.name < @me().name { :right } else { :left }
  if @links.pointer(onward, level) is some(next) { outbox.send(next, :climb(seeker, level)) }
}

// Only a peer's first territory can come this way. A later handover may be a repeat, of a span that
// this peer has since passed some of on. The same goes for one to an earlier run of its name.
fn Peer.on_handover(edit self, from: Contact, lease: Lease, now: Int, edit outbox: Outbox) {
  outbox.send(from, :handover_received)
  if @has_joined() or @has_lapsed or not lease.span.has(@me().name) { return }
  @take_lease(lease, now, edit outbox)
}

// The board doesn't hold a peer's own pings against its bid, so it has to wait here for the lease
// on any share that it has handed over. Handing one over always puts its place in doubt.
fn Peer.on_grant(edit self, lease: Lease, now: Int, edit outbox: Outbox) {
  is_sure = @confirmations >= confirmations_needed and now - @doubted_at >= notice_period
  if not is_sure or @is_in_place() or lease.span != @links.cell() { return }
  @take_lease(lease, now, edit outbox)
}

// If the lease ran out on its way here, its names may have been granted to another since.
fn Peer.take_lease(edit self, lease: Lease, now: Int, edit outbox: Outbox) {
  proved require lease.span.has(@me().name)
  claim before Territory.hold(lease: held) { held == lease }

  if now - lease.since >= lease_ticks { return }
  @territory.hold(lease, @links, edit outbox)
  @leased_at = lease.since

  // A share that's passed from peer to peer has to be renewed on the way.
  @keep_lease(now, edit outbox)
}

// A peer that's only been named by another is greeted, and isn't linked until it speaks for itself.
// Otherwise neighbors would keep handing a dead peer back to each other.
fn Peer.meet(edit self, from: Contact, neighbors: Neighbors, now: Int, edit outbox: Outbox) {
  @hear_from(from, now, edit outbox)
  for other in neighbors.value {
    if not @links.wants(other) { continue }
    if @links.is_next_door(other.name) { @doubt_place(now) }
    @greet(other, edit outbox)
  }
}

fn Peer.greet(edit self, other: Contact, edit outbox: Outbox) {
  if @greeted.has(other.name) { return }
  @greeted.add(other.name)
  outbox.send(other, :hello(@neighbors()))
}

fn Peer.hear_from(edit self, other: Contact, now: Int, edit outbox: Outbox) {
  // A peer shares out only the names that it holds, and for no longer than it holds them.
  claim before Territory.hold(lease: lease) {
    lease == Lease { span: old @territory.span, since: old @leased_at }
  }

  was_linked = @links.has(other)
  @links.hear_from(other, now)
  if @territory.span.has(other.name) {
    @territory.hold(Lease { span: @territory.span, since: @leased_at }, @links, edit outbox)
  }

  if was_linked or not @links.has(other) { return }

  @changed_at_beat = @beats
  if @links.is_next_door(other.name) { @doubt_place(now) }
}

// The answer comes in this outbox or a later one.
pub fn Peer.start_search(
  edit self,
  id: SearchId,
  question: Question,
  deadline: Deadline?,
  now: Int,
  edit outbox: Outbox,
) {
  claim @territory.span == old @territory.span and @leased_at == old @leased_at

  @searches.start(id, question, deadline, now)
  Relay(@links, @territory).ask(id, now, edit @searches, edit outbox)
}

// Call this at each of a deadline's alarms, once that tick's messages have been received.
pub fn Peer.on_alarm(edit self, id: SearchId, now: Int, edit outbox: Outbox) {
  claim @territory.span == old @territory.span and @leased_at == old @leased_at
  claim only_advances(old @searches, @searches, old outbox, outbox)

  // No search outlives the alarm at its deadline.
  claim if (old @searches.running).get(id)?.deadline is some(due) and now >= due.ends_at {
    not @searches.running.has(id)
  }

  deadline = @searches.running.get(id)?.deadline else return  // It's already complete.
  if deadline.is_time_to_ask_again(now) {
    Relay(@links, @territory).ask(id, now, edit @searches, edit outbox)
  }

  if now >= deadline.ends_at and @searches.running.has(id) { @searches.finish(id, edit outbox) }
}
