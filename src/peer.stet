// The rules that each peer follows. A peer sees only its own state, its messages and the time.
// This file has that state, and hands each event to its rule.
import ./board { Board, Word, notice_period }
import ./deadline { Deadline }
import ./links { Contact, Links, Side, shared_level }
import ./messages { Lease, Message, Neighbors, Outbox, SearchId }
import ./origin { Searches, only_advances }
import ./relay { Relay }
import ./search { Question }
import ./spans { Span }
import ./territory { Territory }

part leases, linking

pub const ticks_per_beat = 20

// A peer is sure of its place once this many seeks in a row have found it there, and may then
// take over any part of its cell that it doesn't hold. That takes longer than a checkup or the
// silence limit, so a peer that it's skipping has time to turn up, and longer still on a lossy
// network.
const confirmations_needed = 12

pub type Peer {
  pub readonly links: Links,
  pub readonly territory: Territory,
  pub readonly searches: Searches = Searches.new(),
  board: Board,  // It's only used while this peer is the entry.
  pub readonly leased_at: Int,
  doubted_at: Int,
  has_lapsed: Bool = false,
  beats: Int = 0,
  confirmations: Int = 0,
  changed_at_beat: Int = 0,
  greeted: Set<Text> = Set(),  // Many neighbors name the same peer, and one hello a beat is enough.
}
  claim @territory.fits(@links)

pub fn Peer.founder(me: Contact, now: Int) -> Peer {
  Peer { ..Peer.newcomer(me, now), territory: Territory.of(Span.everything()) }
}

pub fn Peer.newcomer(me: Contact, now: Int) -> Peer {
  Peer {
    links: Links.new(me),
    territory: Territory.of(Span.only(me.name)),
    board: Board.new(now),
    leased_at: now,
    doubted_at: now,
  }
}

// Call this when the entry address starts to lead here. Another peer has been renewing leases, if
// only for a tick, so any bids from an earlier turn as the entry have to start again.
pub fn Peer.become_entry(edit self, now: Int) {
  claim identical(self, Peer { ..old self, board: @board }) and @board.opened_at == now

  @board = Board.new(now)
}

pub fn Peer.me(self) -> read Contact { @links.owner }

pub fn Peer.has_joined(self) -> Bool { @territory.span != Span.only(@me().name) }

// Whether it can vouch for every name that its pointers would lead to it.
pub fn Peer.is_in_place(self) -> Bool { @territory.span == @links.cell() }

fn Peer.doubt_place(edit self, now: Int) {
  @confirmations = 0
  @doubted_at = now
}

// Whether it would keep its lease and all its neighbors, if it heard nothing more until then.
pub fn Peer.can_last_until(self, time: Int) -> Bool {
  time - @leased_at < lease_ticks
    and Side.all.all(side => @links.on(side).all(link => time - link.heard_at < silence_limit))
}

// Call this when the peer starts, and every `ticks_per_beat` after that.
pub fn Peer.beat(edit self, now: Int, edit outbox: Outbox) {
  // A beat never extends a lease, and ends one that has run out. These claims spell out 200 and 40
  // in order to check `lease_ticks` and `renewal_age`, since the longest safe cut rests on them.
  claim @leased_at == old @leased_at
  claim @territory.span
    == if now - @leased_at >= 200 { Span.only(@me().name) } else { old @territory.span }
  claim only_advances(old @searches, @searches, old outbox, outbox)

  // It pings at every beat once its lease is over 40 ticks old.
  claim if now - @leased_at > 40 {
    Outbox.send_to_entry(message: :ping(Lease { span: @territory.span, since: now })) called
  }

  // It ends no search that has a deadline and is still incomplete.
  claim every id, search in old @searches.running {
    @searches.running.has(id) or search.is_over(now)
  }

  @beats += 1
  @searches.give_up_on_silent(now, edit outbox)
  @drop_silent_neighbors(now)
  @tend_leases(now, edit outbox)
  @tend_links(edit outbox)
}

pub fn Peer.receive(edit self, from: Contact, message: Message, now: Int, edit outbox: Outbox) {
  // A peer comes to vouch for a name only by a handover or a grant, on a lease that's still
  // running. The 200 is spelled out in order to check `lease_ticks`.
  claim every name: Text {
    if @territory.span.has(name) and not (old @territory.span).has(name) {
      message is :handover(_, lease) | :grant(lease)
        and lease.span.has(name)
        and @leased_at == lease.since
        and now - lease.since < 200
    }
  }

  // A lease is extended only for names that the message covers, and only to the time that it gives.
  claim if @leased_at > old @leased_at {
    message is :handover(_, lease) | :grant(lease) | :pong(lease)
      and @leased_at == lease.since
      and every name: Text {
        if @territory.span.has(name) { lease.span.has(name) }
      }
  }

  // The board is told of every ping and bid.
  claim if message is :ping(lease) | :bid(lease) {
    @board.heard == (old @board).heard + [Word { from, span: lease.span, at: now }]
  }

  claim only_advances(old @searches, @searches, old outbox, outbox)

  match message {
    :seek(seeker) => @on_seek(seeker, now, edit outbox)
    :welcome(neighbors) => {
      @meet(from, neighbors, now, edit outbox)
      if @links.is_next_door(from.name) { @confirmations += 1 }
    }
    :hello(neighbors) => {
      // A linked peer gets heartbeats anyway. The reply goes before the sender displaces anyone, so
      // that it learns of the neighbor that it has come in front of.
      if not @links.has(from) { outbox.send(from, :hello_back(@neighbors())) }
      @meet(from, neighbors, now, edit outbox)
    }
    :hello_back(neighbors) => @meet(from, neighbors, now, edit outbox)
    :climb(seeker, level) => @on_climb(seeker, level, edit outbox)
    :handover(to, lease) => if to == @me() { @on_handover(from, lease, now, edit outbox) }
    :handover_received => @territory.note_receipt(from)
    :ping(lease) => {
      @board.note_holder(from, lease.span, now)
      outbox.send(from, :pong(lease))
    }
    :pong(lease) => if lease.span.covers(@territory.span) {
      @leased_at = max(@leased_at, lease.since)
    }
    // allow(slow-guard): It compares two names, to see that the span isn't empty.
    :bid(lease) => if @board.bid(from, lease.span, now) { outbox.send(from, :grant(lease)) }
    :grant(lease) => @on_grant(lease, now, edit outbox)
    :range(query, span) =>
      Relay(@links, @territory).fan_out(query, span, now, edit @searches, edit outbox)
    :nearest(query, target) =>
      Relay(@links, @territory).close_in(query, target, now, edit @searches, edit outbox)
    :report(id, covered) => @searches.record(id, from.name, covered, now, edit outbox)
  }
}

// The answer comes in this outbox or a later one.
pub fn Peer.start_search(
  edit self,
  id: SearchId,
  question: Question,
  deadline: Deadline?,
  now: Int,
  edit outbox: Outbox,
) {
  claim @territory.span == old @territory.span and @leased_at == old @leased_at

  @searches.start(id, question, deadline, now)
  Relay(@links, @territory).ask(id, now, edit @searches, edit outbox)
}

// Call this at each of a deadline's alarms, once that tick's messages have been received.
pub fn Peer.on_alarm(edit self, id: SearchId, now: Int, edit outbox: Outbox) {
  claim @territory.span == old @territory.span and @leased_at == old @leased_at
  claim only_advances(old @searches, @searches, old outbox, outbox)

  // No search outlives the alarm at its deadline.
  claim if (old @searches.running).get(id)?.deadline is some(due) and now >= due.ends_at {
    not @searches.running.has(id)
  }

  deadline = @searches.running.get(id)?.deadline else return  // It's already complete.
  if deadline.is_time_to_ask_again(now) {
    Relay(@links, @territory).ask(id, now, edit @searches, edit outbox)
  }

  if now >= deadline.ends_at and @searches.running.has(id) { @searches.finish(id, edit outbox) }
}
