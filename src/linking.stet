// How a peer finds its neighbors at each level, keeps in touch with them and replaces them.
part of peer

// A neighbor that's silent for this long is taken to have failed.
const silence_limit = 8 * ticks_per_beat

// Even a peer that sees nothing wrong checks its place this often, which joins split lists.
const beats_per_checkup = 8

// A seek needs every hop to succeed. So a peer that's still alone after this many beats also greets
// the entry, and works its way from neighbor to neighbor, keeping its progress if a message is
// lost.
const beats_of_patience = 3

// After its links change, a peer climbs for several beats, since a climb may be lost or too early.
const beats_of_climbing = 4

// The next shortcut stands in for a dropped neighbor, and its hellos lead back to the nearest peer.
fn Peer.drop_silent_neighbors(edit self, now: Int) {
  cutoff = now - silence_limit
  for side in Side.all {
    silent = @links.on(side).find_where(link => link.heard_at <= cutoff) else continue
    @changed_at_beat = @beats
    if silent == 0 { @doubt_place(now) }
  }

  @links.drop_silent_since(cutoff)
}

fn Peer.tend_links(edit self, edit outbox: Outbox) {
  @greeted.clear()
  if @should_seek() { outbox.send_to_entry(:seek(@me())) }

  neighbors = @neighbors()
  is_alone = neighbors.value.size == 1
  if is_alone and @beats > beats_of_patience { outbox.send_to_entry(:hello(neighbors)) }

  should_climb = @should_climb()
  for side in Side.all {
    for link in @links.on(side) {
      outbox.send(link.to, :hello(neighbors))
      if should_climb { outbox.send(link.to, :climb(@me(), link.top_level)) }
    }
  }
}

fn Peer.should_seek(self) -> Bool { @is_checkup() or @confirmations < confirmations_needed }

fn Peer.should_climb(self) -> Bool {
  @is_checkup() or @beats - @changed_at_beat <= beats_of_climbing
}

fn Peer.is_checkup(self) -> Bool { @beats % beats_per_checkup == 0 }

fn Peer.neighbors(self) -> Neighbors { Frozen.of(@links.contacts()) }

// A seek ignores pointers to the seeker, so that it ends at a peer that should be next to it, on
// either side, even if a shortcut already leads to the seeker from a list that it's missing from.
fn Peer.on_seek(edit self, seeker: Contact, now: Int, edit outbox: Outbox) {
  next = @links.next_hop_avoiding(seeker.name) else {
    @confirmations += 1  // This peer is the entry, and is alone.
    return
  }

  if next == @me() {
    outbox.send(seeker, :welcome(@neighbors()))
    @hear_from(seeker, now, edit outbox)
  } else {
    outbox.send(next, :seek(seeker))
  }
}

fn Peer.on_climb(edit self, seeker: Contact, level: Int, edit outbox: Outbox) {
  if shared_level(@me(), seeker) > level {
    if not @links.has(seeker) { @greet(seeker, edit outbox) }
    return
  }

  onward: Side = if seeker.name < @me().name { :right } else { :left }
  if @links.pointer(onward, level) is some(next) { outbox.send(next, :climb(seeker, level)) }
}

// A peer that's only been named by another is greeted, and isn't linked until it speaks for itself.
// Otherwise neighbors would keep handing a dead peer back to each other.
fn Peer.meet(edit self, from: Contact, neighbors: Neighbors, now: Int, edit outbox: Outbox) {
  @hear_from(from, now, edit outbox)
  for other in neighbors.value {
    if not @links.wants(other) { continue }
    if @links.is_next_door(other.name) { @doubt_place(now) }
    @greet(other, edit outbox)
  }
}

fn Peer.greet(edit self, other: Contact, edit outbox: Outbox) {
  if @greeted.has(other.name) { return }
  @greeted.add(other.name)
  outbox.send(other, :hello(@neighbors()))
}

fn Peer.hear_from(edit self, other: Contact, now: Int, edit outbox: Outbox) {
  // A peer shares out only the names that it holds, and for no longer than it holds them.
  claim before Territory.hold(lease: lease) {
    lease == Lease { span: old @territory.span, since: old @leased_at }
  }

  was_linked = @links.has(other)
  @links.hear_from(other, now)
  if @territory.span.has(other.name) {
    @territory.hold(Lease { span: @territory.span, since: @leased_at }, @links, edit outbox)
  }

  if was_linked or not @links.has(other) { return }

  @changed_at_beat = @beats
  if @links.is_next_door(other.name) { @doubt_place(now) }
}
