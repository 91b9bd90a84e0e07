// How a peer comes by a lease on its territory, renews it, and gives it up if it runs out.
part of peer

// A peer that can't reach the entry for this long gives its territory up, at its next beat.
const lease_ticks = 10 * ticks_per_beat
const renewal_age = 2 * ticks_per_beat

// So it has stopped vouching before the entry grants those names to another.
claim lease_ticks + ticks_per_beat <= notice_period

fn Peer.tend_leases(edit self, now: Int, edit outbox: Outbox) {
  @board.tidy(now)
  @keep_lease(now, edit outbox)
  @territory.resend_handovers(edit outbox)
  if @should_bid() {
    outbox.send_to_entry(:bid(Lease { span: @links.cell(), since: now }))
  }
}

fn Peer.should_bid(self) -> Bool { @confirmations > 0 and not @is_in_place() }

fn Peer.keep_lease(edit self, now: Int, edit outbox: Outbox) {
  age = now - @leased_at
  if age >= lease_ticks {
    if @has_joined() { @has_lapsed = true }
    @territory = Territory.of(Span.only(@me().name))
    @doubt_place(now)
    @ping(now, edit outbox)
  } else {
    // Pings go faster as the lease runs out, so that mere message loss seldom ends it.
    for _ in 0..(age - renewal_age).ceil_div(ticks_per_beat) { @ping(now, edit outbox) }
  }
}

fn Peer.ping(self, now: Int, edit outbox: Outbox) {
  outbox.send_to_entry(:ping(Lease { span: @territory.span, since: now }))
}

// Only a peer's first territory can come this way. A later handover may be a repeat, of a span that
// this peer has since passed some of on. The same goes for one to an earlier run of its name.
fn Peer.on_handover(edit self, from: Contact, lease: Lease, now: Int, edit outbox: Outbox) {
  outbox.send(from, :handover_received)
  if @has_joined() or @has_lapsed or not lease.span.has(@me().name) { return }
  @take_lease(lease, now, edit outbox)
}

// The board doesn't hold a peer's own pings against its bid, so it has to wait here for the lease
// on any share that it has handed over. Handing one over always puts its place in doubt.
fn Peer.on_grant(edit self, lease: Lease, now: Int, edit outbox: Outbox) {
  is_sure = @confirmations >= confirmations_needed and now - @doubted_at >= notice_period
  if not is_sure or @is_in_place() or lease.span != @links.cell() { return }
  @take_lease(lease, now, edit outbox)
}

// If the lease ran out on its way here, its names may have been granted to another since.
fn Peer.take_lease(edit self, lease: Lease, now: Int, edit outbox: Outbox) {
  proved require lease.span.has(@me().name)
  claim before Territory.hold(lease: held) { held == lease }

  if now - lease.since >= lease_ticks { return }
  @territory.hold(lease, @links, edit outbox)
  @leased_at = lease.since

  // A share that's passed from peer to peer has to be renewed on the way.
  @keep_lease(now, edit outbox)
}
