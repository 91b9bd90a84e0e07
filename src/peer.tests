import ./links { contact }

fn offer(edit peer: Peer, to: Contact, now: Int) {
  var outbox = Outbox {}
  lease = Lease { span: Span.inclusive("m", none), since: now }
  peer.receive(contact("a", 0), :handover(to, lease), now, edit outbox)
}

test "a repeated handover doesn't bring back what was passed on" {
  me = contact("m", 1)
  var peer = Peer.newcomer(me, 0), outbox = Outbox {}
  offer(edit peer, me, 1)
  peer.receive(contact("x", 2), :hello(Frozen.of(List<Contact>())), 2, edit outbox)
  offer(edit peer, me, 3)
  expect peer.territory.span.notation() == "[m, x)"

  peer.beat(1 + lease_ticks, edit outbox)
  offer(edit peer, me, 2 + lease_ticks)
  expect not peer.has_joined()
}

test "a handover to an earlier run of the same name is ignored" {
  var peer = Peer.newcomer(contact("m", 1), 0)
  offer(edit peer, contact("m", 2), 1)
  expect not peer.has_joined()
}

// Returns what a peer sends when it gets a message.
fn Peer.replies(edit self, from: Contact, message: Message, now: Int) -> List<Message> {
  var outbox = Outbox {}
  @receive(from, message, now, edit outbox)
  outbox.messages.map(outgoing => outgoing.message)
}

test "the entry holds a bid back after a holder's ping, or a break in its turn as the entry" {
  var entry = Peer.founder(contact("a", 0), 0)
  (bidder, wanted) = (contact("m", 1), Lease { span: Span.inclusive("m", none), since: 0 })
  expect entry.replies(bidder, :bid(wanted), 0).is_empty()
  if each(true, false) {
    held = Lease { span: Span.inclusive("x", none), since: 0 }
    expect entry.replies(contact("x", 2), :ping(held), 100) == [:pong(held)]
  } else {
    entry.become_entry(100)
  }

  expect entry.replies(bidder, :bid(wanted), 220).is_empty()
  expect entry.replies(bidder, :bid(wanted), 440) == [:grant(wanted)]
}

// A newcomer whose only neighbor is a, which it met at tick 0 and which keeps welcoming it.
fn welcomed(times: Int) -> Peer {
  var peer = Peer.newcomer(contact("m", 1), 0)
  for _ in 0..times {
    _ = peer.replies(contact("a", 0), :welcome(Frozen.of(List<Contact>())), 0)
  }

  peer
}

fn takes_grant(welcomes: Int, high: Str?, since: Int, now: Int) -> Bool {
  var peer = welcomed(welcomes)
  _ = peer.replies(contact("a", 0), :grant(Lease { span: Span.inclusive("m", high), since }), now)
  peer.has_joined()
}

test takes_grant {
  12, none, 21, 220 => true
  11, none, 21, 220 => false  // It isn't sure of its place.
  12, none, 21, 219 => false  // A share that it handed over at tick 0 could still be held.
  12, none, 20, 220 => false  // The lease has run out on the way.
  12, "x", 21, 220  => false  // Its cell has changed since it bid.
}

test "a lease runs from when it was asked for, and a pong for fewer names doesn't renew it" {
  var peer = welcomed(12), outbox = Outbox {}
  entry = contact("a", 0)
  _ = peer.replies(entry, :grant(Lease { span: Span.inclusive("m", none), since: 100 }), 220)
  _ = peer.replies(entry, :pong(Lease { span: Span.only("m"), since: 210 }), 221)
  peer.beat(299, edit outbox)
  expect peer.has_joined()
  peer.beat(300, edit outbox)
  expect not peer.has_joined()
}

test "a share keeps the giver's lease, however new the peer that gets it" {
  var giver = Peer.founder(contact("a", 0), 0), outbox = Outbox {}
  me = contact("m", 1)
  sent = giver.replies(me, :seek(me), 150)
  handover = sent.first_where(message => message is :handover(_, _)) else panic("m gets a share")

  var peer = Peer.newcomer(me, 149)
  arrives_at = each(199, 200)
  _ = peer.replies(giver.me(), handover, arrives_at)
  expect peer.has_joined() == (arrives_at == 199)
  peer.beat(200, edit outbox)
  expect not peer.has_joined()
}

test "a share that's offered again keeps the lease that it had" {
  var giver = Peer.founder(contact("a", 0), 0), outbox = Outbox {}
  me = contact("m", 1)
  _ = giver.replies(me, :seek(me), 10)
  _ = giver.replies(giver.me(), :pong(Lease { span: Span.inclusive(none, "m"), since: 15 }), 16)
  giver.beat(20, edit outbox)
  leases = outbox.messages.filter_map(sent => {
    if sent.message is :handover(_, lease) { lease } else { none }
  })

  expect not leases.is_empty()
  expect leases.all(lease => lease == Lease { span: Span.inclusive("m", none), since: 0 })
}

test "a neighbor is dropped after 160 silent ticks, and no sooner" {
  var peer = welcomed(1), outbox = Outbox {}
  peer.beat(159, edit outbox)
  expect peer.links.left.size == 1
  peer.beat(160, edit outbox)
  expect peer.links.left.is_empty()
}

test "a grant is refused for 220 ticks after the nearest neighbor changes" {
  var peer = Peer.newcomer(contact("m", 1), 0), outbox = Outbox {}
  (left, right, nobody) = (contact("a", 0), contact("x", 2), Frozen.of(List<Contact>()))
  _ = peer.replies(left, :welcome(nobody), 10)
  if each(true, false) {
    _ = peer.replies(right, :hello(nobody), 170)
  } else {
    _ = peer.replies(right, :hello(nobody), 10)
    _ = peer.replies(left, :hello(nobody), 160)
    peer.beat(170, edit outbox)  // This drops x.
  }

  for _ in 0..12 { _ = peer.replies(left, :welcome(nobody), 171) }
  grant: Message = :grant(Lease { span: peer.links.cell(), since: 380 })
  _ = peer.replies(left, grant, 389)
  expect not peer.has_joined()
  _ = peer.replies(left, grant, 390)
  expect peer.has_joined()
}

test "the entry forgets a bid that nobody repeats" {
  var entry = Peer.founder(contact("a", 0), 0), outbox = Outbox {}
  bid: Message = :bid(Lease { span: Span.inclusive("m", none), since: 0 })
  _ = entry.replies(contact("m", 1), bid, 0)
  entry.beat(220, edit outbox)
  expect entry.replies(contact("m", 1), bid, 220).is_empty()
}

// A peer that holds [m, x), and has begun a search at tick 7 that may run until tick 157.
fn searching(question: Question) -> Peer {
  var peer = Peer.newcomer(contact("m", 1), 0), outbox = Outbox {}
  offer(edit peer, peer.me(), 1)
  for name in ["a", "x"] {
    _ = peer.replies(contact(name, 2), :hello(Frozen.of(List<Contact>())), 2)
  }

  peer.start_search(SearchId(0), question, Deadline { began_at: 7, ends_at: 157 }, 7, edit outbox)
  peer
}

// Returns what a peer asks about when its search's alarm rings.
fn Peer.asks(edit self, now: Int) -> List<Text> {
  var outbox = Outbox {}
  @on_alarm(SearchId(0), now, edit outbox)
  outbox.messages.map(sent => match sent.message {
    :range(_, span) => span.notation()
    :nearest(_, target) => target
    else => panic("a try sends only questions")
  })
}

test "a range search asks again about just the stretches that are unsearched" {
  var peer = searching(:range(Span.inclusive("b", "z"), none))
  expect peer.asks(56).is_empty()
  expect peer.asks(57) == ["[b, m)", "[x, z]"]

  _ = peer.replies(contact("d", 3), :report(SearchId(0), Span.inclusive("d", "f")), 60)
  expect peer.asks(107) == ["[b, d)", "(f, m)", "[x, z]"]
}

test "once its page is full, a search asks again only about what's before the last match" {
  var peer = searching(:range(Span.inclusive("b", "z"), 2))
  expect peer.asks(57) == ["[b, m)", "[x, z]"]

  _ = peer.replies(contact("d", 3), :report(SearchId(0), Span.inclusive("d", "f")), 60)
  expect peer.asks(107) == ["[b, d)", "(f, m)"]
}

test "a nearest search asks again for its target, and not about all that's unsearched" {
  var peer = searching(:nearest("c"))
  expect peer.asks(57) == ["c"] and peer.asks(107) == ["c"]
}

test "a try that's due at the deadline still counts what the origin holds" {
  var peer = Peer.newcomer(contact("m", 1), 0), outbox = Outbox {}
  deadline = Deadline { began_at: 0, ends_at: 50 }
  peer.start_search(SearchId(0), :range(Span.inclusive("m", "p"), none), deadline, 0, edit outbox)
  offer(edit peer, peer.me(), 10)
  peer.on_alarm(SearchId(0), 50, edit outbox)
  [(_, answer)] = outbox.answers else panic("the search ends once")
  expect answer.matches == ["m"] and answer.unsearched.is_empty()
}
