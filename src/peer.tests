import ./links { contact }

fn offer(edit peer: Peer, to: Contact, now: Int) {
  var outbox = Outbox {}
  span = Span.inclusive("m", none)
  peer.receive(contact("a", 0), :handover(to, span), now, edit outbox)
}

test "a repeated handover doesn't bring back what was passed on" {
  me = contact("m", 1)
  var peer = Peer.newcomer(me, 0), outbox = Outbox {}
  offer(edit peer, me, 1)
  peer.receive(contact("x", 2), :hello(Frozen.of(List<Contact>())), 2, edit outbox)
  offer(edit peer, me, 3)
  expect peer.territory.span.notation() == "[m, x)"

  peer.beat(lease, edit outbox)
  offer(edit peer, me, lease + 1)
  expect not peer.has_joined()
}

test "a handover to an earlier run of the same name is ignored" {
  var peer = Peer.newcomer(contact("m", 1), 0)
  offer(edit peer, contact("m", 2), 1)
  expect not peer.has_joined()
}
