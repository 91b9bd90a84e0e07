// All that peers say to each other. Any message may be lost, late or out of order.
import ./links { Contact }
import ./spans { Span }
import ./tally { Answer }

pub type Neighbors = Frozen<List<Contact>>

pub type SearchId = distinct Int
pub data Query { id: SearchId, origin: Contact }

// A lease runs from when it was asked for, so a message that's late can't make it last longer.
pub data Lease { span: Span, since: Int }

pub type Message =
  | seek(seeker: Contact)               // travels to the peer that the seeker belongs next to
  | welcome(Neighbors)                  // that peer's reply
  | hello(Neighbors)                    // a heartbeat, or a greeting to a possible neighbor
  | hello_back(Neighbors)               // the reply to a hello from a peer that wasn't linked
  | climb(seeker: Contact, level: Int)  // walks a level to find the seeker's neighbor above it
  | handover(to: Contact, Lease)        // gives a newcomer its territory, on the giver's lease
  | handover_received
  | ping(Lease)  // asks the entry to renew the lease on a territory
  | pong(Lease)
  | bid(Lease)  // asks the entry for names that the sender doesn't hold
  | grant(Lease)
  | range(Query, Span)               // one branch of a search
  | nearest(Query, target: Text)     // travels to the peer whose cell has the target
  | report(SearchId, covered: Span)  // there's nobody here but, perhaps, the sender

// The entry is the one address that every peer knows from the start.
pub type Address = entry | peer(Contact)

pub data Outgoing { to: Address, message: Message }

// Whether this is a branch of the search that has this name in it.
pub spec fn Outgoing.asks_about(self, query: Query, name: Str) -> Bool {
  @message is :range(asked, span) and asked == query and span.has(name)
}

// Whether this hands a name over, on a lease that began at this time.
pub spec fn Outgoing.hands_over(self, name: Str, since: Int) -> Bool {
  @message is :handover(_, lease) and lease.span.has(name) and lease.since == since
}

// What a peer wants done after it has handled an event.
pub data Outbox { messages: List<Outgoing> = [], answers: List<(SearchId, Answer)> = [] }

pub spec fn Outbox.times_answered(self, id: SearchId) -> Int {
  @answers.count(given => given.0 == id)
}

pub fn Outbox.send(edit self, to: Contact, take message: Message) {
  @messages.push(Outgoing { to: :peer(to), message })
}

pub fn Outbox.send_to_entry(edit self, take message: Message) {
  @messages.push(Outgoing { to: :entry, message })
}
