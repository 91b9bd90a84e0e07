// How a peer carries a search, whether that's its own or another's. A try begins in `ask`, goes
// from peer to peer by `fan_out` or `close_in`, and ends in a `report`, which origin.stet takes in.
import ./links { Contact, Links }
import ./messages { Outbox, Outgoing, Query, SearchId }
import ./origin { Searches, only_advances, takes_report }
import ./routes { is_onward, is_toward }
import ./spans { Span }
import ./tally { any_has }
import ./territory { Territory }

// The parts of a peer that a search goes by. They're only borrowed, so no search can change them.
pub type Relay { pub readonly links: read Links, pub readonly territory: read Territory }
  claim @territory.fits(@links)

// It borrows two fields and not the whole peer, which leaves the peer's searches free to be edited.
pub fn Relay.new(links: Links, territory: Territory) -> Relay {
  proved require territory.fits(links)

  Relay { links, territory }
}

fn Relay.me(self) -> read Contact { @links.owner }

// Sends out one try of a search that this peer is the origin of. Every try has the same id, so a
// report counts whichever try it answers.
pub fn Relay.ask(self, id: SearchId, now: Int, edit searches: Searches, edit outbox: Outbox) {
  claim only_advances(old searches, searches, old outbox, outbox)

  // Only a range search fans out, and only over names that were unsearched.
  claim before Relay.fan_out(span: asked) {
    (old searches.running).get(id) is some(earlier)
      and earlier.question() is :range(_, _)
      and every name: Text {
        if asked.has(name) { any_has(earlier.tally.unsearched, name) }
      }
  }

  search = searches.running.get(id) else panic("the search is under way")
  query = Query { id, origin: @me() }
  match search.goal {
    :all | :first(_) => for gap in search.gaps() {
      @fan_out(query, gap, now, edit searches, edit outbox)
    }
    :nearest(target) => @close_in(query, target, now, edit searches, edit outbox)
  }
}

// Divides a range search's span among the neighbors, and reports on this peer's part of it.
pub fn Relay.fan_out(
  self,
  query: Query,
  span: Span,
  now: Int,
  edit searches: Searches,
  edit outbox: Outbox,
) {
  claim only_advances(old searches, searches, old outbox, outbox)

  // Each name that's asked about is either passed on once, or is in the cell and reported on here.
  claim every name: Text {
    outbox.messages.count(sent => sent.asks_about(query, name))
      == (old outbox.messages).count(sent => sent.asks_about(query, name))
        + if span.has(name) and not @links.cell().has(name) { 1 } else { 0 }
  }

  claim every name: Text {
    if span.has(name) and @links.cell().has(name) {
      any Relay.report(query: same, asked: asked) returned _ { same == query and asked.has(name) }
    }
  }

  // No name is both passed on and reported on, or a lost branch could look as if it was searched.
  claim before Relay.report(asked: asked) {
    every name: Text {
      if asked.has(name) { span.has(name) and @links.cell().has(name) }
    }
  }

  claim before Outbox.send(_, to, message) {
    message is :report(_, _)
      or (message is :range(_, part) and is_onward(@links.owner.name, span, to.name, part))
  }

  branches = @links.divide(span)
  for at, branch in branches {
    invariant only_advances(old searches, searches, old outbox, outbox)
    invariant every name: Text {
      if @links.cell().has(name) and branches[..at].count(done => done.span.has(name)) > 0 {
        any Relay.report(query: same, asked: asked) returned _ { same == query and asked.has(name) }
      }
    }

    invariant every name: Text {
      outbox.messages.count(sent => sent.asks_about(query, name))
        == (old outbox.messages).count(sent => sent.asks_about(query, name))
          + if @links.cell().has(name) {
            0
          } else {
            branches[..at].count(done => done.span.has(name))
          }
    }

    if branch.to == @me() {
      @report(query, branch.span, now, edit searches, edit outbox)
    } else {
      outbox.send(branch.to, :range(query, branch.span))
    }
  }
}

pub fn Relay.close_in(
  self,
  query: Query,
  target: Str,
  now: Int,
  edit searches: Searches,
  edit outbox: Outbox,
) {
  // It's either passed on toward the target, or has got there and is reported on.
  claim if @links.cell().has(target) {
    Relay.report(query: query, asked: Span.everything()) called
  } else {
    Relay.report never called
      and outbox.messages.last() is some(sent)
      and sent.message == :nearest(query, target)
      and sent.to is :peer(to)
      and is_toward(target, @me().name, to.name)
  }

  next = @links.next_hop(target)
  if next != @me() {
    outbox.send(next, :nearest(query, target))
    return
  }

  @report(query, Span.everything(), now, edit searches, edit outbox)

  // The peer above the target has to answer for itself, since it may have failed.
  if @me().name < target and @links.pointer(:right, 0) is some(above) {
    outbox.send(above, :range(query, Span.only(above.name)))
  }
}

// Reports straight to the origin, so that a relay which fails later takes no results with it.
fn Relay.report(
  self,
  query: Query,
  asked: Span,
  now: Int,
  edit searches: Searches,
  edit outbox: Outbox,
) {
  claim only_advances(old searches, searches, old outbox, outbox)

  // The origin is told of just what was asked and is in the territory, and nothing else is sent.
  claim if @vouched_part(asked).is_empty() {
    identical(searches, old searches) and outbox == old outbox
  } else if query.origin == @me() {
    outbox.messages == old outbox.messages
      and takes_report(
        old searches,
        searches,
        old outbox,
        outbox,
        query.id,
        @me().name,
        @vouched_part(asked),
      )
  } else {
    outbox.messages
      == old outbox.messages
        + [Outgoing { to: :peer(query.origin), message: :report(query.id, @vouched_part(asked)) }]
  }

  covered = @vouched_part(asked)
  if covered.is_empty() { return }
  if query.origin == @me() {
    searches.record(query.id, query.origin.name, covered, now, edit outbox)
  } else {
    outbox.send(query.origin, :report(query.id, covered))
  }
}

fn Relay.vouched_part(self, asked: Span) -> Span {
  claim every name: Text {
    result.has(name) == (asked.has(name) and @territory.span.has(name))
  }

  claim result.has(@me().name) == asked.has(@me().name)

  // A report never tells the origin that a neighbor isn't there.
  claim every link in @links.left { not result.has(link.to.name) }
  claim every link in @links.right { not result.has(link.to.name) }

  asked.overlap(@territory.span)
}
