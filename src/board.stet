// The entry's notice board, where a peer bids for names that it wants to take over.
//
// A bidder can't tell a holder that has failed from one that it merely can't hear. But every lease
// is renewed at the entry, so a bid that stands there for longer than a lease, with no word from
// anyone else about its names, is a bid for names that nobody holds. The board keeps only the bids
// that are under way, so it's empty in a settled network, and is no directory of the peers.
import ./links { Contact }
import ./spans { Span }

pub const notice_period = 220

data Bid { bidder: Contact, span: Span, posted_at: Int, repeated_at: Int }

// A peer's word that it holds or wants a span.
pub data Word { from: Contact, span: Span, at: Int }

pub type Board {
  pub readonly opened_at: Int,
  pub readonly heard: ProofOnly<List<Word>> = proof_only([]),
  latest: Int,
  bids: List<Bid> = [],
}
  claim are_in_order(@bids)
  claim @opened_at <= @latest and every word in @heard { word.at <= @latest }
  claim every bid in @bids {
    bid.posted_at >= @opened_at and is_unopposed(@heard, bid.bidder, bid.span, bid.posted_at)
  }

// None is empty, and each ends before the next begins.
spec fn are_in_order(bids: [Bid]) -> Bool {
  (every bid in bids { not bid.span.is_empty() }) and every later in 0..bids.size {
    every earlier in 0..later { bids[earlier].span.to.is_at_most(bids[later].span.from) }
  }
}

// Nobody but the bidder has spoken for any of these names since then.
pub spec fn is_unopposed(heard: [Word], bidder: Contact, span: Span, since: Int) -> Bool {
  every word in heard {
    word.from == bidder or word.at <= since or word.span.is_apart_from(span)
  }
}

pub fn Board.new(now: Int) -> Board {
  claim result.opened_at == now and result.heard.is_empty()

  Board { opened_at: now, latest: now }
}

// A holder always wins, so this takes down everyone else's bids for any of its names.
pub fn Board.note_holder(edit self, holder: Contact, span: Span, now: Int) {
  require now >= @latest
  claim @heard == old @heard + [Word { from: holder, span, at: now }]
  claim @opened_at == old @opened_at

  (first, end) = overlapping(@bids, span)
  if first < end {
    @bids.replace_range(first, end, @bids[first..end].filter(bid => bid.bidder == holder))
  }

  @latest = now
  @heard = proof_only(@heard + [Word { from: holder, span, at: now }])
}

// Posts a bid in place of any that it overlaps, or repeats it. Returns true if it's granted.
pub fn Board.bid(edit self, bidder: Contact, span: Span, now: Int) -> Bool {
  require now >= @latest, not span.is_empty()
  claim @heard == old @heard + [Word { from: bidder, span, at: now }]
  claim @opened_at == old @opened_at
  claim if result {
    now - @opened_at >= notice_period and is_unopposed(@heard, bidder, span, now - notice_period)
  }

  (first, end) = overlapping(@bids, span)
  standing = @bids[first..end].first_where(bid => bid.bidder == bidder and bid.span == span)
  posted_at = standing?.posted_at else now
  @bids.replace_range(first, end, [Bid { bidder, span, posted_at, repeated_at: now }])
  @latest = now
  @heard = proof_only(@heard + [Word { from: bidder, span, at: now }])
  now - posted_at >= notice_period
}

// Forgets the bids that nobody is repeating.
pub fn Board.tidy(edit self, now: Int) {
  claim @heard == old @heard and @opened_at == old @opened_at

  @bids.retain(bid => now - bid.repeated_at < notice_period)
}

// Returns where the bids that overlap a span begin and end. The entry does this for every ping.
fn overlapping(bids: [Bid], span: Span) -> (Int, Int) {
  proved require are_in_order(bids)
  claim 0 <= result.0 <= result.1 <= bids.size
  claim every at in 0..result.0 { bids[at].span.to.is_at_most(span.from) }
  claim every at in result.1..bids.size { span.to.is_at_most(bids[at].span.from) }

  first = bids.partition_point(bid => bid.span.to.is_at_most(span.from))
  end = bids.partition_point(bid => not span.to.is_at_most(bid.span.from))
  (first, max(first, end))
}
