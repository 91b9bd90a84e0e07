import ./helpers { from_up_to }
import ./links { contact }

test "a bid is granted once it has stood for the notice period" {
  var board = Board.new(0)
  (bidder, span) = (contact("c", 0), from_up_to("c", "m"))
  expect not board.bid(bidder, span, 1000)
  board.note_holder(bidder, from_up_to("c", "e"), 1100)
  board.note_holder(contact("a", 0), from_up_to("a", "c"), 1100)
  board.note_holder(contact("m", 0), from_up_to("m", "x"), 1100)
  expect not board.bid(bidder, span, 1219)
  expect board.bid(bidder, span, 1220)
}

test "a bid starts again if anyone else speaks for one of its names" {
  var board = Board.new(0)
  (bidder, span) = (contact("c", 0), from_up_to("c", "m"))
  _ = board.bid(bidder, span, 0)
  other = each(contact("k", 0), contact("c", 1))
  if each(true, false) {
    board.note_holder(other, Span.only(other.name), 1)
  } else {
    _ = board.bid(other, from_up_to(other.name, "x"), 1)
  }

  expect not board.bid(bidder, span, 220)
  expect board.bid(bidder, span, 440)
}

test "a bid that isn't repeated is forgotten" {
  var board = Board.new(0)
  _ = board.bid(contact("c", 0), from_up_to("c", "m"), 0)
  board.tidy(219)
  expect board.bids.size == 1
  board.tidy(220)
  expect board.bids.is_empty()
}

type Digit = Int where 0 <= it < 6
data Said { from: Digit, width: u8, is_bid: Bool, is_late: Bool }

test "the board grants the same bids as a plain list" (words: List<Said>) {
  var board = Board.new(0), now = 0
  var posted = List<(Int, Int, Int)>()  // Each has its bidder, where it ends, and its time.
  for word in words + words + words {
    now += if word.is_late { 110 } else { 1 }
    (low, high) = (word.from, word.from + 1 + Int(word.width % 3))
    (peer, span) = (contact("{low}", 0), from_up_to("{low}", "{high}"))
    posted.retain(((from, to, _)) => {
      to <= low or high <= from or (from == low and (to == high or not word.is_bid))
    })

    if word.is_bid {
      if not posted.any(bid => bid.0 == low) { posted.push((low, high, now)) }
      expect board.bid(peer, span, now) == posted.any(bid => bid.0 == low and now - bid.2 >= 220)
    } else {
      board.note_holder(peer, span, now)
    }
  }
}
