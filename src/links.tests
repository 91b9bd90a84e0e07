// Puts three bits at the front, where the levels read them.
fn peer(name: Str, bits: u64) -> Contact { contact(name, bits << 61) }

fn Links.names_by_level(self, side: Side) -> List<Text> {
  List.filled_by(4, level => @pointer(side, level)?.name else "-")
}

test "a nearer peer takes over only the levels that it shares" {
  var links = Links.new(peer("m", 0b000))
  links.hear_from(peer("z", 0b001), 0)
  expect links.names_by_level(:right) == ["z", "z", "z", "-"]
  links.hear_from(peer("n", 0b100), 0)
  expect links.names_by_level(:right) == ["n", "z", "z", "-"]
  expect links.names_by_level(:left) == ["-", "-", "-", "-"]
}

test "a higher level stands in for a silent neighbor" {
  var links = Links.new(peer("m", 0b000))
  links.hear_from(peer("l", 0b100), 5)
  links.hear_from(peer("a", 0b010), 6)
  links.drop_silent_since(5)
  expect links.names_by_level(:left) == ["a", "a", "-", "-"]
}

test "a peer that starts again with new bits replaces its old link" {
  var links = Links.new(peer("m", 0b000))
  links.hear_from(peer("z", 0b001), 0)
  links.hear_from(peer("z", 0b100), 1)
  expect links.names_by_level(:right) == ["z", "-", "-", "-"]
  expect links.has(peer("z", 0b100)) and not links.has(peer("z", 0b001))
}

type Letter = u8 where it < 12
type ThreeBits = u64 where it < 8

test "each pointer is the nearest peer with the same first bits" (
  bits: [ThreeBits; 12],
  order: List<Letter>,
) {
  peers = List.filled_by(12, i => peer("{Char(u8(97 + i))}", bits[i]))
  var links = Links.new(peers[6])
  for i in order {
    was_linked = links.has(peers[i])
    was_wanted = links.wants(peers[i])
    links.hear_from(peers[i], 0)
    expect links.has(peers[i]) == (was_linked or was_wanted)
  }

  for level in 0..=3 {
    listed = order.filter(i => bits[i] >> (3 - level) == bits[6] >> (3 - level))
    expect links.pointer(:left, level) == listed.filter(i => i < 6).max().map(i => peers[i])
    expect links.pointer(:right, level) == listed.filter(i => i > 6).min().map(i => peers[i])
  }
}

fn links_of_m() -> Links {
  var links = Links.new(peer("m", 0b000))
  for (name, bits) in [("c", u64(0b010)), ("k", 0b100), ("p", 0b100), ("x", 0b001)] {
    links.hear_from(peer(name, bits), 0)
  }

  links
}

fn Links.branches(self, low: Str, high: Str) -> List<Text> {
  @divide(Span.inclusive(low, high)).map(branch => "{branch.to.name} {branch.span.notation()}")
}

test "a span fans out through every shortcut inside it" {
  links = links_of_m()
  expect links.branches("a", "z") == ["x [x, z]", "p [p, x)", "m [m, p)", "k [k, m)", "c [a, k)"]
  expect links.branches("q", "r") == ["p [q, r]"]
  expect links.branches("p", "p") == ["p [p, p]"]
  expect links.branches("a", "b") == ["c [a, b]"]
}

test "a peer's cell ends at its right neighbor" {
  expect links_of_m().cell().notation() == "[m, p)"
  expect Links.new(peer("m", 0)).cell() == Span.everything()
}

test "a name is routed to the nearest peer at or below it" {
  links = links_of_m()
  expect ["a", "k", "n", "z"].map(name => links.next_hop(name).name) == ["c", "k", "m", "x"]
  expect ["c", "k", "m"].filter_map(name => links.next_hop_avoiding(name)?.name) == ["k", "c", "k"]
  expect Links.new(peer("m", 0)).next_hop_avoiding("m") is none
}
