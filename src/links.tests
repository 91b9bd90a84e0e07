// Puts three bits at the front, where the levels read them.
fn peer(name: Str, bits: u64) -> Contact { contact(name, bits << 61) }

fn Links.names_by_level(self, side: Side) -> List<Text> {
  List.filled_by(4, level => @pointer(side, level)?.name else "-")
}

test "a nearer peer takes over only the levels that it shares" {
  var links = Links.new(peer("m", 0b000))
  links.hear_from(peer("z", 0b001), 0)
  expect links.names_by_level(:right) == ["z", "z", "z", "-"]
  links.hear_from(peer("n", 0b100), 0)
  expect links.names_by_level(:right) == ["n", "z", "z", "-"]
  expect links.names_by_level(:left) == ["-", "-", "-", "-"]
}

test "a higher level stands in for a silent neighbor" {
  var links = Links.new(peer("m", 0b000))
  links.hear_from(peer("l", 0b100), 5)
  links.hear_from(peer("a", 0b010), 6)
  links.drop_silent_since(5)
  expect links.names_by_level(:left) == ["a", "a", "-", "-"]
}

test "a peer that starts again with new bits replaces its old link" {
  var links = Links.new(peer("m", 0b000))
  links.hear_from(peer("z", 0b001), 0)
  links.hear_from(peer("z", 0b100), 1)
  expect links.names_by_level(:right) == ["z", "-", "-", "-"]
  expect links.has(peer("z", 0b100)) and not links.has(peer("z", 0b001))
}

type Letter = u8 where it < 12
type ThreeBits = u64 where it < 8

test "each pointer is the nearest peer with the same first bits" (
  bits: [ThreeBits; 12],
  order: List<Letter>,
) {
  peers = List.filled_by(12, i => peer("{Char(u8(97 + i))}", bits[i]))
  var links = Links.new(peers[6])
  for i in order {
    was_linked = links.has(peers[i])
    was_wanted = links.wants(peers[i])
    links.hear_from(peers[i], 0)
    expect links.has(peers[i]) == (was_linked or was_wanted)
  }

  for level in 0..=3 {
    listed = order.filter(i => bits[i] >> (3 - level) == bits[6] >> (3 - level))
    expect links.pointer(:left, level) == listed.filter(i => i < 6).max().map(i => peers[i])
    expect links.pointer(:right, level) == listed.filter(i => i > 6).min().map(i => peers[i])
  }
}
