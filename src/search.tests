import ./helpers { ask, from_up_to, gaps, network_of, numbered, start, wait_for_answer, within }
import ./network { Network }

fn range_of(low: Str?, high: Str?, first: Count? = none) -> Question {
  :range(Span.inclusive(low, high), first)
}

// Level 0 is a b c d e f g h. Level 1 has a c e g and b d f h. Level 2 has a e, c g, b f and d h.
fn perfect_eight() -> Network {
  var network = Network.new(1)
  bits: [u64; 8] = [0b000, 0b100, 0b010, 0b110, 0b001, 0b101, 0b011, 0b111]
  for at, name in ["a", "b", "c", "d", "e", "f", "g", "h"] {
    network.join_with_bits(name, bits[at] << 61)
  }

  network.wait(500)
  network
}

test "every range from every peer gives exactly the names in it" {
  names: List<Text> = ["b", "d", "da", "f", "k", "é"]
  ends = ["a", "b", "c", "d", "da", "e", "k", "z", "é", "ü"]
  var network = network_of(names, each(0..3))
  for origin in names {
    for low in ends {
      for high in ends.filter(high => low <= high) {
        expect ask(edit network, origin, range_of(low, high))
          == Answer { matches: names.filter(name => low <= name <= high), unsearched: [] }
      }
    }

    expect ask(edit network, origin, range_of(none, none)).matches == names
  }
}

test "a search of everyone takes the shortcuts" {
  var network = network_of(numbered(200), 1)
  started = network.now
  network.max_delay = 1
  expect ask(edit network, "p000", range_of(none, none)).matches == numbered(200)
  expect network.now - started <= 25
}

test "a lost branch is reported as just its interval, until the levels are mended" {
  var network = perfect_eight()
  network.crash("c")
  answer = ask(edit network, "a", range_of("a", "z"))
  expect answer.matches == ["a", "b", "e", "f", "g", "h"]
  expect gaps(answer) == ["[c, e)"]

  network.wait(200)
  expect ask(edit network, "a", range_of("a", "z"))
    == Answer { matches: ["a", "b", "d", "e", "f", "g", "h"], unsearched: [] }
}

test "a gap that's bridged but not yet confirmed is still unsearched" {
  var network = perfect_eight()
  network.crash("c")
  network.wait(220)
  answer = ask(edit network, "a", range_of("a", "z"))
  expect answer.matches == ["a", "b", "d", "e", "f", "g", "h"]
  expect gaps(answer) == ["[c, d)"]
}

test "when every message is lost, only the origin's own stretch is searched" {
  var network = perfect_eight()
  network.loss = 100
  answer = ask(edit network, "d", range_of("b", "g"))
  expect answer.matches == ["d"] and gaps(answer) == ["[b, d)", "[e, g]"]
}

test "a search whose origin crashes has no answer" {
  var network = perfect_eight()
  id = start(edit network, "a", range_of("c", "g"))
  network.crash("a")
  network.wait(400)
  expect network.take_outcomes().map(outcome => (outcome.id, outcome.answer)) == [(id, none)]
}

test "the nearest names are the target itself, or else its neighbors" {
  var network = perfect_eight()
  cases: List<(Text, List<Text>)> = [
    ("d", ["d"]),
    ("dd", ["d", "e"]),
    ("A", ["a"]),
    ("a", ["a"]),
    ("h", ["h"]),
    ("z", ["h"]),
  ]

  for origin in network.names() {
    for (target, matches) in cases {
      started = network.now
      expect ask(edit network, origin, :nearest(target)) == Answer { matches, unsearched: [] }
      expect network.now - started < 50
    }
  }
}

test "a nearest name that has crashed isn't given, and its side is unsearched" {
  var network = perfect_eight()
  network.crash("e")
  answer = ask(edit network, "a", :nearest("dd"))
  expect answer.matches == ["d"] and gaps(answer) == ["[e, *)"]
}

test "a nearest search that's lost on its way has searched nothing" {
  var network = perfect_eight()
  network.crash("e")
  answer = ask(edit network, "a", :nearest("ff"))
  expect answer.matches == [] and gaps(answer) == ["(*, *)"]
}

test "a peer that's cut off doesn't deny one that has since joined in its old territory" {
  var network = perfect_eight()
  network.isolate(["f", "g", "h"])
  network.wait(600)
  network.join("gg")
  network.wait(100)
  expect network.peer("gg").is_in_place()

  answer = ask(edit network, "g", range_of("g", "h"))
  expect answer.matches == ["g", "h"] and gaps(answer) == ["(g, h)"]
}

test "a search with a deadline outlasts silence, and ends exactly on time" {
  var network = perfect_eight()
  network.loss = 100
  deadline = within(network, each(1, 49, 50, 51, 300, 777))
  id = start(edit network, "d", range_of("b", "g"), deadline)
  answer = wait_for_answer(edit network, id)
  expect network.now == deadline.ends_at
  expect answer.matches == ["d"] and gaps(answer) == ["[b, d)", "[e, g]"]
}

test "a search with a deadline is complete once a crash has been mended" {
  var network = perfect_eight()
  network.crash("e")
  (question, matches): (Question, List<Text>) =
    each((range_of("c", "g"), ["c", "d", "f", "g"]), (:nearest("e"), ["d", "f"]))
  deadline = within(network, 1000)
  id = start(edit network, "a", question, deadline)
  expect wait_for_answer(edit network, id) == Answer { matches, unsearched: [] }
  expect network.now < deadline.ends_at
}

test "a report counts even if it comes several tries late" {
  var network = perfect_eight()
  network.max_delay = 1
  id = start(edit network, "a", range_of("b", "b"), within(network, 5000))

  // The question arrives at once, its report is slow, and every later try is lost.
  network.max_delay = 2000
  network.wait(1)
  network.loss = 100
  network.wait(400)
  expect network.take_outcomes().is_empty()
  expect wait_for_answer(edit network, id) == Answer { matches: ["b"], unsearched: [] }
}

test "the first few names are the lowest in the range, whichever peer asks" {
  var network = perfect_eight()
  names = network.names()
  for origin in names {
    for low in ["A", "a", "cc", "g"] {
      in_range = names.filter(name => low <= name <= "g")
      for count in 1..=8 {
        expect ask(edit network, origin, range_of(low, "g", count))
          == Answer { matches: in_range.first_items(count), unsearched: [] }
      }
    }
  }
}

fn Search.hear(edit self, peer: Str, next: Str) { @record(peer, from_up_to(peer, next), 0) }

test "a full page isn't complete until every name before its last has been searched" {
  var search = Search.new(range_of("a", "z", 2), none, 0)
  search.hear("g", "h")
  search.hear("d", "e")
  expect not search.is_over(0)
  expect search.answer().matches == ["d", "g"] and gaps(search.answer()) == ["[a, d)", "[e, g)"]

  search.hear("a", "b")
  expect not search.is_over(0)
  expect search.answer().matches == ["a", "d"] and gaps(search.answer()) == ["[b, d)"]

  search.hear("b", "c")
  expect search.is_over(0)
  expect search.answer() == Answer { matches: ["a", "b"], unsearched: [] }
}

test "neither a repeated report nor one from below the range takes up room on a page" {
  var search = Search.new(range_of("b", "z", 2), none, 0)
  search.hear("a", "c")
  for _ in 0..2 { search.hear("c", "d") }
  expect not search.is_over(0)
  expect search.answer().matches == ["c"] and gaps(search.answer()) == ["[d, z]"]
}
