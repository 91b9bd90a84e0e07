import ./helpers { expect_skip_graph, network_of, numbered, start, wait_with_one_holder }
import ./spans { Span }

test "peers that join one at a time form a skip graph" {
  var network = Network.new(each(0..5))
  for name in ["m", "c", "x", "a", "p", "z", "d", "n"] {
    network.join(name)
    network.wait(200)
    expect_skip_graph(network)
  }
}

test "peers that all join at once form a skip graph" {
  var network = Network.new(each(0..3))
  names = if each(true, false) { numbered(100) } else { numbered(100).reversed() }
  for name in names { network.join(name) }
  network.wait(500)
  expect_skip_graph(network)
}

test "unlucky bits still give a skip graph" {
  var network = Network.new(1)
  (at_the_ends, in_the_middle) = each((u64(0), u64(0)), (u64(0), u64.max_value()))
  for at, name in numbered(20) {
    network.join_with_bits(name, if at == 0 or at == 19 { at_the_ends } else { in_the_middle })
  }

  network.wait(500)
  expect_skip_graph(network)
}

test "the survivors mend every level, however many peers crash" {
  var network = network_of(numbered(60), each(0..3))
  keep_one_in = each(2, 7, 30)
  for at, name in numbered(60) {
    if at % keep_one_in != 1 { network.crash(name) }
  }

  network.wait(700)
  expect_skip_graph(network)
}

test "a peer that starts again before anyone has missed it gets its place back" {
  var network = network_of(numbered(20), 1)
  name = each("p000", "p007", "p019")
  network.crash(name)
  network.join(name)
  network.wait(500)
  expect_skip_graph(network)
}

test "two interleaved lists become one again after a partition" {
  var network = network_of(numbered(40), each(0..3))
  network.isolate(List.filled_by(20, i => numbered(40)[2 * i]))
  network.wait(800)
  expect network.peer("p001").links.pointer(:right, 0)?.name == "p003"
  network.heal()
  network.wait(700)
  expect_skip_graph(network)
}

test "the entry is the oldest peer that isn't cut off" {
  var network = network_of(["c", "a", "b"], 1)
  expect network.entry?.name == "c"
  network.isolate(["c"])
  expect network.entry?.name == "a"
  network.crash("a")
  expect network.entry?.name == "b"
  network.heal()
  expect network.entry?.name == "c"
}

test "peers join over a network that loses a fifth of their messages" {
  var network = Network.new(each(0..3))
  network.loss = 20
  for name in numbered(40) { network.join(name) }
  network.wait(1000)
  expect network.names().all(name => network.peer(name).is_in_place())

  // A long climb can be lost any number of times, so the top levels are only due once that stops.
  network.loss = 0
  network.wait(300)
  expect_skip_graph(network)
}

fn Network.territories(self) -> List<Text> {
  @names().map(name => @peer(name).territory.span.notation())
}

test "while nobody fails, no peer vouches for another's name" {
  var network = Network.new(each(0..3))
  network.loss = each(0, 20)
  for name in numbered(20).reversed() { network.join(name) }
  for _ in 0..400 {
    network.wait(1)
    names = network.names()
    for at in 1..names.size {
      (low, high) = (network.peer(names[at - 1]), network.peer(names[at]))
      if low.has_joined() { expect not high.territory.span.has(names[at - 1]) }
      if high.has_joined() { expect not low.territory.span.has(names[at]) }
    }
  }

  expect network.names().all(name => network.peer(name).is_in_place())
}

test "a crashed peer's territory is nobody's until its neighbor is sure" {
  var network = network_of(["m", "c", "x"], 1)
  expect network.territories() == ["(*, m)", "[m, x)", "[x, *)"]
  network.crash("m")
  network.wait(300)
  expect network.peer("c").links.pointer(:right, 0)?.name == "x"
  expect network.territories() == ["(*, m)", "[x, *)"]
  network.wait(200)
  expect network.territories() == ["(*, x)", "[x, *)"]
}

test "peers that are cut off from the entry give up their territory before it's taken over" {
  var network = network_of(["m", "c", "x"], 1)
  network.wait(7 * each(0..10))
  network.isolate(["c", "x"])
  for _ in 0..1000 {
    network.wait(1)
    for name in ["c", "x"] {
      expect not (network.peer(name).has_joined() and network.peer("m").territory.span.has(name))
    }
  }

  expect network.territories() == ["[c, c]", "(*, *)", "[x, x]"]
}

test "a newcomer finds its place even where few seeks get through" {
  var network = Network.new(1)
  network.loss = 30
  for name in numbered(150) { network.join(name) }
  network.wait(800)
  expect network.names().all(name => network.peer(name).is_in_place())
}

test "a peer takes over a gap even if it's the entry's only way to the left" {
  var network = Network.new(1)
  for (name, bits) in [("d", u64(0b00)), ("c", 0b10), ("b", 0b00), ("a", 0b10)] {
    network.join_with_bits(name, bits << 62)
  }

  network.wait(500)
  network.crash("c")
  network.wait(600)
  expect network.territories() == ["(*, b)", "[b, d)", "[d, *)"]
}

test "a handover that a partition held up isn't offered again once it's out of date" {
  var network = network_of(["a"], 1)
  network.max_delay = 1
  network.join("m")
  network.wait(2)  // Its seek has arrived, and its share is on the way.
  network.isolate(["m"])
  network.wait(each(200, 300, 420))
  network.join("x")
  network.wait(10)
  network.heal()
  for _ in 0..600 {
    network.wait(1)
    if network.peer("x").has_joined() { expect not network.peer("m").territory.span.has("x") }
  }

  expect network.territories() == ["(*, m)", "[m, x)", "[x, *)"]
}

// The cut-off peer is the entry during the heal, and renews its own lease where nobody can see it.
test "a heal of a few ticks doesn't give a name two holders" {
  var network = network_of(["c"], each(0..4))
  network.isolate(["c"])
  network.join("a")
  wait_with_one_holder(edit network, 100 + 3 * each(0..30))
  network.heal()
  wait_with_one_holder(edit network, 7)
  network.isolate(["c"])
  wait_with_one_holder(edit network, 700)
  expect network.territories() == ["(*, *)", "[c, c]"]
}

// This run and the next came from a soak, with the seeds that gave two holders.
test "a partition that shifts doesn't give a name two holders" {
  var network = Network.new(1657)
  for name in ["b", "c", "d", "e"] { network.join(name) }
  network.wait(100)
  network.crash("c")
  network.wait(575)
  network.isolate(["b"])
  wait_with_one_holder(edit network, 980)
  network.isolate(["b", "d", "e"])
  wait_with_one_holder(edit network, 80)
  network.isolate(["b"])
  wait_with_one_holder(edit network, 700)
  expect network.territories() == ["(*, *)", "[d, d]", "[e, e]"]
}

test "a partition that comes back the other way round doesn't give a name two holders" {
  var network = Network.new(1908)
  for name in ["a", "b", "d", "e", "f"] { network.join(name) }
  network.wait(395)
  network.isolate(["a", "b", "d"])
  wait_with_one_holder(edit network, 410)
  network.crash("d")
  wait_with_one_holder(edit network, 130)
  network.heal()
  wait_with_one_holder(edit network, 81)
  network.isolate(["e", "f"])
  wait_with_one_holder(edit network, 700)
  expect network.territories() == ["(*, b)", "[b, *)", "[e, e]", "[f, f]"]
}

fn is_handover(event: Event) -> Bool {
  event is :arrival(packet) and packet.message is :handover(_, _)
}

test "a handover that arrives after its names were taken back is ignored" {
  var network = network_of(["a"], each(0..3))
  network.max_delay = 1
  network.join("m")
  network.wait(1)
  network.max_delay = 20_000
  network.wait(1)  // Its seek has arrived, and its share will be a long time on the way.
  network.max_delay = usual_max_delay
  [arrives_at] = network.calendar.filter_map((at, events) => {
    if events.any(event => is_handover(event)) { at } else { none }
  }) else panic("one handover is on its way")

  network.isolate(["m"])
  network.wait(600)
  network.join("x")
  network.wait(arrives_at - network.now - 1)
  expect network.territories() == ["(*, x)", "[m, m]", "[x, *)"]
  network.heal()
  wait_with_one_holder(edit network, 600)
  expect network.territories() == ["(*, m)", "[m, x)", "[x, *)"]
}

// Each peer hears nothing of the other, and gets an answer from the entry to all that it sends.
test "an entry that changes between every two beats doesn't give a name two holders" {
  var network = network_of(["c"], 1)
  network.max_delay = 1
  network.isolate(["c"])
  network.wait(10)
  network.join("a")
  for _ in 0..40 {
    wait_with_one_holder(edit network, ticks_per_beat / 2)
    network.heal()
    wait_with_one_holder(edit network, ticks_per_beat / 2)
    network.isolate(["c"])
  }

  expect network.territories() == ["[a, a]", "(*, *)"]
  network.heal()
  wait_with_one_holder(edit network, 600)
  expect network.territories() == ["(*, c)", "[c, *)"]
}

const quartet: List<Text> = ["a", "b", "c", "d"]

type Shift = isolate([Bool; 4]) | heal
type Pair = Int where 0 <= it < 3  // It's the position of the first of two neighbors.

// Changes the partitions, and keeps track of whether that leaves a pair connected.
fn Network.shift(edit self, shifts: [Shift], pair: Pair, edit is_connected: Bool) {
  for shift in shifts {
    match shift {
      :isolate(is_named) => {
        @isolate([0, 1, 2, 3].filter(at => is_named[at]).map(at => quartet[at]))
        if is_named[pair] or is_named[pair + 1] {
          is_connected = is_named[pair] and is_named[pair + 1]
        }
      }
      :heal => {
        @heal()
        is_connected = true
      }
    }
  }
}

test "a message gets through exactly when its two ends are connected as it arrives" (
  pair: Pair,
  earlier: List<Shift>,
  during_question: List<Shift>,
  during_reply: List<Shift>,
) {
  var network = network_of(quartet, 1), is_connected = true
  network.max_delay = 1
  network.shift(earlier, pair, edit is_connected)
  _ = start(edit network, quartet[pair], :range(Span.only(quartet[pair + 1]), none))

  network.shift(during_question, pair, edit is_connected)
  network.wait(1)
  was_asked = is_connected

  network.shift(during_reply, pair, edit is_connected)
  network.wait(1)
  is_answered = not network.take_outcomes().is_empty()
  expect is_answered == (was_asked and is_connected)
}
