// A plain model of a skip graph, and the helpers that several test files share.
import ./deadline { Deadline }
import ./messages { SearchId }
import ./network { Network }
import ./runner { Runner }
import ./script
import ./search { Question }
import ./spans { Cut, Span }
import ./tally { Answer }

pub fn from_up_to(low: Str, high: Str) -> Span { Span { from: :before(low), to: :before(high) } }

pub fn gaps(answer: Answer) -> List<Text> { answer.unsearched.map(span => span.notation()) }

pub fn numbered(count: Int) -> List<Text> { List.filled_by(count, i => "p{i.zero_pad(3)}") }

pub fn network_of(names: [Text], seed: Int) -> Network {
  var network = Network.new(seed)
  for name in names { network.join(name) }
  network.wait(600)
  network
}

pub fn within(network: Network, ticks: Int) -> Deadline {
  Deadline { began_at: network.now, ends_at: network.now + ticks }
}

pub fn start(
  edit network: Network,
  origin: Str,
  question: Question,
  deadline: Deadline? = none,
) -> SearchId {
  id = network.new_search_id()
  network.start_search(id, origin, question, deadline)
  id
}

pub fn ask(edit network: Network, origin: Str, question: Question) -> Answer {
  id = start(edit network, origin, question)
  wait_for_answer(edit network, id)
}

pub fn wait_for_answer(edit network: Network, id: SearchId) -> Answer {
  loop {
    for outcome in network.take_outcomes() {
      if outcome.id == id { return outcome.answer else panic("the origin is running") }
    }

    network.wait(1)
  }
}

pub fn output_of(lines: [Str], seed: Int = 1) -> Text {
  var runner = Runner.new(seed)
  for line in script.parse(lines.join("\n")) { runner.run(line) }
  runner.finish()
  runner.take_output().trim_suffix("\n")
}

// Returns the lines of some output, apart from how long things took.
pub fn without_ticks(output: Str) -> List<Str> {
  output.lines().map(line => line.cut_text(" after ").0)
}

pub const join_eight = "join ann bob cat dan eve fay gus hal"

// Each message takes one tick, so the counts don't depend on the seed.
pub fn settled(names: Str) -> Text { "delay 1\njoin {names}\nwait 400" }

// Expects that no name is in the territories of two peers that have joined. `names` is sorted.
pub fn expect_one_holder(network: Network, names: [Text]) {
  var below: Cut = :start
  for name in names {
    peer = network.peer(name)
    if not peer.has_joined() { continue }
    expect below.is_at_most(peer.territory.span.from)
    below = peer.territory.span.to
  }
}

pub fn wait_with_one_holder(edit network: Network, ticks: Int) {
  names = network.names()
  for _ in 0..ticks {
    network.wait(1)
    expect_one_holder(network, names)
  }
}

fn bits_of(network: Network, name: Str) -> u64 { network.peer(name).me().bits }

// Builds each level's lists from the running peers' bits, and expects the pointers to follow them.
pub fn expect_skip_graph(network: Network) {
  var lists: List<List<Text>> = [network.names()]
  for level in 0..=64 {
    var above = List<List<Text>>()
    for list in lists {
      for at, name in list {
        links = network.peer(name).links
        expect links.pointer(:left, level)?.name == list.get(at - 1)
        expect links.pointer(:right, level)?.name == list.get(at + 1)
      }

      if level == 64 or list.size < 2 { continue }
      for bit in [u64(0), 1] {
        above.push(list.filter(name => (bits_of(network, name) >> (63 - level)) & 1 == bit))
      }
    }

    lists = above
  }
}
