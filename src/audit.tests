import ./helpers { expect_skip_graph, network_of, numbered }
import ./network { Percent, usual_max_delay }
import ./spans { Span }

test "a network counts as settled only when it's a skip graph of the running peers" {
  var network = Network.new(each(0..3))
  expect is_settled(network)
  for name in numbered(30) { network.join(name) }
  for victim in ["p000", "p017", "p029"] {
    expect not is_settled(network)
    while not is_settled(network) {
      expect network.now < 3000
      network.wait(1)
    }

    expect_skip_graph(network)
    network.crash(victim)
  }
}

type Pick = Int where 0 <= it < 4
type Lag = Int where 1 <= it <= 600

// Toggling a peer crashes it if it's running, and starts it if it isn't.
type Fault = toggle(Pick) | isolate(Pick) | heal | loss(Percent) | delay(Lag)
type Faults = List<(Fault, u8)> where it.size <= 5

fn Network.suffer(edit self, fault: Fault) {
  names = numbered(4)
  match fault {
    :toggle(at) if @is_running(names[at]) => @crash(names[at])
    :toggle(at) => @join(names[at])
    :isolate(at) => if @is_running(names[at]) { @isolate([names[at]]) }
    :heal => @heal()
    :loss(percent) => @loss = percent
    :delay(ticks) => @max_delay = ticks
  }
}

// The territory and the neighbors of each peer that isn't cut off.
fn Network.layout(self) -> List<(Span, List<Contact>)> {
  names = @names().filter(name => @can_reach_entry(name))
  names.map(name => (@peer(name).territory.span, @peer(name).links.contacts()))
}

fn expect_settles_for_good(take network: Network, should_heal: Bool) {
  if should_heal { network.heal() }
  network.loss = 0
  network.max_delay = usual_max_delay
  deadline = network.now + 2000
  while not is_settled(network) {
    expect network.now < deadline
    network.wait(1)
  }

  settled = network.layout()
  for _ in 0..600 {
    network.wait(1)
    expect network.layout() == settled
  }
}

// The moments that matter last only a few ticks, so this stops the faults at many, in copies.
test "once a network counts as settled, nothing changes without a new fault" (
  seed: u16,
  faults: Faults,
  should_heal: Bool,
) {
  set_time_limit(120s)
  var network = network_of(numbered(3), seed)
  for (fault, ticks) in faults {
    network.suffer(fault)
    for tick in 0..Int(ticks) {
      if tick % 10 == 0 { expect_settles_for_good(network, should_heal) }
      network.wait(1)
    }
  }
}
