import ./helpers { expect_skip_graph, numbered }

test "a network counts as settled only when it's a skip graph of the running peers" {
  var network = Network.new(each(0..3))
  expect is_settled(network)
  for name in numbered(30) { network.join(name) }
  for victim in ["p000", "p017", "p029"] {
    expect not is_settled(network)
    while not is_settled(network) {
      expect network.now < 3000
      network.wait(1)
    }

    expect_skip_graph(network)
    network.crash(victim)
  }
}
