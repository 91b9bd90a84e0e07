import ./helpers { expect_skip_graph, numbered }

test "peers that join one at a time form a skip graph" {
  var network = Network.new(each(0..5))
  for name in ["m", "c", "x", "a", "p", "z", "d", "n"] {
    network.join(name)
    network.wait(200)
    expect_skip_graph(network)
  }
}

test "peers that all join at once form a skip graph" {
  var network = Network.new(each(0..3))
  names = if each(true, false) { numbered(100) } else { numbered(100).reversed() }
  for name in names { network.join(name) }
  network.wait(500)
  expect_skip_graph(network)
}

test "unlucky bits still give a skip graph" {
  var network = Network.new(1)
  (at_the_ends, between) = each((u64(0), u64(0)), (u64(0), u64.max_value()))
  for at, name in numbered(20) {
    network.join_with_bits(name, if at == 0 or at == 19 { at_the_ends } else { between })
  }

  network.wait(500)
  expect_skip_graph(network)
}
