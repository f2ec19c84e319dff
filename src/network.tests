fn Network.report(edit self, name: Str, at: frame.Millis) { @add(name, Frame { at, kind: "crc" }) }

test "one port's frames don't fill another's silence" {
  var network = Network.new(10)
  network.report("a", 0)
  network.report("b", 10)
  network.report("a", 20)
  expect network.ports["a"].timeline.size == 2 and network.ports["b"].timeline.size == 1
  expect network.open_count() == 3 and network.frame_count() == 3
}

test "ports are listed by name, with numbers in order" {
  var network = Network.new(10)
  for name in ["Gi1/0/10", "eth10", "eth2", "Gi1/0/9", "eth02", "ETH2", "eth", "eth2"] {
    network.report(name, 0)
  }

  expect network.names == ["eth", "ETH2", "eth02", "eth2", "eth10", "Gi1/0/9", "Gi1/0/10"]
}

test "every name is found where it's listed" (names: List<Text>) {
  var network = Network.new(10)
  for name in names { network.report(name, 0) }
  expect network.names.size == Set.of(names).size
  for name in names { expect network.names[network.position_of(name)] == name }
}

test "a removed port's counts go with it, and it starts afresh if it reports again" {
  var network = Network.new(10)
  for name in ["a", "b"] {
    network.report(name, 0)
    network.report(name, 50)
    network.mark(name, copy network.ports[name].members(0), :acknowledge)
  }

  network.remove("a")
  expect network.names == ["b"] and network.frame_count() == 2
  expect network.open_count() == 1 and network.acknowledged_count() == 1
  network.report("a", 51)
  expect network.names == ["a", "b"] and network.ports["a"].frames.size() == 1
}
