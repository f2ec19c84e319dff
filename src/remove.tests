// Removing a port with d and y.
import ./desk { Desk, escape, right, two_ports }

test "d asks before it removes a port" {
  var desk = Desk.new(two_ports)
  desk.press("n{right}ad")
  expect desk.shows("Its 3 episodes and 4 frames go with it.")
  desk.press(each("n", escape))
  expect desk.shows("3 open  1 acknowledged") and not desk.shows("Remove this port?")
  desk.press("dy")
  expect desk.shows("1 open  0 acknowledged") and desk.shows("Episodes of eth2")
}

test "the port that was asked about is removed, even if another has taken its row" {
  var desk = Desk.new(two_ports)
  desk.press("d")
  desk.receive("5 eth1 crc")
  desk.press("y")
  expect desk.app.network.names == ["eth1", "eth10"] and desk.shows("Episodes of eth10")
}

test "a removal selects the next port, or the one before if it was the last" {
  var desk = Desk.new("0 a crc\n0 b crc\n0 c crc\n0 d crc\n0 e crc")
  (row, neighbor) = each((0, "b"), (1, "c"), (2, "d"), (3, "e"), (4, "d"))
  desk.press("{"n".repeat(row)}dy")
  expect desk.selected() == "{neighbor} 1 0"
}

test "the last port can be removed, and the next to report is selected" {
  var desk = Desk.new(two_ports)
  desk.press("dydy")
  expect desk.shows("No port has any errors.") and desk.shows("0 open  0 acknowledged")
  desk.receive("5 eth2 crc")
  expect desk.selected() == "eth2 1 0"
}
