// Acknowledging an episode with a, and taking that back with u.
import ./desk { Desk, down, escape, left, right, two_ports, up }

test "a acknowledges the selected episode, until it gets another frame" {
  var desk = Desk.new(two_ports)
  desk.press("n{right}{down}aa")
  expect desk.shows("3 open  1 acknowledged")
  expect desk.selected() == "ack 1970-01-01 00:00:02.001 0ms 1"
  desk.receive("2500 eth10 crc")
  expect desk.shows("4 open  0 acknowledged")
}

test "a in the list of frames acknowledges the opened episode, even if its row has changed" {
  var desk = Desk.new(two_ports)
  desk.press("n\r{down}\r")
  desk.receive(each("", "-5000 eth10 crc\n0 eth1 crc"))
  desk.press("a")
  expect desk.shows("ack  1 frame in 0ms: 1 framing") and desk.shows(" 1 acknowledged")
  desk.press(escape)
  expect desk.selected() == "ack 1970-01-01 00:00:02.001 0ms 1"
}

test "the list of ports counts each one's open and acknowledged episodes" {
  var desk = Desk.new(two_ports)
  desk.press("n{right}a{down}a{left}")
  expect desk.selected() == "eth10 1 2"
  desk.receive("0 eth10 crc")
  expect desk.selected() == "eth10 2 1"
  desk.press(up)
  expect desk.selected() == "eth2 1 0"
}

test "u takes back the selected episode's acknowledgement, from either list" {
  var desk = Desk.new(two_ports)
  desk.press("n\ra{down}a{each("", "\r")}uu")
  expect desk.shows("3 open  1 acknowledged")
  desk.press(escape)
  expect desk.shows("ack   1970-01-01 00:00:00.000") and desk.shows("open  1970-01-01 00:00:02.001")
}

test "e and u do nothing in the list of ports" {
  var desk = Desk.new(two_ports)
  desk.press("\ra{left}ue")
  expect desk.shows("3 open  1 acknowledged") and not desk.shows("Explain")
}

test "the key help has e and u wherever it has a" {
  var desk = Desk.new(two_ports)
  desk.press(each("\r", "\r\r"))
  expect desk.shows("a ack  e explain  u reopen") and desk.shows("q quit")
}

test "a does nothing in the list of ports" {
  var desk = Desk.new(two_ports)
  desk.press("a")
  expect desk.shows("4 open  0 acknowledged")
}

test "a port starts at its first open episode" {
  var desk = Desk.new(two_ports)
  desk.press("n{right}apn")
  expect desk.selected() == "open 1970-01-01 00:00:02.001 0ms 1"
}

test "a port with no open episode starts at its first" {
  var desk = Desk.new(two_ports)
  desk.press("n{right}a{down}a{down}apn")
  expect desk.selected() == "ack 1970-01-01 00:00:00.000 1.000s 2"
}
