// Explaining all of a port's open episodes with E.
import ../test/sample { sample_log }
import ./app { App }
import ./desk { Desk, down, escape, two_ports, up }

// Gi1/0/7 is selected, and has two episodes at this gap.
fn desk_with_sample_log() -> Desk {
  var desk = Desk.new("")
  desk.app = App.new(5000)
  desk.receive(sample_log.utf8_lossy())
  desk
}

test "E explains the port's open episodes, and leaves the selection where it was" {
  var desk = Desk.new(two_ports)
  (keys, selected) = each(("", "eth10 0 3"), ("\r{down}", "ack* 1970-01-01 00:00:02.001 0ms 1"))
  desk.press("n{keys}")
  before = desk.app.selection?.at
  desk.press("E")
  expect desk.shows("╭ Explain all ")
  desk.press("  bent  pinx\x7f \r")
  expect desk.shows("1 open  3 acknowledged") and desk.render().text().count("ack* ") == 3
  expect desk.shows("\nNote: bent  pin") and not desk.shows("Explain all")
  expect desk.selected() == selected
  expect desk.app.selection?.port_name == "eth10" and desk.app.selection?.at == before
  desk.press("p")
  expect desk.shows("open  1970-01-01 00:00:01.500") and not desk.shows("Note:")
}

test "E leaves an acknowledged episode without a note" {
  var desk = desk_with_sample_log()
  desk.press("\ra{down}Eoptic\r")
  expect desk.shows("3 open  2 acknowledged") and desk.rows_under_lists() == ["Note: optic"]
  expect desk.selected() == "ack* 2027-01-07 10:04:10.700 700ms 3"
  desk.press(up)
  expect desk.selected() == "ack 2027-01-07 10:00:00.120 6.830s 4" and not desk.shows("Note:")
}

test "E leaves the notes of an open episode's acknowledged frames" {
  var desk = Desk.new("0 eth0 crc")
  desk.press("\recable\r")
  desk.receive("500 eth0 crc")
  (typed, notes) = each(("optic", "Note: cable; optic"), ("", "Note: cable"))
  desk.press("E{typed}\r")
  expect desk.shows("0 open  1 acknowledged") and desk.rows_under_lists() == [Text(notes)]
}

test "Esc cancels E, and a blank note clears those of the open frames" {
  var desk = desk_with_sample_log()
  desk.press("\recable\ru")
  expect desk.selected().starts_with("open* ")
  desk.press("Eoops{escape}")
  expect desk.shows("5 open  0 acknowledged") and desk.rows_under_lists() == ["Note: cable"]
  desk.press("E  \r")
  expect desk.shows("3 open  2 acknowledged") and desk.render().text().count("│ack   2027") == 2
  expect not desk.shows("Note:")
}

test "u takes back one of the episodes that E explained" {
  var desk = Desk.new(two_ports)
  desk.press("nEcable\r\r{down}u")
  expect desk.shows("2 open  2 acknowledged") and desk.selected().starts_with("open* ")
}

test "E leaves open the frames that come while its note is typed, and later ones" {
  var desk = Desk.new("0 eth1 crc\n2000 eth1 crc\n5000 eth1 crc")
  desk.press("Ecable")
  desk.receive("1000 eth1 crc\n9000 eth1 crc\n0 eth0 crc")
  desk.press("\r")
  expect desk.shows("3 open  1 acknowledged") and desk.selected() == "eth1 2 1"
  desk.receive("5500 eth1 crc")
  expect desk.selected() == "eth1 3 0"
}

test "E opens no box among frames, with no ports, with no open episode or while d asks" {
  var desk = Desk.new(two_ports)
  desk.press(each("\r\r", "dydy", "\ra", "E\r", "d"))
  before = desk.render().text()
  desk.press("E")
  expect desk.render().text() == before and desk.app.dialog is not some(:explain(_))
}

test "E types in the jump box, and in either box for a note" {
  var desk = Desk.new(two_ports)
  (keys, title) = each(("/", "╭ Jump"), ("\re", "╭ Explain ─"), ("E", "╭ Explain all ─"))
  desk.press("{keys}EE")
  expect desk.shows("│ EE ") and desk.shows(title)
}

test "the key help has E wherever it has d" {
  var desk = Desk.new(two_ports)
  (keys, is_listed) = each(("", true), ("\r", true), ("\r\r", false), ("dydy", false))
  desk.press(keys)
  expect desk.shows("d remove") == is_listed and desk.shows("E explain all") == is_listed
  expect desk.shows("q quit")
}
