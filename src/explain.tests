// Explaining an episode with e, the box for its note, and how notes are shown.
import ./desk { Desk, down, escape, page_down, two_ports }

test "frames that come while a note is typed get neither it nor the acknowledgement" {
  var desk = Desk.new("0 eth0 crc\n2000 eth0 crc")
  desk.press("\recable\r{down}eoptic")
  desk.receive("1000 eth0 crc")
  expect desk.shows("3 frames") and desk.shows("│ optic ")
  desk.press("\r")
  for (keys, state, rows) in [
    ("", "open*", 1),
    ("a", "ack*", 1),
    ("eoops{escape}", "ack*", 1),
    ("u", "open*", 1),
    ("e\r", "ack", 0),
  ] {
    desk.press(keys)
    expect desk.selected() == "{state} 1970-01-01 00:00:00.000 2.000s 3"
    expect desk.rows_under_lists() == List.filled(rows, Text("Note: cable; optic"))
  }
}

test "a note doesn't reach an episode that's joined to its own while it's typed" {
  var desk = Desk.new("0 eth0 crc\n2000 eth0 crc\n2000 eth0 crc")
  (keys, noted): (Str, List<Bool>) =
    each(("", [true, false, false, false]), (down, [false, true, true, false]))
  desk.press("\r{keys}eoptic")
  desk.receive("1000 eth0 crc")
  desk.press("\r")
  port = desk.app.network.ports["eth0"]
  expect port.marks.map(mark => mark.note is not none) == noted
  expect port.marks.map(mark => mark.is_acknowledged) == noted
}

test "nothing moves the selection while the box is open" {
  var desk = Desk.new(two_ports)
  desk.press("n\r{each("e", "E")}")

  // The last three are a click on a port, a click on an episode and the wheel.
  desk.press(
    each(
      down,
      page_down,
      "\t",
      "\x1b[<0;3;4M\x1b[<0;3;4m",
      "\x1b[<0;75;5M\x1b[<0;75;5m",
      "\x1b[<65;75;5M",
    )
  )
  desk.press("cable\r")
  expect desk.selected() == "ack* 1970-01-01 00:00:00.000 1.000s 2"
}

test "every printable key types in the box, and Backspace erases" {
  var desk = Desk.new(two_ports)
  typed = "{List.filled_by(94, index => "{Char(u8(index + 33))}").join("")} é港"
  desk.session.resize((120, 14))
  desk.press("{each("\r", "\r\r")}e{typed}x\x7f\r")
  expect desk.rows_under_lists() == ["Note: {typed}"] and desk.shows("ack*")
  expect not desk.session.has_quit() and desk.shows("3 open  1 acknowledged")
}

test "the box opens empty, and a note loses the spaces at its ends" {
  var desk = Desk.new(two_ports)
  desk.press("\reold\rehalf typed{escape}")
  (typed, rows): (Str, List<Text>) =
    each(("  bent  pin ", ["Note: bent  pin"]), ("   ", []), ("\u{3000}\u{a0}", []))
  desk.press("e{typed}\r")
  expect desk.rows_under_lists() == rows and desk.shows("ack*") == not rows.is_empty()
}

test "notes are listed once each, in the order of the frames and not of their arrival" {
  var desk = Desk.new("4000 e crc\n2000 e crc\n6000 e crc\n0 e crc")
  desk.press("\reoptic\r{down}ecable\r{down}eoptic\r{down}ebend\r{each("", "\r")}")
  desk.receive("5000 e crc")
  expect desk.rows_under_lists() == ["Note: optic; bend"]
  desk.receive("1000 e crc\n3000 e crc")
  expect desk.rows_under_lists() == ["Note: optic; cable; bend"]
}

test "a note gets up to three rows, and ends in an ellipsis if it's cut" {
  var desk = Desk.new(two_ports)
  (note, count, is_cut) = each(
    ("word ".repeat(20), 2, false),
    ("word ".repeat(47), 3, false),
    ("word ".repeat(48), 3, true),
    ("x".repeat(300), 3, true),
    ("港".repeat(150), 3, true),
  )

  desk.press("{each("\r", "\r\r")}e\x1b[200~{note}\x1b[201~\r")
  rows = desk.rows_under_lists()
  expect rows.size == count
    and rows[0].starts_with("Note:")
    and rows[count - 1].ends_with("…") == is_cut
}
