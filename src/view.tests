import ../test/sample { sample_log }
import ./desk { Desk, down, escape, left, page_down, page_up, right, two_ports, up }
import ./frame { Problem }
import ./screen_text { squeezed }

test "the header counts the episodes of every port" {
  var desk = Desk.new(two_ports)
  expect desk.shows("4 open") and desk.shows("2 ports  5 frames  gap 1000ms")
}

test "bad lines are counted, and the first is explained" {
  var desk = Desk.new("# comment\n1 eth0 crc\nnoon eth0 crc\n2 eth0\n3 eth0 crc")
  expect desk.shows("2 frames")
  expect desk.shows("Skipped 2 bad lines. Line 3: the time isn't milliseconds or RFC 3339")
}

// A new kind of problem won't compile until it has a line here.
fn line_with(problem: Problem) -> List<u8> {
  match problem {
    :too_short => concat(["1 eth0"])
    :bad_time => concat(["noon eth0 crc"])
    :bad_port => concat(["1 eth", [0xff], " crc"])
    :stray_return => concat(["1 eth0 crc\r2 eth0 crc"])
  }
}

test "every kind of bad line is reported, on every screen" {
  (capture, keys) = each(("", ""), (two_ports, ""), (two_ports, "\r\r"), (two_ports, "dydy"))
  var desk = Desk.new(capture)
  desk.press(keys)
  problem = each(Problem.all)
  desk.app.receive([:line(line_with(problem))])
  expect desk.shows("Skipped 1 bad line. Line {capture.lines().size + 1}: {problem.message}")
}

test "a failed feed says why, and a small screen still shows both warnings" {
  var desk = Desk.new("{two_ports}\nnoon")
  desk.press(each("", "\r\r"))
  desk.app.receive([:failed("it broke")])
  desk.session.resize(each((80, 14), (40, 8)))
  expect desk.render().text().lines()[0].ends_with("failed")
  expect desk.shows("Can't read any more: it broke") and desk.shows("Skipped 1 bad line.")
}

test "an empty capture says so, whatever is pressed" {
  var desk = Desk.new("")
  desk.press("np\r{down}")
  expect desk.shows("No port has any errors.") and desk.shows("0 open")
}

test "the columns are titled" {
  var desk = Desk.new(two_ports)
  titles = desk.render().text().lines()[2].replace("│", " ")
  expect squeezed(titles) == "Port Open Ack State Start (UTC) Length Frames"
}

test "q quits from each list" {
  var desk = Desk.new(two_ports)
  desk.press(each("", "\r", "\r\r", "dydy"))
  desk.press("q")
  expect desk.session.has_quit()
}

test "the arrows move between ports and episodes" {
  var desk = Desk.new(two_ports)
  expect desk.selected() == "eth2 1 0"
  desk.press(down)
  expect desk.selected() == "eth10 3 0"
  desk.press(each("\r", "\t", right))
  expect desk.selected() == "open 1970-01-01 00:00:00.000 1.000s 2"
  desk.press(down)
  expect desk.selected() == "open 1970-01-01 00:00:02.001 0ms 1"
  desk.press(each(escape, "\t", left))
  desk.press(up)
  expect desk.selected() == "eth2 1 0" and desk.shows("Episodes of eth2")
}

test "n and p change the port from either list, and stop at the ends" {
  var desk = Desk.new(two_ports)
  desk.press(each("", right))
  desk.press("pp")
  expect desk.shows("Episodes of eth2")
  desk.press("nn")
  expect desk.shows("Episodes of eth10")
}

test "the selection stays on its episode as ports and episodes appear and join" {
  var desk = Desk.new(two_ports)
  desk.press("n{right}{down}")
  desk.receive("5 eth1 crc\n-5000 eth10 crc")
  expect desk.shows("Episodes of eth10") and desk.selected() == "open 1970-01-01 00:00:02.001 0ms 1"
  desk.receive("1500 eth10 crc")
  expect desk.selected() == "open 1970-01-01 00:00:00.000 2.001s 4"
}

test "the selection stays in sight in a list that's longer than the screen" {
  var desk = Desk.new(List.filled_by(50, row => "{row * 2000} e crc").join("\n"))
  desk.press("\r{page_down}")
  chosen = desk.selected()
  expect chosen.starts_with("open") and not chosen.contains("00:00:00")
  desk.receive(List.filled_by(50, row => "{-2000 - row * 2000} e crc").join("\n"))
  expect desk.selected() == chosen
  desk.press("a")
  expect desk.selected() == chosen.replace("open", "ack")
  desk.press(page_up)
  expect desk.selected() == "open 1970-01-01 00:00:00.000 0ms 1"
}

test "a acknowledges the selected episode, until it gets another frame" {
  var desk = Desk.new(two_ports)
  desk.press("n{right}{down}aa")
  expect desk.shows("3 open  1 acknowledged")
  expect desk.selected() == "ack 1970-01-01 00:00:02.001 0ms 1"
  desk.receive("2500 eth10 crc")
  expect desk.shows("4 open  0 acknowledged")
}

test "a in the list of frames acknowledges the opened episode, even if its row has changed" {
  var desk = Desk.new(two_ports)
  desk.press("n\r{down}\r")
  desk.receive(each("", "-5000 eth10 crc\n0 eth1 crc"))
  desk.press("a")
  expect desk.shows("ack  1 frame in 0ms: 1 framing") and desk.shows(" 1 acknowledged")
  desk.press(escape)
  expect desk.selected() == "ack 1970-01-01 00:00:02.001 0ms 1"
}

test "the list of ports counts each one's open and acknowledged episodes" {
  var desk = Desk.new(two_ports)
  desk.press("n{right}a{down}a{left}")
  expect desk.selected() == "eth10 1 2"
  desk.receive("0 eth10 crc")
  expect desk.selected() == "eth10 2 1"
  desk.press(up)
  expect desk.selected() == "eth2 1 0"
}

test "u takes back the selected episode's acknowledgement, from either list" {
  var desk = Desk.new(two_ports)
  desk.press("n\ra{down}a{each("", "\r")}uu")
  expect desk.shows("3 open  1 acknowledged")
  desk.press(escape)
  expect desk.shows("ack   1970-01-01 00:00:00.000") and desk.shows("open  1970-01-01 00:00:02.001")
}

test "e and u do nothing in the list of ports" {
  var desk = Desk.new(two_ports)
  desk.press("\ra{left}ue")
  expect desk.shows("3 open  1 acknowledged") and not desk.shows("Explain")
}

test "the key help has e and u wherever it has a" {
  var desk = Desk.new(two_ports)
  desk.press(each("\r", "\r\r"))
  expect desk.shows("a ack  e explain  u reopen") and desk.shows("q quit")
}

// Returns the rows between the lists and the key help.
fn rows_under_lists(edit desk: Desk) -> List<Text> {
  under = desk.render().text().split_text("╯\n").last() else panic("the screen is empty")
  rows = under.lines().map(row => Text(row.trim_end()))
  copy rows[..rows.find_where(row => row.contains("a ack")) else panic("it has no key help")]
}

test "frames that come while a note is typed get neither it nor the acknowledgement" {
  var desk = Desk.new("0 eth0 crc\n2000 eth0 crc")
  desk.press("\recable\r{down}eoptic")
  desk.receive("1000 eth0 crc")
  expect desk.shows("3 frames") and desk.shows("│ optic ")
  desk.press("\r")
  for (keys, state, rows) in [
    ("", "open*", 1),
    ("a", "ack*", 1),
    ("eoops{escape}", "ack*", 1),
    ("u", "open*", 1),
    ("e\r", "ack", 0),
  ] {
    desk.press(keys)
    expect desk.selected() == "{state} 1970-01-01 00:00:00.000 2.000s 3"
    expect rows_under_lists(edit desk) == List.filled(rows, Text("Note: cable; optic"))
  }
}

test "a note doesn't reach an episode that's joined to its own while it's typed" {
  var desk = Desk.new("0 eth0 crc\n2000 eth0 crc\n2000 eth0 crc")
  (keys, noted): (Str, List<Bool>) =
    each(("", [true, false, false, false]), (down, [false, true, true, false]))
  desk.press("\r{keys}eoptic")
  desk.receive("1000 eth0 crc")
  desk.press("\r")
  port = desk.app.network.ports["eth0"]
  expect port.marks.map(mark => mark.note is not none) == noted
  expect port.marks.map(mark => mark.is_acknowledged) == noted
}

test "nothing moves the selection while the box is open" {
  var desk = Desk.new(two_ports)
  desk.press("n\r{each("e", "E")}")

  // The last three are a click on a port, a click on an episode and the wheel.
  desk.press(
    each(
      down,
      page_down,
      "\t",
      "\x1b[<0;3;4M\x1b[<0;3;4m",
      "\x1b[<0;75;5M\x1b[<0;75;5m",
      "\x1b[<65;75;5M",
    )
  )
  desk.press("cable\r")
  expect desk.selected() == "ack* 1970-01-01 00:00:00.000 1.000s 2"
}

test "every printable key types in the box, and Backspace erases" {
  var desk = Desk.new(two_ports)
  typed = "{List.filled_by(94, index => "{Char(u8(index + 33))}").join("")} é港"
  desk.session.resize((120, 14))
  desk.press("{each("\r", "\r\r")}e{typed}x\x7f\r")
  expect rows_under_lists(edit desk) == ["Note: {typed}"] and desk.shows("ack*")
  expect not desk.session.has_quit() and desk.shows("3 open  1 acknowledged")
}

test "the box opens empty, and a note loses the spaces at its ends" {
  var desk = Desk.new(two_ports)
  desk.press("\reold\rehalf typed{escape}")
  (typed, rows): (Str, List<Text>) =
    each(("  bent  pin ", ["Note: bent  pin"]), ("   ", []), ("\u{3000}\u{a0}", []))
  desk.press("e{typed}\r")
  expect rows_under_lists(edit desk) == rows and desk.shows("ack*") == not rows.is_empty()
}

test "notes are listed once each, in the order of the frames and not of their arrival" {
  var desk = Desk.new("4000 e crc\n2000 e crc\n6000 e crc\n0 e crc")
  desk.press("\reoptic\r{down}ecable\r{down}eoptic\r{down}ebend\r{each("", "\r")}")
  desk.receive("5000 e crc")
  expect rows_under_lists(edit desk) == ["Note: optic; bend"]
  desk.receive("1000 e crc\n3000 e crc")
  expect rows_under_lists(edit desk) == ["Note: optic; cable; bend"]
}

test "a note gets up to three rows, and ends in an ellipsis if it's cut" {
  var desk = Desk.new(two_ports)
  (note, count, is_cut) = each(
    ("word ".repeat(20), 2, false),
    ("word ".repeat(47), 3, false),
    ("word ".repeat(48), 3, true),
    ("x".repeat(300), 3, true),
    ("港".repeat(150), 3, true),
  )

  desk.press("{each("\r", "\r\r")}e\x1b[200~{note}\x1b[201~\r")
  rows = rows_under_lists(edit desk)
  expect rows.size == count
    and rows[0].starts_with("Note:")
    and rows[count - 1].ends_with("…") == is_cut
}

// Gi1/0/7 is selected, and has two episodes at this gap.
fn desk_with_sample_log() -> Desk {
  var desk = Desk.new("")
  desk.app = App.new(5000)
  desk.receive(sample_log.utf8_lossy())
  desk
}

test "E explains the port's open episodes, and leaves the selection where it was" {
  var desk = Desk.new(two_ports)
  (keys, selected) = each(("", "eth10 0 3"), ("\r{down}", "ack* 1970-01-01 00:00:02.001 0ms 1"))
  desk.press("n{keys}")
  before = copy desk.app.selection
  desk.press("E")
  expect desk.shows("╭ Explain all ")
  desk.press("  bent  pinx\x7f \r")
  expect desk.shows("1 open  3 acknowledged") and desk.render().text().count("ack* ") == 3
  expect desk.shows("\nNote: bent  pin") and not desk.shows("Explain all")
  expect desk.selected() == selected and desk.app.selection == before
  desk.press("p")
  expect desk.shows("open  1970-01-01 00:00:01.500") and not desk.shows("Note:")
}

test "E leaves an acknowledged episode without a note" {
  var desk = desk_with_sample_log()
  desk.press("\ra{down}Eoptic\r")
  expect desk.shows("3 open  2 acknowledged") and rows_under_lists(edit desk) == ["Note: optic"]
  expect desk.selected() == "ack* 2027-01-07 10:04:10.700 700ms 3"
  desk.press(up)
  expect desk.selected() == "ack 2027-01-07 10:00:00.120 6.830s 4" and not desk.shows("Note:")
}

test "E leaves the notes of an open episode's acknowledged frames" {
  var desk = Desk.new("0 eth0 crc")
  desk.press("\recable\r")
  desk.receive("500 eth0 crc")
  (typed, notes) = each(("optic", "Note: cable; optic"), ("", "Note: cable"))
  desk.press("E{typed}\r")
  expect desk.shows("0 open  1 acknowledged") and rows_under_lists(edit desk) == [Text(notes)]
}

test "Esc cancels E, and a blank note clears those of the open frames" {
  var desk = desk_with_sample_log()
  desk.press("\recable\ru")
  expect desk.selected().starts_with("open* ")
  desk.press("Eoops{escape}")
  expect desk.shows("5 open  0 acknowledged") and rows_under_lists(edit desk) == ["Note: cable"]
  desk.press("E  \r")
  expect desk.shows("3 open  2 acknowledged") and desk.render().text().count("│ack   2027") == 2
  expect not desk.shows("Note:")
}

test "u takes back one of the episodes that E explained" {
  var desk = Desk.new(two_ports)
  desk.press("nEcable\r\r{down}u")
  expect desk.shows("2 open  2 acknowledged") and desk.selected().starts_with("open* ")
}

test "E leaves open the frames that come while its note is typed, and later ones" {
  var desk = Desk.new("0 eth1 crc\n2000 eth1 crc\n5000 eth1 crc")
  desk.press("Ecable")
  desk.receive("1000 eth1 crc\n9000 eth1 crc\n0 eth0 crc")
  desk.press("\r")
  expect desk.shows("3 open  1 acknowledged") and desk.selected() == "eth1 2 1"
  desk.receive("5500 eth1 crc")
  expect desk.selected() == "eth1 3 0"
}

test "E opens no box among frames, with no ports, with no open episode or while d asks" {
  var desk = Desk.new(two_ports)
  desk.press(each("\r\r", "dydy", "\ra", "E\r", "d"))
  before = desk.render().text()
  desk.press("E")
  expect desk.render().text() == before and desk.app.draft is none
}

test "E types in the jump box, and in either box for a note" {
  var desk = Desk.new(two_ports)
  (keys, title) = each(("/", "╭ Jump"), ("\re", "╭ Explain ─"), ("E", "╭ Explain all ─"))
  desk.press("{keys}EE")
  expect desk.shows("│ EE ") and desk.shows(title)
}

test "the key help has E wherever it has d" {
  var desk = Desk.new(two_ports)
  (keys, is_listed) = each(("", true), ("\r", true), ("\r\r", false), ("dydy", false))
  desk.press(keys)
  expect desk.shows("d remove") == is_listed and desk.shows("E explain all") == is_listed
  expect desk.shows("q quit")
}

test "a does nothing in the list of ports" {
  var desk = Desk.new(two_ports)
  desk.press("a")
  expect desk.shows("4 open  0 acknowledged")
}

test "a port starts at its first open episode" {
  var desk = Desk.new(two_ports)
  desk.press("n{right}apn")
  expect desk.selected() == "open 1970-01-01 00:00:02.001 0ms 1"
}

test "a port with no open episode starts at its first" {
  var desk = Desk.new(two_ports)
  desk.press("n{right}a{down}a{down}apn")
  expect desk.selected() == "ack 1970-01-01 00:00:00.000 1.000s 2"
}

test "a capture can't send control characters to the terminal" {
  var desk = Desk.new("1 e\x1b[2J k\x07 d\x1b]0;title")
  desk.press(each("", "\r\r"))
  expect desk.shows("of e?[2J") and not desk.shows(escape) and not desk.shows("\x07")
}

test "d asks before it removes a port" {
  var desk = Desk.new(two_ports)
  desk.press("n{right}ad")
  expect desk.shows("Its 3 episodes and 4 frames go with it.")
  desk.press(each("n", escape))
  expect desk.shows("3 open  1 acknowledged") and not desk.shows("Remove this port?")
  desk.press("dy")
  expect desk.shows("1 open  0 acknowledged") and desk.shows("Episodes of eth2")
}

test "the port that was asked about is removed, even if another has taken its row" {
  var desk = Desk.new(two_ports)
  desk.press("d")
  desk.receive("5 eth1 crc")
  desk.press("y")
  expect desk.app.network.names == ["eth1", "eth10"] and desk.shows("Episodes of eth10")
}

test "a removal selects the next port, or the one before if it was the last" {
  var desk = Desk.new("0 a crc\n0 b crc\n0 c crc\n0 d crc\n0 e crc")
  (row, neighbor) = each((0, "b"), (1, "c"), (2, "d"), (3, "e"), (4, "d"))
  desk.press("{"n".repeat(row)}dy")
  expect desk.selected() == "{neighbor} 1 0"
}

test "the last port can be removed, and the next to report is selected" {
  var desk = Desk.new(two_ports)
  desk.press("dydy")
  expect desk.shows("No port has any errors.") and desk.shows("0 open  0 acknowledged")
  desk.receive("5 eth2 crc")
  expect desk.selected() == "eth2 1 0"
}

test "a narrow header keeps its counts and the feed's state" {
  var desk = Desk.new(two_ports)
  desk.session.resize((40, 10))
  expect desk.shows("4 open  0 acknowledged") and desk.shows("live")
}

type Side = Int where 1 <= it <= 100
type Happening = key(u8) | report(u8) | resize(Side, Side)

test "any keys, frames and sizes leave something selected" (happenings: List<Happening>) {
  set_time_limit(120s)
  var desk = Desk.new(two_ports)
  for happening in happenings {
    match happening {
      :key(choice) => {
        events = desk.session.active_events()
        desk.session.send_event(events[Int(choice) % events.size])
      }
      :report(choice) => desk.receive("{Int(choice) / 4 * 200} eth{choice % 4 + 8} crc")
      :resize(columns, rows) => desk.session.resize((columns, rows))
    }

    _ = desk.render()
    expect match desk.app.port() {
      some(port) => desk.app.episode_row() < port.timeline.size
      none => desk.app.network.names.is_empty()
    }
  }
}
