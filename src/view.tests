import ../test/sample { sample_log }
import ./desk { Desk, down, escape, left, page_down, page_up, right, up }
import ./feed { News }
import ./frame { Problem }
import ./screen_text { squeezed }

const two_ports = """
  0 eth10 crc
  1000 eth10 crc len=64
  1500 eth2 framing
  2001 eth10 framing
  9000 eth10 crc
  """

test "the header counts the episodes of every port" {
  var desk = Desk.new(two_ports)
  expect desk.shows("4 open") and desk.shows("2 ports  5 frames  gap 1000ms")
}

test "bad lines are counted, and the first is explained" {
  var desk = Desk.new("# comment\n1 eth0 crc\nnoon eth0 crc\n2 eth0\n3 eth0 crc")
  expect desk.shows("2 frames")
  expect desk.shows("Skipped 2 bad lines. Line 3: the time isn't milliseconds or RFC 3339")
}

// A new kind of problem won't compile until it has a line here.
fn line_with(problem: Problem) -> List<u8> {
  match problem {
    :too_short => concat(["1 eth0"])
    :bad_time => concat(["noon eth0 crc"])
    :bad_port => concat(["1 eth", [0xff], " crc"])
    :stray_return => concat(["1 eth0 crc\r2 eth0 crc"])
  }
}

test "every kind of bad line is reported, on every screen" {
  (capture, keys) = each(("", ""), (two_ports, ""), (two_ports, "\r\r"), (two_ports, "dydy"))
  var desk = Desk.new(capture)
  desk.press(keys)
  problem = each(Problem.all)
  desk.app.receive([:line(line_with(problem))])
  expect desk.shows("Skipped 1 bad line. Line {capture.lines().size + 1}: {problem.message}")
}

test "a failed feed says why, and a small screen still shows both warnings" {
  var desk = Desk.new("{two_ports}\nnoon")
  desk.press(each("", "\r\r"))
  desk.app.receive([:failed("it broke")])
  desk.session.resize(each((80, 14), (40, 8)))
  expect desk.render().text().lines()[0].ends_with("failed")
  expect desk.shows("Can't read any more: it broke") and desk.shows("Skipped 1 bad line.")
}

test "an empty capture says so, whatever is pressed" {
  var desk = Desk.new("")
  desk.press("np\r{down}")
  expect desk.shows("No port has any errors.") and desk.shows("0 open")
}

test "the columns are titled" {
  var desk = Desk.new(two_ports)
  titles = desk.render().text().lines()[2].replace("│", " ")
  expect squeezed(titles) == "Port Open Ack State Start (UTC) Length Frames"
}

test "q quits from each list" {
  var desk = Desk.new(two_ports)
  desk.press(each("", "\r", "\r\r", "dydy"))
  desk.press("q")
  expect desk.session.has_quit()
}

test "the arrows move between ports and episodes" {
  var desk = Desk.new(two_ports)
  expect desk.selected() == "eth2 1 0"
  desk.press(down)
  expect desk.selected() == "eth10 3 0"
  desk.press(each("\r", "\t", right))
  expect desk.selected() == "open 1970-01-01 00:00:00.000 1.000s 2"
  desk.press(down)
  expect desk.selected() == "open 1970-01-01 00:00:02.001 0ms 1"
  desk.press(each(escape, "\t", left))
  desk.press(up)
  expect desk.selected() == "eth2 1 0" and desk.shows("Episodes of eth2")
}

test "n and p change the port from either list, and stop at the ends" {
  var desk = Desk.new(two_ports)
  desk.press(each("", right))
  desk.press("pp")
  expect desk.shows("Episodes of eth2")
  desk.press("nn")
  expect desk.shows("Episodes of eth10")
}

test "the selection stays on its episode as ports and episodes appear and join" {
  var desk = Desk.new(two_ports)
  desk.press("n{right}{down}")
  desk.receive("5 eth1 crc\n-5000 eth10 crc")
  expect desk.shows("Episodes of eth10") and desk.selected() == "open 1970-01-01 00:00:02.001 0ms 1"
  desk.receive("1500 eth10 crc")
  expect desk.selected() == "open 1970-01-01 00:00:00.000 2.001s 4"
}

test "the selection stays in sight in a list that's longer than the screen" {
  var desk = Desk.new(List.filled_by(50, row => "{row * 2000} e crc").join("\n"))
  desk.press("\r{page_down}")
  chosen = desk.selected()
  expect chosen.starts_with("open") and not chosen.contains("00:00:00")
  desk.receive(List.filled_by(50, row => "{-2000 - row * 2000} e crc").join("\n"))
  expect desk.selected() == chosen
  desk.press("a")
  expect desk.selected() == chosen.replace("open", "ack")
  desk.press(page_up)
  expect desk.selected() == "open 1970-01-01 00:00:00.000 0ms 1"
}

test "a acknowledges the selected episode, until it gets another frame" {
  var desk = Desk.new(two_ports)
  desk.press("n{right}{down}aa")
  expect desk.shows("3 open  1 acknowledged")
  expect desk.selected() == "ack 1970-01-01 00:00:02.001 0ms 1"
  desk.receive("2500 eth10 crc")
  expect desk.shows("4 open  0 acknowledged")
}

test "a in the list of frames acknowledges the opened episode, even if its row has changed" {
  var desk = Desk.new(two_ports)
  desk.press("n\r{down}\r")
  desk.receive(each("", "-5000 eth10 crc\n0 eth1 crc"))
  desk.press("a")
  expect desk.shows("ack  1 frame in 0ms: 1 framing") and desk.shows(" 1 acknowledged")
  desk.press(escape)
  expect desk.selected() == "ack 1970-01-01 00:00:02.001 0ms 1"
}

test "the list of ports counts each one's open and acknowledged episodes" {
  var desk = Desk.new(two_ports)
  desk.press("n{right}a{down}a{left}")
  expect desk.selected() == "eth10 1 2"
  desk.receive("0 eth10 crc")
  expect desk.selected() == "eth10 2 1"
  desk.press(up)
  expect desk.selected() == "eth2 1 0"
}

test "u takes back the selected episode's acknowledgement, from either list" {
  var desk = Desk.new(two_ports)
  desk.press("n\ra{down}a{each("", "\r")}uu")
  expect desk.shows("3 open  1 acknowledged")
  desk.press(escape)
  expect desk.shows("ack   1970-01-01 00:00:00.000") and desk.shows("open  1970-01-01 00:00:02.001")
}

test "e and u do nothing in the list of ports" {
  var desk = Desk.new(two_ports)
  desk.press("\ra{left}ue")
  expect desk.shows("3 open  1 acknowledged") and not desk.shows("Explain")
}

test "the key help has e and u wherever it has a" {
  var desk = Desk.new(two_ports)
  desk.press(each("\r", "\r\r"))
  expect desk.shows("a ack  e explain  u reopen") and desk.shows("q quit")
}

// Returns the rows between the lists and the key help.
fn rows_under_lists(edit desk: Desk) -> List<Text> {
  under = desk.render().text().split_text("╯\n").last() else panic("the screen is empty")
  rows = under.lines().map(row => Text(row.trim_end()))
  copy rows[..rows.find_where(row => row.contains("a ack")) else panic("it has no key help")]
}

test "frames that come while a note is typed get neither it nor the acknowledgement" {
  var desk = Desk.new("0 eth0 crc\n2000 eth0 crc")
  desk.press("\recable\r{down}eoptic")
  desk.receive("1000 eth0 crc")
  expect desk.shows("3 frames") and desk.shows("│ optic ")
  desk.press("\r")
  for (keys, state, rows) in [
    ("", "open*", 1),
    ("a", "ack*", 1),
    ("eoops{escape}", "ack*", 1),
    ("u", "open*", 1),
    ("e\r", "ack", 0),
  ] {
    desk.press(keys)
    expect desk.selected() == "{state} 1970-01-01 00:00:00.000 2.000s 3"
    expect rows_under_lists(edit desk) == List.filled(rows, Text("Note: cable; optic"))
  }
}

test "a note doesn't reach an episode that's joined to its own while it's typed" {
  var desk = Desk.new("0 eth0 crc\n2000 eth0 crc\n2000 eth0 crc")
  (keys, noted): (Str, List<Bool>) =
    each(("", [true, false, false, false]), (down, [false, true, true, false]))
  desk.press("\r{keys}eoptic")
  desk.receive("1000 eth0 crc")
  desk.press("\r")
  port = desk.app.network.ports["eth0"]
  expect port.marks.map(mark => mark.note is not none) == noted
  expect port.marks.map(mark => mark.is_acknowledged) == noted
}

test "nothing moves the selection while the box is open" {
  var desk = Desk.new(two_ports)
  desk.press("n\r{each("e", "E")}")

  // The last three are a click on a port, a click on an episode and the wheel.
  desk.press(
    each(
      down,
      page_down,
      "\t",
      "\x1b[<0;3;4M\x1b[<0;3;4m",
      "\x1b[<0;75;5M\x1b[<0;75;5m",
      "\x1b[<65;75;5M",
    )
  )
  desk.press("cable\r")
  expect desk.selected() == "ack* 1970-01-01 00:00:00.000 1.000s 2"
}

test "every printable key types in the box, and Backspace erases" {
  var desk = Desk.new(two_ports)
  typed = "{List.filled_by(94, index => "{Char(u8(index + 33))}").join("")} é港"
  desk.session.resize((120, 14))
  desk.press("{each("\r", "\r\r")}e{typed}x\x7f\r")
  expect rows_under_lists(edit desk) == ["Note: {typed}"] and desk.shows("ack*")
  expect not desk.session.has_quit() and desk.shows("3 open  1 acknowledged")
}

test "the box opens empty, and a note loses the spaces at its ends" {
  var desk = Desk.new(two_ports)
  desk.press("\reold\rehalf typed{escape}")
  (typed, rows): (Str, List<Text>) =
    each(("  bent  pin ", ["Note: bent  pin"]), ("   ", []), ("\u{3000}\u{a0}", []))
  desk.press("e{typed}\r")
  expect rows_under_lists(edit desk) == rows and desk.shows("ack*") == not rows.is_empty()
}

test "notes are listed once each, in the order of the frames and not of their arrival" {
  var desk = Desk.new("4000 e crc\n2000 e crc\n6000 e crc\n0 e crc")
  desk.press("\reoptic\r{down}ecable\r{down}eoptic\r{down}ebend\r{each("", "\r")}")
  desk.receive("5000 e crc")
  expect rows_under_lists(edit desk) == ["Note: optic; bend"]
  desk.receive("1000 e crc\n3000 e crc")
  expect rows_under_lists(edit desk) == ["Note: optic; cable; bend"]
}

test "a note gets up to three rows, and ends in an ellipsis if it's cut" {
  var desk = Desk.new(two_ports)
  (note, count, is_cut) = each(
    ("word ".repeat(20), 2, false),
    ("word ".repeat(47), 3, false),
    ("word ".repeat(48), 3, true),
    ("x".repeat(300), 3, true),
    ("港".repeat(150), 3, true),
  )

  desk.press("{each("\r", "\r\r")}e\x1b[200~{note}\x1b[201~\r")
  rows = rows_under_lists(edit desk)
  expect rows.size == count
    and rows[0].starts_with("Note:")
    and rows[count - 1].ends_with("…") == is_cut
}

test "the box and a long note leave a long name in sight" {
  var desk = Desk.new("0 {eleven} crc\nnoon")
  desk.session.resize(each((80, 24), (80, 14), (80, 8)))
  desk.press("\re{"word ".repeat(50)}\re")
  expect desk.shows("Explain") and desk.shows(eleven) and desk.shows("Skipped 1")
}

// Gi1/0/7 is selected, and has two episodes at this gap.
fn desk_with_sample_log() -> Desk {
  var desk = Desk.new("")
  desk.app = App.new(5000)
  desk.receive(sample_log.utf8_lossy())
  desk
}

test "E explains the port's open episodes, and leaves the selection where it was" {
  var desk = Desk.new(two_ports)
  (keys, selected) = each(("", "eth10 0 3"), ("\r{down}", "ack* 1970-01-01 00:00:02.001 0ms 1"))
  desk.press("n{keys}")
  before = copy desk.app.selection
  desk.press("E")
  expect desk.shows("╭ Explain all ")
  desk.press("  bent  pinx\x7f \r")
  expect desk.shows("1 open  3 acknowledged") and desk.render().text().count("ack* ") == 3
  expect desk.shows("\nNote: bent  pin") and not desk.shows("Explain all")
  expect desk.selected() == selected and desk.app.selection == before
  desk.press("p")
  expect desk.shows("open  1970-01-01 00:00:01.500") and not desk.shows("Note:")
}

test "E leaves an acknowledged episode without a note" {
  var desk = desk_with_sample_log()
  desk.press("\ra{down}Eoptic\r")
  expect desk.shows("3 open  2 acknowledged") and rows_under_lists(edit desk) == ["Note: optic"]
  expect desk.selected() == "ack* 2027-01-07 10:04:10.700 700ms 3"
  desk.press(up)
  expect desk.selected() == "ack 2027-01-07 10:00:00.120 6.830s 4" and not desk.shows("Note:")
}

test "E leaves the notes of an open episode's acknowledged frames" {
  var desk = Desk.new("0 eth0 crc")
  desk.press("\recable\r")
  desk.receive("500 eth0 crc")
  (typed, notes) = each(("optic", "Note: cable; optic"), ("", "Note: cable"))
  desk.press("E{typed}\r")
  expect desk.shows("0 open  1 acknowledged") and rows_under_lists(edit desk) == [Text(notes)]
}

test "Esc cancels E, and a blank note clears those of the open frames" {
  var desk = desk_with_sample_log()
  desk.press("\recable\ru")
  expect desk.selected().starts_with("open* ")
  desk.press("Eoops{escape}")
  expect desk.shows("5 open  0 acknowledged") and rows_under_lists(edit desk) == ["Note: cable"]
  desk.press("E  \r")
  expect desk.shows("3 open  2 acknowledged") and desk.render().text().count("│ack   2027") == 2
  expect not desk.shows("Note:")
}

test "u takes back one of the episodes that E explained" {
  var desk = Desk.new(two_ports)
  desk.press("nEcable\r\r{down}u")
  expect desk.shows("2 open  2 acknowledged") and desk.selected().starts_with("open* ")
}

test "E leaves open the frames that come while its note is typed, and later ones" {
  var desk = Desk.new("0 eth1 crc\n2000 eth1 crc\n5000 eth1 crc")
  desk.press("Ecable")
  desk.receive("1000 eth1 crc\n9000 eth1 crc\n0 eth0 crc")
  desk.press("\r")
  expect desk.shows("3 open  1 acknowledged") and desk.selected() == "eth1 2 1"
  desk.receive("5500 eth1 crc")
  expect desk.selected() == "eth1 3 0"
}

test "E opens no box among frames, with no ports, with no open episode or while d asks" {
  var desk = Desk.new(two_ports)
  desk.press(each("\r\r", "dydy", "\ra", "E\r", "d"))
  before = desk.render().text()
  desk.press("E")
  expect desk.render().text() == before and desk.app.draft is none
}

test "E types in the jump box, and in either box for a note" {
  var desk = Desk.new(two_ports)
  (keys, title) = each(("/", "╭ Jump"), ("\re", "╭ Explain ─"), ("E", "╭ Explain all ─"))
  desk.press("{keys}EE")
  expect desk.shows("│ EE ") and desk.shows(title)
}

test "the key help has E wherever it has d" {
  var desk = Desk.new(two_ports)
  (keys, is_listed) = each(("", true), ("\r", true), ("\r\r", false), ("dydy", false))
  desk.press(keys)
  expect desk.shows("d remove") == is_listed and desk.shows("E explain all") == is_listed
  expect desk.shows("q quit")
}

test "a does nothing in the list of ports" {
  var desk = Desk.new(two_ports)
  desk.press("a")
  expect desk.shows("4 open  0 acknowledged")
}

test "a port starts at its first open episode" {
  var desk = Desk.new(two_ports)
  desk.press("n{right}apn")
  expect desk.selected() == "open 1970-01-01 00:00:02.001 0ms 1"
}

test "a port with no open episode starts at its first" {
  var desk = Desk.new(two_ports)
  desk.press("n{right}a{down}a{down}apn")
  expect desk.selected() == "ack 1970-01-01 00:00:00.000 1.000s 2"
}

test "Enter opens an episode, and Escape goes back to it" {
  var desk = Desk.new(two_ports)
  desk.press("n\r{each("\r", right)}{down}")
  expect desk.shows("open  2 frames in 1.000s: 2 crc")
  expect desk.selected() == "1970-01-01 00:00:01.000 +1.000s crc len=64"
  desk.press("a")
  expect desk.shows("ack  2 frames")
  desk.press(each(escape, left))
  expect desk.selected() == "ack 1970-01-01 00:00:00.000 1.000s 2"
}

test "an opened episode shows the frames that it gains" {
  var desk = Desk.new(two_ports)
  desk.press("n\r{down}\r")
  desk.receive("1500 eth10 runt")
  expect desk.shows("4 frames in 2.001s: 2 crc, 1 framing, 1 runt")
  expect desk.selected() == "1970-01-01 00:00:02.001 +501ms framing"
}

// Going through this many kinds at each key takes minutes, which is over a test's limit of time.
test "keys are prompt in an episode of many kinds" {
  counted = List.filled_by(100_000, n => "{n * 10} eth0 crc={n}\n").join("")
  var desk = Desk.new(counted + "5 eth0 runt\n".repeat(2))
  desk.press("\r\r")
  for _ in 0..1500 { desk.press(down) }
  expect desk.shows(
    "│open  100,002 frames in 16m39s: 2 runt, 1 crc=0, 1 crc=1, 1 crc=10, 1 crc=100"
  )
  expect desk.selected().ends_with(" crc=1498")
}

type Variety = rising_kinds | falling_kinds | repeated_kinds | details

fn varied_line(variety: Variety, n: Int) -> Text {
  said = match variety {
    :rising_kinds => "crc={n.zero_pad(6)}"
    :falling_kinds => "crc={999_999 - n}"
    :repeated_kinds => "crc={n % 30_000}"
    :details => "crc n={n}"
  }

  "{n * 10} eth0 {said}"
}

// So does going through this many frames at each key or each arrival, whatever that's for.
test "no key or arrival goes through a long episode, however its frames differ" {
  variety = each(Variety.all)
  var desk = Desk.new(List.filled_by(60_000, n => varied_line(variety, n)).join("\n"))
  desk.press("\r\r")
  keys: List<Str> = [down, page_down, "\x1b[F", up, page_up, "\x1b[H"]
  for n in 0..600 {
    desk.receive(varied_line(variety, 60_000 + n))
    desk.press(keys[n % keys.size])
  }

  expect desk.shows("│open  60,600 frames in 10m05s: ")
}

// There are few of these, so that kinds often repeat, and their counts tie and overtake.
table KindPart | bytes: [u8] {
  narrow       | "x".bytes
  wide         | "港".bytes
  accent       | "\u{301}".bytes
  invisible    | "\u{200b}".bytes
  control      | "\x07".bytes
  bad          | [0xfe]
  other_bad    | [0xff]
}

type KindParts = List<KindPart> where 1 <= it.size <= 2
type Batches = List<List<KindParts>> where it.size <= 6

test "the row above the frames is the list of all kinds, commonest first, cut as any label is" (
  batches: Batches,
  columns: Columns,
) {
  set_time_limit(120s)
  var desk = Desk.new("0 e x"), seen: List<Text> = ["x"]
  desk.press("\r\r")
  for batch in batches {
    kinds = batch.map(parts => parts.flat_map(part => copy part.bytes))
    desk.app.receive(kinds.map(kind => News.line(concat(["0 e ", kind]))))
    seen.append(kinds.map(kind => kind.utf8_lossy()))
    counted = Set.of(seen).keys().map(kind => (-seen.count(other => other == kind), kind))
    listed = counted.sorted().map(((count, kind)) => "{-count} {kind}").join(", ")
    whole = "open  {seen.size.with_noun("frame", "frames")} in 0ms: {listed}"
    for width in [Int(columns), 40, 1000] {
      var plain = ui.Session.new((width, 3))
      expected = plain.render((edit provider) => with ui.View = edit provider {
        ui.panel("", () => ui.label(whole, width: :fill))
      })

      desk.session.resize((width, 14))
      expect desk.render().text().lines()[2] == expected.text().lines()[1]
    }
  }
}

test "the selected frame's full text is under the list" {
  // These are too long for the table, so only the full text shows how they end.
  padding = "x".repeat(50)
  var desk = Desk.new("0 e crc {padding} alpha\n1 e runt {padding} beta")
  desk.press("\r\r")
  expect desk.shows("crc {padding} alpha") and not desk.shows("beta")
  desk.press(down)
  expect desk.shows("runt {padding} beta") and not desk.shows("alpha")
}

test "bytes that aren't UTF-8 are shown as replacement characters" {
  var desk = Desk.new("")
  desk.app.receive([:line(concat(["1 eth0 k", [0xfe], " a", [0xff]]))])
  desk.press("\r\r")
  expect desk.selected() == "1970-01-01 00:00:00.001 k\u{fffd} a\u{fffd}"
  expect desk.shows("1 frame in 0ms: 1 k\u{fffd}") and desk.shows("│k\u{fffd} a\u{fffd}")
}

test "a capture can't send control characters to the terminal" {
  var desk = Desk.new("1 e\x1b[2J k\x07 d\x1b]0;title")
  desk.press(each("", "\r\r"))
  expect desk.shows("of e?[2J") and not desk.shows(escape) and not desk.shows("\x07")
}

test "d asks before it removes a port" {
  var desk = Desk.new(two_ports)
  desk.press("n{right}ad")
  expect desk.shows("Its 3 episodes and 4 frames go with it.")
  desk.press(each("n", escape))
  expect desk.shows("3 open  1 acknowledged") and not desk.shows("Remove this port?")
  desk.press("dy")
  expect desk.shows("1 open  0 acknowledged") and desk.shows("Episodes of eth2")
}

test "the port that was asked about is removed, even if another has taken its row" {
  var desk = Desk.new(two_ports)
  desk.press("d")
  desk.receive("5 eth1 crc")
  desk.press("y")
  expect desk.app.network.names == ["eth1", "eth10"] and desk.shows("Episodes of eth10")
}

test "a removal selects the next port, or the one before if it was the last" {
  var desk = Desk.new("0 a crc\n0 b crc\n0 c crc\n0 d crc\n0 e crc")
  (row, neighbor) = each((0, "b"), (1, "c"), (2, "d"), (3, "e"), (4, "d"))
  desk.press("{"n".repeat(row)}dy")
  expect desk.selected() == "{neighbor} 1 0"
}

test "the last port can be removed, and the next to report is selected" {
  var desk = Desk.new(two_ports)
  desk.press("dydy")
  expect desk.shows("No port has any errors.") and desk.shows("0 open  0 acknowledged")
  desk.receive("5 eth2 crc")
  expect desk.selected() == "eth2 1 0"
}

const switch = """
  0 core-Gi1/0/1 crc
  0 edge-Gi1/0/7 crc
  0 edge-Gi1/0/17 crc
  0 uplink-qsfp crc
  """

test "/ jumps to a port by part of its name" {
  var desk = Desk.new(switch)
  (typed, name) = each(("qsfp", "uplink-qsfp"), ("ed017", "edge-Gi1/0/17"), ("0/7", "edge-Gi1/0/7"))
  desk.press("/{typed}\r")
  expect desk.selected() == "{name} 1 0" and not desk.session.has_quit()
}

test "a port's whole name goes to that port, though another differs only in case or accents" {
  var desk = Desk.new("0 Eth1/1 crc\n0 eth1/1 crc\n0 e1 crc\n0 é1 crc")
  name = each("Eth1/1", "eth1/1", "e1", "é1")
  desk.press("/{name}\r")
  expect desk.selected() == "{name} 1 0"
}

// There are few of these, so that names are often alike, or part of one another.
table NamePart | text: Str {
  small        | "e"
  capital      | "E"
  accented     | "é"
  digit        | "1"
  slash        | "/"
}

type NameParts = List<NamePart> where 1 <= it.size <= 4
type Names = List<NameParts> where 1 <= it.size <= 8

test "every port can be reached by typing its whole name" (drawn: Names) {
  names = drawn.map(parts => parts.map(part => part.text).join(""))
  var desk = Desk.new(names.map(name => "0 {name} crc").join("\n"))
  for name in names {
    desk.press("/{name}\r")
    expect desk.app.selection?.port_name == name
  }
}

test "the arrows choose among the matches, even as more arrive" {
  var desk = Desk.new(switch)
  desk.press("/edge{down}")
  desk.receive("0 edge crc")
  desk.press("\r")
  expect desk.shows("Episodes of edge-Gi1/0/17")
}

test "the arrows reach matches that don't fit in the dialog" {
  var desk = Desk.new(List.filled_by(20, row => "0 eth{row + 10} crc").join("\n"))
  desk.press("/eth{down.repeat(19)}\r")
  expect desk.shows("Episodes of eth29")
}

test "typing more goes back to the best match" {
  var desk = Desk.new(switch)
  desk.press("/edg{down}e\r")
  expect desk.shows("Episodes of edge-Gi1/0/7")
}

test "a search that finds nothing or is canceled leaves the selection alone" {
  var desk = Desk.new(switch)
  desk.press("/zz\r")
  expect desk.shows("No port matches.")
  desk.press("{escape}/up{escape}")
  expect desk.selected() == "core-Gi1/0/1 1 0"
}

// Returns a console of this width, with one frame for each port.
fn desk_with_ports(names: [Str], columns: Int) -> Desk {
  var desk = Desk.new(names.map(name => "0 {name} crc").join("\n"))
  desk.session.resize((columns, 24))
  desk
}

fn listed_names(edit desk: Desk, count: Size) -> List<Text> {
  rows = desk.render().text().lines()[3..3 + count]
  rows.map(row => Text(row.trim_prefix("│").cut(' ').0))
}

test "the list of ports cuts out the middle of a name that doesn't fit" {
  names: List<Str> = [
    "core-sw1:GigabitEthernet1/0/7",
    "core-sw2:GigabitEthernet1/0/7",
    "eth0",
    "TenGigabitEthernet1/0/11",
    "TenGigabitEthernet1/0/12",
  ]

  var desk = desk_with_ports(names, 80)
  expect listed_names(edit desk, 5)
    == ["core-sw1…et1/0/7", "core-sw2…et1/0/7", "eth0", "TenGigab…t1/0/11", "TenGigab…t1/0/12"]

  desk.session.resize((120, 24))
  expect listed_names(edit desk, 5) == names.map(name => Text(name))
}

const eleven = "dist-ldn-floor3-sw01.example.net:TenGigabitEthernet1/0/11"
const twelve = "dist-ldn-floor3-sw01.example.net:TenGigabitEthernet1/0/12"

test "the selected port's whole name is on the screen, though its title is cut" {
  var desk = desk_with_ports([eleven, twelve], 80)
  desk.press(each("", "\r"))
  expect desk.shows(eleven) and not desk.shows(twelve)
  desk.press("n")
  expect desk.shows(twelve) and not desk.shows(eleven)
  expect desk.shows("Episodes of dist-ldn-floor3-sw…bitEthernet1/0/12 ")
}

test "a jump searches whole names, and shows how its matches end" {
  var desk = desk_with_ports([eleven, twelve], 80)
  desk.press(each("/dist", "/floor3", "/example"))
  expect desk.shows("│ dist-ldn-floor3-sw01.e…nGigabitEthernet1/0/11 ")
  expect desk.shows("│ dist-ldn-floor3-sw01.e…nGigabitEthernet1/0/12 ")
  desk.press("{down}\r")
  expect desk.app.selection?.port_name == twelve
}

test "the removal dialog shows a long name whole" {
  var desk = desk_with_ports([eleven, twelve], 80)
  desk.press("nd")
  in_dialog = desk.render().text().lines().filter_map(line => line.split_text("│ ").get(2))
  expect in_dialog.map(row => row.trim()).join("").contains(twelve)
}

test "names stay readable as the list scrolls and its counts grow" {
  names = List.filled_by(30, row => "p{row + 10}{if row % 3 == 0 { "" } else { eleven }}")
  var desk = Desk.new("noon\n{names.map(name => "0 {name} crc").join("\n")}")
  desk.session.resize(each((80, 14), (80, 8)))
  for row, name in names {
    listed = if row % 3 == 0 { name } else { "{name[..8]}…t1/0/11" }
    expect desk.selected() == "{listed} 1 0" and desk.shows(name) and desk.shows("Skipped 1")
    desk.press(down)
  }

  desk.receive(List.filled_by(999, row => "{2000 + row * 2000} {names[29]} crc").join("\n"))
  expect desk.selected() == "p39dist…t1/0/11 1,000 0"
}

// Each of these is one character to a reader.
table Letter | text: Str            | shown: Str           | width: Int {
  narrow     | "x"                  | "x"                  | 1
  digit      | "7"                  | "7"                  | 1
  accented   | "e\u{301}"           | "e\u{301}"           | 1
  wide       | "港"                 | "港"                 | 2
  flag       | "\u{1f1ec}\u{1f1e7}" | "\u{1f1ec}\u{1f1e7}" | 2
  control    | "\x07"               | "?"                  | 1
}

type Letters = List<Letter> where 1 <= it.size <= 12
type Repeats = Int where 1 <= it <= 12
type Columns = Int where 40 <= it <= 130

fn width_of(letters: [Letter]) -> Int { letters.sum(letter => letter.width) }

// Returns the name if it fits, and otherwise as much of each end as fits in half of the room.
fn as_shown(name: [Letter], room: Int) -> Text {
  shown = name.map(letter => letter.shown)
  if width_of(name) <= room { return shown.join("") }
  counts = List.filled_by(name.size, index => index + 1)
  start = counts.count(count => 2 * width_of(name.first_items(count)) <= room)
  end = counts.count(count => 2 * width_of(name.last_items(count)) <= room - 1)
  "{shown.first_items(start).join("")}…{shown.last_items(end).join("")}"
}

test "any name is whole or has its middle cut out, wherever it's shown" (
  start: Letters,
  repeats: Repeats,
  end: Letters,
  columns: Columns,
) {
  set_time_limit(120s)
  name = List.filled(repeats, start).flat_map(letters => letters) + end
  var desk = desk_with_ports([name.map(letter => letter.text).join("")], columns)

  // The column titles and the borders show how much room there is.
  titles = desk.render().text().lines()[2].split_text("│").list()
  in_list = titles[1].cut_text(" Open").0.char_count()
  in_title = titles[3].char_count() - " Episodes of  ".size
  expect listed_names(edit desk, 1) == [as_shown(name, in_list)]
  expect desk.shows("╭ Episodes of {as_shown(name, in_title)} ")
  expect desk.shows(as_shown(name, columns))

  desk.press("/")
  expect desk.shows("│ {as_shown(name, min(columns, 50) - 5)} ")

  desk.press(escape)
  desk.press("\r\r")
  expect desk.shows("╭ Episode of {as_shown(name, columns - "╭ Episode of  ╮".char_count())} ")
  expect desk.shows(as_shown(name, columns))
}

test "a narrow header keeps its counts and the feed's state" {
  var desk = Desk.new(two_ports)
  desk.session.resize((40, 10))
  expect desk.shows("4 open  0 acknowledged") and desk.shows("live")
}

type Side = Int where 1 <= it <= 100
type Happening = key(u8) | report(u8) | resize(Side, Side)

test "any keys, frames and sizes leave something selected" (happenings: List<Happening>) {
  set_time_limit(120s)
  var desk = Desk.new(two_ports)
  for happening in happenings {
    match happening {
      :key(choice) => {
        events = desk.session.active_events()
        desk.session.send_event(events[Int(choice) % events.size])
      }
      :report(choice) => desk.receive("{Int(choice) / 4 * 200} eth{choice % 4 + 8} crc")
      :resize(columns, rows) => desk.session.resize((columns, rows))
    }

    _ = desk.render()
    expect match desk.app.port() {
      some(port) => desk.app.episode_row() < port.timeline.size
      none => desk.app.network.names.is_empty()
    }
  }
}
