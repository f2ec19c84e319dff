// An opened episode: its list of frames, the row of kinds above that, and the text below.
import extra/term_ui as ui
import ./desk { Columns, Desk, down, escape, left, page_down, page_up, right, two_ports, up }
import ./feed { News }

test "Enter opens an episode, and Escape goes back to it" {
  var desk = Desk.new(two_ports)
  desk.press("n\r{each("\r", right)}{down}")
  expect desk.shows("open  2 frames in 1.000s: 2 crc")
  expect desk.selected() == "1970-01-01 00:00:01.000 +1.000s crc len=64"
  desk.press("a")
  expect desk.shows("ack  2 frames")
  desk.press(each(escape, left))
  expect desk.selected() == "ack 1970-01-01 00:00:00.000 1.000s 2"
}

test "an opened episode shows the frames that it gains" {
  var desk = Desk.new(two_ports)
  desk.press("n\r{down}\r")
  desk.receive("1500 eth10 runt")
  expect desk.shows("4 frames in 2.001s: 2 crc, 1 framing, 1 runt")
  expect desk.selected() == "1970-01-01 00:00:02.001 +501ms framing"
}

// Going through this many kinds at each key takes minutes, which is over a test's limit of time.
test "keys are prompt in an episode of many kinds" {
  counted = List.filled_by(100_000, n => "{n * 10} eth0 crc={n}\n").join("")
  var desk = Desk.new(counted + "5 eth0 runt\n".repeat(2))
  desk.press("\r\r")
  for _ in 0..1500 { desk.press(down) }
  expect desk.shows(
    "│open  100,002 frames in 16m39s: 2 runt, 1 crc=0, 1 crc=1, 1 crc=10, 1 crc=100"
  )
  expect desk.selected().ends_with(" crc=1498")
}

type Variety = rising_kinds | falling_kinds | repeated_kinds | details

fn varied_line(variety: Variety, n: Int) -> Text {
  said = match variety {
    :rising_kinds => "crc={n.zero_pad(6)}"
    :falling_kinds => "crc={999_999 - n}"
    :repeated_kinds => "crc={n % 30_000}"
    :details => "crc n={n}"
  }

  "{n * 10} eth0 {said}"
}

// So does going through this many frames at each key or each arrival, whatever that's for.
test "no key or arrival goes through a long episode, however its frames differ" {
  variety = each(Variety.all)
  var desk = Desk.new(List.filled_by(60_000, n => varied_line(variety, n)).join("\n"))
  desk.press("\r\r")
  keys: List<Str> = [down, page_down, "\x1b[F", up, page_up, "\x1b[H"]
  for n in 0..600 {
    desk.receive(varied_line(variety, 60_000 + n))
    desk.press(keys[n % keys.size])
  }

  expect desk.shows("│open  60,600 frames in 10m05s: ")
}

// There are few of these, so that kinds often repeat, and their counts tie and overtake.
table KindPart | bytes: [u8] {
  narrow       | "x".bytes
  wide         | "港".bytes
  accent       | "\u{301}".bytes
  invisible    | "\u{200b}".bytes
  control      | "\x07".bytes
  bad          | [0xfe]
  other_bad    | [0xff]
}

type KindParts = List<KindPart> where 1 <= it.size <= 2
type Batches = List<List<KindParts>> where it.size <= 6

test "the row above the frames is the list of all kinds, commonest first, cut as any label is" (
  batches: Batches,
  columns: Columns,
) {
  set_time_limit(120s)
  var desk = Desk.new("0 e x"), seen: List<Text> = ["x"]
  desk.press("\r\r")
  for batch in batches {
    kinds = batch.map(parts => parts.flat_map(part => copy part.bytes))
    desk.app.receive(kinds.map(kind => News.line(concat(["0 e ", kind]))))
    seen.append(kinds.map(kind => kind.utf8_lossy()))
    counted = Set.of(seen).keys().map(kind => (-seen.count(other => other == kind), kind))
    listed = counted.sorted().map(((count, kind)) => "{-count} {kind}").join(", ")
    whole = "open  {seen.size.with_noun("frame", "frames")} in 0ms: {listed}"
    for width in [Int(columns), 40, 1000] {
      var plain = ui.Session.new((width, 3))
      expected = plain.render((edit provider) => with ui.View = edit provider {
        ui.panel("", () => ui.label(whole, width: :fill))
      })

      desk.session.resize((width, 14))
      expect desk.render().text().lines()[2] == expected.text().lines()[1]
    }
  }
}

test "the selected frame's full text is under the list" {
  // These are too long for the table, so only the full text shows how they end.
  padding = "x".repeat(50)
  var desk = Desk.new("0 e crc {padding} alpha\n1 e runt {padding} beta")
  desk.press("\r\r")
  expect desk.shows("crc {padding} alpha") and not desk.shows("beta")
  desk.press(down)
  expect desk.shows("runt {padding} beta") and not desk.shows("alpha")
}

test "a frame's text gets four rows, and ends in an ellipsis if it's cut" {
  var desk = Desk.new("0 eth0 crc{" word".repeat(100)} end")
  desk.session.resize((80, 24))
  desk.press("\r\r")
  lines = desk.render().text().lines().map(line => Text(line.replace("│", "").trim()))
  bottom = lines.find_where(line => line.starts_with("╰")) else panic("it has no panel")
  rows = lines[bottom - 4..bottom]
  expect lines[bottom - 5].starts_with("──") and rows[0].starts_with("crc word")
  expect rows[3].ends_with("…") and not rows.any(row => row.contains("end"))
}

test "bytes that aren't UTF-8 are shown as replacement characters" {
  var desk = Desk.new("")
  desk.app.receive([:line(concat(["1 eth0 k", [0xfe], " a", [0xff]]))])
  desk.press("\r\r")
  expect desk.selected() == "1970-01-01 00:00:00.001 k\u{fffd} a\u{fffd}"
  expect desk.shows("1 frame in 0ms: 1 k\u{fffd}") and desk.shows("│k\u{fffd} a\u{fffd}")
}
