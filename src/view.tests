// The header, the warnings, and moving among ports and episodes.
import ./desk { Desk, down, escape, left, page_down, page_up, right, two_ports, up }
import ./frame { Problem }
import ./screen_text { squeezed }

test "the header counts the episodes of every port" {
  var desk = Desk.new(two_ports)
  expect desk.shows("4 open") and desk.shows("2 ports  5 frames  gap 1000ms")
}

test "a narrow header keeps its counts and the feed's state" {
  var desk = Desk.new(two_ports)
  desk.session.resize((40, 10))
  expect desk.shows("4 open  0 acknowledged") and desk.shows("live")
}

test "bad lines are counted, and the first is explained" {
  var desk = Desk.new("# comment\n1 eth0 crc\nnoon eth0 crc\n2 eth0\n3 eth0 crc")
  expect desk.shows("2 frames")
  expect desk.shows("Skipped 2 bad lines. Line 3: the time isn't milliseconds or RFC 3339")
}

// A new kind of problem won't compile until it has a line here.
fn line_with(problem: Problem) -> List<u8> {
  match problem {
    :too_short => concat(["1 eth0"])
    :bad_time => concat(["noon eth0 crc"])
    :bad_port => concat(["1 eth", [0xff], " crc"])
    :stray_return => concat(["1 eth0 crc\r2 eth0 crc"])
  }
}

test "every kind of bad line is reported, on every screen" {
  (capture, keys) = each(("", ""), (two_ports, ""), (two_ports, "\r\r"), (two_ports, "dydy"))
  var desk = Desk.new(capture)
  desk.press(keys)
  problem = each(Problem.all)
  desk.app.receive([:line(line_with(problem))])
  expect desk.shows("Skipped 1 bad line. Line {capture.lines().size + 1}: {problem.message}")
}

test "a failed feed says why, and a small screen still shows both warnings" {
  var desk = Desk.new("{two_ports}\nnoon")
  desk.press(each("", "\r\r"))
  desk.app.receive([:failed("it broke")])
  desk.session.resize(each((80, 14), (40, 8)))
  expect desk.render().text().lines()[0].ends_with("failed")
  expect desk.shows("Can't read any more: it broke") and desk.shows("Skipped 1 bad line.")
}

test "an empty capture says so, whatever is pressed" {
  var desk = Desk.new("")
  desk.press("np\r{down}")
  expect desk.shows("No port has any errors.") and desk.shows("0 open")
}

test "the columns are titled" {
  var desk = Desk.new(two_ports)
  titles = desk.render().text().lines()[2].replace("│", " ")
  expect squeezed(titles) == "Port Open Ack State Start (UTC) Length Frames"
}

test "q quits from each list" {
  var desk = Desk.new(two_ports)
  desk.press(each("", "\r", "\r\r", "dydy"))
  desk.press("q")
  expect desk.session.has_quit()
}

test "the arrows move between ports and episodes" {
  var desk = Desk.new(two_ports)
  expect desk.selected() == "eth2 1 0"
  desk.press(down)
  expect desk.selected() == "eth10 3 0"
  desk.press(each("\r", "\t", right))
  expect desk.selected() == "open 1970-01-01 00:00:00.000 1.000s 2"
  desk.press(down)
  expect desk.selected() == "open 1970-01-01 00:00:02.001 0ms 1"
  desk.press(each(escape, "\t", left))
  desk.press(up)
  expect desk.selected() == "eth2 1 0" and desk.shows("Episodes of eth2")
}

test "n and p change the port from either list, and stop at the ends" {
  var desk = Desk.new(two_ports)
  desk.press(each("", right))
  desk.press("pp")
  expect desk.shows("Episodes of eth2")
  desk.press("nn")
  expect desk.shows("Episodes of eth10")
}

test "the selection stays on its episode as ports and episodes appear and join" {
  var desk = Desk.new(two_ports)
  desk.press("n{right}{down}")
  desk.receive("5 eth1 crc\n-5000 eth10 crc")
  expect desk.shows("Episodes of eth10") and desk.selected() == "open 1970-01-01 00:00:02.001 0ms 1"
  desk.receive("1500 eth10 crc")
  expect desk.selected() == "open 1970-01-01 00:00:00.000 2.001s 4"
}

test "the selection stays in sight in a list that's longer than the screen" {
  var desk = Desk.new(List.filled_by(50, row => "{row * 2000} e crc").join("\n"))
  desk.press("\r{page_down}")
  chosen = desk.selected()
  expect chosen.starts_with("open") and not chosen.contains("00:00:00")
  desk.receive(List.filled_by(50, row => "{-2000 - row * 2000} e crc").join("\n"))
  expect desk.selected() == chosen
  desk.press("a")
  expect desk.selected() == chosen.replace("open", "ack")
  desk.press(page_up)
  expect desk.selected() == "open 1970-01-01 00:00:00.000 0ms 1"
}

test "a capture can't send control characters to the terminal" {
  var desk = Desk.new("1 e\x1b[2J k\x07 d\x1b]0;title")
  desk.press(each("", "\r\r"))
  expect desk.shows("of e?[2J") and not desk.shows(escape) and not desk.shows("\x07")
}

type Side = Int where 1 <= it <= 100
type Happening = key(u8) | report(u8) | resize(Side, Side)

test "any keys, frames and sizes leave something selected" (happenings: List<Happening>) {
  set_time_limit(120s)
  var desk = Desk.new(two_ports)
  for happening in happenings {
    match happening {
      :key(choice) => {
        events = desk.session.active_events()
        desk.session.send_event(events[Int(choice) % events.size])
      }
      :report(choice) => desk.receive("{Int(choice) / 4 * 200} eth{choice % 4 + 8} crc")
      :resize(columns, rows) => desk.session.resize((columns, rows))
    }

    _ = desk.render()
    expect match desk.app.port() {
      some(port) => desk.app.episode_row() < port.timeline.size
      none => desk.app.network.names.is_empty()
    }
  }
}
