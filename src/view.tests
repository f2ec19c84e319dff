// A Session runs the view with no terminal.

type Desk { app: App, session: ui.Session }

fn Desk.new(capture: Str) -> Desk {
  var desk = Desk { app: App.new(1000), session: ui.Session.new((80, 14)) }
  desk.receive(capture)
  desk
}

fn Desk.receive(edit self, lines: Str) {
  for line in lines.lines() { @app.receive(line) }
  _ = @render()
}

fn Desk.render(edit self) -> tui.Frame {
  @session.render((edit provider) => with ui.View = edit provider { show(@app) })
}

fn Desk.shows(edit self, text: Str) -> Bool { @render().text().contains(text) }

const sample = """
  0 eth10 crc
  1000 eth10 crc len=64
  1500 eth2 framing
  2001 eth10 framing
  9000 eth10 crc
  """

test "the header counts the episodes of every port" {
  var desk = Desk.new(sample)
  expect desk.shows("4 open") and desk.shows("2 ports  5 frames  gap 1000ms")
}

test "bad lines are counted, and the first is explained" {
  var desk = Desk.new("# comment\n1 eth0 crc\nnoon eth0 crc\n2 eth0\n3 eth0 crc")
  expect desk.shows("2 frames")
  expect desk.shows("Skipped 2 bad lines. Line 3: the time isn't milliseconds or RFC 3339")
}
