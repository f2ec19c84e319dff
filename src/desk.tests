// A Desk runs the view with no terminal, and with a quiet gap of one second.
import extra/term_ui as ui
import extra/tui
import ./app { App }
import ./feed { News }
import ./journal { Journal }
import ./screen_text { counts_in, squeezed, states_in }
import ./view

pub const up = "\x1b[A"
pub const down = "\x1b[B"
pub const right = "\x1b[C"
pub const left = "\x1b[D"
pub const page_up = "\x1b[5~"
pub const page_down = "\x1b[6~"
pub const escape = "\x1b"

// A capture in which eth2 has one episode, and eth10 has three.
pub const two_ports = """
  0 eth10 crc
  1000 eth10 crc len=64
  1500 eth2 framing
  2001 eth10 framing
  9000 eth10 crc
  """

// The widths that tests with generated input try.
pub type Columns = Int where 40 <= it <= 130

pub data Desk { app: App, session: ui.Session }

pub fn Desk.new(capture: Str, take journal: Journal? = none) -> Desk {
  var desk = Desk { app: App.new(1000, journal), session: ui.Session.new((80, 14)) }
  desk.receive(capture)
  desk
}

pub fn Desk.receive(edit self, lines: Str) {
  @app.receive(lines.lines().map(line => News.line(copy line.bytes)))
  _ = @render()
}

pub fn Desk.render(edit self) -> tui.Frame {
  @session.render((edit provider) => with ui.View = edit provider { view.show(edit @app) })
}

pub fn Desk.press(edit self, keys: Str) {
  @session.send_keys(keys, uses_alt: false)
  _ = @render()
}

// Returns the selected row of the list that has the focus, with single spaces between its cells.
pub fn Desk.selected(edit self) -> Text { squeezed(ui.highlighted_text(@render())) }

pub fn Desk.shows(edit self, text: Str) -> Bool { @render().text().contains(text) }

pub fn Desk.counts(edit self) -> Text { counts_in(@render().text()) }

pub fn Desk.states(edit self) -> Text { states_in(@render().text()) }

// Returns the rows between the lists and the key help.
pub fn Desk.rows_under_lists(edit self) -> List<Text> {
  under = @render().text().split_text("╯\n").last() else panic("the screen is empty")
  rows = under.lines().map(row => Text(row.trim_end()))
  copy rows[..rows.find_where(row => row.contains("a ack")) else panic("it has no key help")]
}
