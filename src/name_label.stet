// How a port's name is shown when there may not be room for it. A label would cut off its end,
// which is the part that says which cable it is.
import unicode
import extra/term_ui as ui
import extra/tui

// Shows a name on one row, in whatever room there is.
pub fn show(name: Str) {
  ui.with_size(height: :fixed(1), (columns, _) => ui.label(shortened(name, columns)))
}

// Returns the name if it fits in this many columns, and otherwise cuts out its middle.
pub fn shortened(name: Str, room: Int) -> Text {
  if tui.display_width(name) <= room { return name }
  if room <= 0 { return "" }

  // The ellipsis takes a column, and the start gets any odd one.
  start = start_within(name, room / 2)
  "{start}…{end_within(name[start.size..], (room - 1) / 2)}"
}

expect [7, 6, 5, 2, 1, 0, -3].map(room => shortened("abcdefg", room))
  == ["abcdefg", "abc…fg", "ab…fg", "a…", "…", "", ""]

expect shortened("港港港港港", 8) == "港港…港"

// These measure as tui draws, where a control character takes a column. `unicode.truncate` doesn't.
fn start_within(text: Str, room: Int) -> Str {
  var size = 0, width = 0
  for character in unicode.graphemes(text) {
    width += tui.display_width(character)
    if width > room { break }
    size += character.size
  }

  text[..size]
}

fn end_within(text: Str, room: Int) -> Str {
  var from: Size = text.size, width = 0
  while from > 0 {
    before = unicode.grapheme_start(text, from - 1)
    width += tui.display_width(text[before..from])
    if width > room { break }
    from = before
  }

  text[from..]
}
