// Reads the parts of a screen back from its text, however that was drawn.
import extra/tui

// Returns what a terminal of 80 columns by 24 rows shows after this output.
pub fn screen_after(output: [u8]) -> Text {
  var pane = tui.Pane.new(80, 24, 0)
  _ = pane.push(output)
  pane.frame(0).text()
}

// Returns the words, with single spaces between them.
pub fn squeezed(text: Str) -> Text { text.words().map(word => Text(word)).join(" ") }

// Returns the header's counts of episodes, ports and frames.
pub fn counts_in(screen: Str) -> Text { squeezed(screen.lines()[0].cut_text("gap").0) }

// Returns the state of each of the selected port's episodes. Their rows are those with a date in
// January, which is when all of the tests' frames are from.
pub fn states_in(screen: Str) -> Text {
  rows = screen.lines().filter_map(line => line.split_text("││").get(1))
  rows.filter(row => row.contains("-01-")).map(row => row.cut(' ').0).join(" ")
}
