// What the screen shows, and what each key does.
import extra/term_ui as ui
import extra/tui { Style }
import ./app { App }
import ./feed { Feed }
import ./network { Network }

const open_style = Style { color: :red, bold: true }
const warning_style = Style { color: :yellow }

// This runs several times for each key, so it changes the state only in a handler.
pub fn show(app: App) {
  header(app.network)
  ui.spacer()
  feed_warnings(app.feed)
  if ui.is_pressed(:char('q'), help: "quit") { ui.quit() }
  ui.key_help()
}

fn header(network: Network) {
  ui.row(gap: 2, () => {
    ui.label("{network.episode_count().with_commas()} open", style: open_style)
    ui.spacer()
    ports = network.names.size.with_noun("port", "ports")
    frames = network.frame_count().with_noun("frame", "frames")
    ui.label("{ports}  {frames}  gap {network.gap}ms", style: ui.theme().muted)
  })
}

fn feed_warnings(feed: Feed) {
  if feed.first_bad_line is some(bad) {
    count = feed.bad_line_count.with_noun("bad line", "bad lines")
    ui.label("Skipped {count}. Line {bad.number}: {bad.problem.message}", style: warning_style)
  }
}
