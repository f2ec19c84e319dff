// episodes [--gap MS] FILE
//
// Reads error frames, and shows them on the terminal until the user quits.
import cli
import io
import screen_io { ScreenIo }
import terminal
import extra/term_ui as ui
import ./app { App }
import ./history { QuietGap }
import ./view

// Shows each port's line errors as episodes. Each line of FILE is TIME PORT KIND [DETAIL].
data Options {
  file: cli.File,
  gap: QuietGap = 5000,  // start a new episode after a silence of more than MS milliseconds
}

Options is cli.Cli { file as "FILE", gap as "-g --gap MS" }

// How long the program has to finish after a signal such as SIGTERM.
const time_to_stop = 5s

// Takes over the terminal, runs the view until it ends, and then puts the terminal back.
fn run_on_screen(edit app: App) -> ui.Ending {
  (ending, received) = terminal.full_screen(time_to_stop, screen => with ScreenIo = screen.io() {
    // `ui.run` would copy every frame of the capture at each key.
    ui.run_without_undo((edit provider) => with ui.View = edit provider { view.show(edit app) })
  })

  // If a signal stopped the program, it exits by that signal once main has returned.
  if received is some(signal) { Signals.exit_with_signal(signal) }
  ending
}

fn main() -> u8 {
  options = cli.read<Options>("episodes") catch e { return cli.report(e) }
  var app = App.new(options.gap)
  io.reader(options.file.path()).each_line(line => app.receive([line])) catch e {
    return io.report(1, "episodes: {e}")
  }

  ending = run_on_screen(edit app) catch e {
    return io.report(1, "episodes: can't use the terminal: {e}")
  }

  match ending {
    :quit => 0
    :interrupted => 130  // as a shell reports Ctrl-C
  }
}
