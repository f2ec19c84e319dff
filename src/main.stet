// episodes [--gap MS] [--journal JOURNAL] [FILE]
//
// Reads error frames in one task, and shows them on the terminal in another, until the user quits.
import cli
import io
import queue { Queue }
import screen_io { ScreenIo }
import tasks
import terminal
import extra/term_ui as ui
import ./app { App }
import ./console { Inbox, inbox }
import ./feed { News }
import ./history { QuietGap }
import ./input { Input }
import ./journal { Journal }
import ./journal_file { Refusal }

// Shows each port's line errors as episodes. It reads FILE, or else a live feed on standard input.
// Each line is a frame: TIME PORT KIND [DETAIL].
data Options {
  file: cli.FileOrDash?,
  gap: QuietGap = 5000,  // start a new episode after a silence of more than MS milliseconds
  journal: cli.File?,    // keep acknowledgements, notes and removals in JOURNAL, from run to run
}

Options is cli.Cli {
  file as "FILE", gap as "-g --gap MS", journal as "--journal JOURNAL"
}

// How long the program has to finish after a signal such as SIGTERM.
const time_to_stop = 5s

// The reader waits once it's this many lines ahead, so that a flood can't hold up the keys.
const max_unread_lines = 20_000

// Puts each line in the inbox, and then how the input ended. If reading failed, returns why. It
// only returns once it's canceled, since the screen stays up after the input has ended.
fn read_input(edit source: Input) -> io.Error? {
  var failure: io.Error? = none
  source.each_line(line => queue.put(inbox, :line(line))) catch e { failure = e }
  if tasks.is_canceled() { return none }

  _ = queue.put(inbox, if failure is some(e) { :failed("{e}") } else { :ended })
  _ = tasks.sleep(forever)
  failure
}

// A task can't change what it captures, so the console's is lent this. It takes the journal out,
// and leaves how it ended.
type LentToConsole { journal: Journal?, ending: ui.Ending = :interrupted }

// Takes over the terminal, runs the console while the input is read, and puts the terminal back.
fn run_on_screen(edit source: Input, gap: QuietGap, take journal: Journal?) -> ui.Ending {
  var lent = LentToConsole { journal }, failure: io.Error? = none
  (ending, received) = terminal.full_screen(time_to_stop, screen => {
    with ScreenIo = screen.io(), Inbox = Queue<News>.new(max_unread_lines) {
      failure = tasks.cancel_when_with(
        edit lent,
        () => read_input(edit source),
        (edit own) => { own.ending = console.run(App.new(gap, own.journal.take())) },
      )
    }

    lent.ending
  })

  // If a signal stopped the program, it exits by that signal once main has returned.
  if received is some(signal) { Signals.exit_with_signal(signal) }
  if failure is some(e) { fail e }
  ending
}

fn open_journal(journal_path: Path?, capture: Path?) -> Journal? {
  path = try journal_path

  // An empty capture would pass for a new journal.
  if io.is_same_file(path, capture else "/dev/stdin") { fail Refusal.is_capture }
  journal.open(path)
}

fn run(path: Path?, gap: QuietGap, journal_path: Path?) -> ui.Ending {
  // The capture comes first, so that a new journal can't take the place of a missing one.
  capture = path.map(named => input.open(named))

  // The journal is compared with standard input, so it's opened before that's the keyboard.
  journal = open_journal(journal_path, path)
  var source = input.switch_to_keyboard(capture)
  run_on_screen(edit source, gap, journal)
}

// Says why the input isn't to be read, if it isn't. Reading the keyboard would take the console's
// keys, and only its owner knows how another device has to be set so as not to lose or echo bytes.
fn objection_to(capture: Path?) -> LogLine? {
  advice: LogLine = "name a capture FILE, or pipe a feed in"
  match capture {
    none if Terminal.is_terminal(:input) => advice
    some(path) if io.stat(path)?.kind is some(:char_device | :block_device) => {
      "a device can't be read as FILE: {advice}"
    }
    else => none
  }
}

fn main() -> u8 {
  options = cli.read<Options>("episodes") catch e { return cli.report(e) }
  capture = options.file?.path()
  objection = objection_to(capture) catch e { return io.report(1, "episodes: {e}") }
  if objection is some(reason) { return cli.report(cli.invalid("episodes", reason)) }

  ending = run(capture, options.gap, options.journal?.path()) catch e {
    return match e {
      io.Error(problem) => io.report(1, "episodes: {problem}")
      Refusal(reason) => io.report(1, "episodes: can't use the journal: {reason}")
      else => io.report(1, "episodes: can't use the terminal: {e}")
    }
  }

  match ending {
    :quit => 0
    :interrupted => 130  // as a shell reports Ctrl-C
  }
}
