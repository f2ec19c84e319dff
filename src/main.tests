// These tests run the real main on a fake terminal. Time is simulated, so waiting takes no time.
import exec { FakeExec, FakeStreams, Script, Scripts }
import sockets { FakeSignals }
import system { FakeDisk, FakeEnv, FakeLog, FakeStdin, FakeStdout }
import unix { FakeTerminal }
import extra/tui

fn disk_with_capture() -> FakeDisk {
  var disk = FakeDisk.new()
  disk.files["errors.log"] = copy "1000 eth0 crc\r\n3000 eth0 crc\n9000 eth0 framing".bytes
  disk
}

with Env = FakeEnv { vars: Map(), arguments: ["errors.log"] },
  Exec, Scripts = FakeExec.new(),
  Net = FakeStreams.new(),
  Fs, Disk = disk_with_capture(),
  Log = FakeLog.new(),
  Signals = FakeSignals.new(),
  Stdin = FakeStdin { input: [], stays_open: true },
  Stdout, Console = FakeStdout.new(),
  Terminal = FakeTerminal.new()

// Returns what was on the screen just before the program left it.
fn last_screen() -> Text {
  var pane = tui.Pane.new(80, 24, 0)
  _ = pane.push(Stdout.out.cut_bytes("\x1b[?1049l").0)
  pane.frame(0).text()
}

test "q quits, and the terminal is put back" {
  // If the q were lost, the program would rightly keep running.
  run_as_written()
  Stdin.after(2s, "q")
  expect main() == 0 and Terminal.mode is :normal
  expect last_screen().contains("3 frames")
}

test "Ctrl-C isn't a success" {
  run_as_written()
  Stdin.after(1s, "\x03")
  expect main() == 130
}

test "the terminal is put back after SIGTERM" {
  run_as_written()  // If the signal were lost, the program would rightly keep running.
  Signals.after(1s, :term)
  _ = main()
  expect Terminal.mode is :normal and Signals.exit_signal == :term
}

test "it says so if there's no terminal" {
  Terminal.attached = false
  expect main() == 1 and Log.lines.any(line => line.contains("can't use the terminal"))
}

test "it says so if the capture is missing" {
  Fs.files.clear()
  expect main() == 1 and Log.lines.any(line => line.contains("no such file"))
}

test "--gap sets the quiet gap, which is otherwise five seconds" {
  run_as_written()
  (gap, expected) =
    each(("", "2 open"), ("--gap=6000", "1 open"), ("--gap=0", "3 open"), ("-g0", "3 open"))
  if gap != "" { Env.arguments.push(gap) }
  Stdin.after(1s, "q")
  expect main() == 0 and last_screen().contains(expected)
}

test "a gap that isn't a count of milliseconds is refused" {
  run_as_written()
  Env.arguments.push(each("--gap=-1", "--gap=soon"))
  expect main() == 2
}

fn pipe_in(feed: Script) {
  Env.arguments.clear()
  Terminal.has_piped_input = true
  Exec.standard_input = feed
}

test "keys work while a live feed arrives, and a line may come in pieces" {
  run_as_written()
  pipe_in(Script {
    steps: [:stdout("0 eth0 crc\n60000 et"), :sleep(2s), :stdout("h0 crc\n"), :sleep(1h)],
  })

  Stdin.after(1s, "\ra")
  Stdin.after(3s, "q")
  expect main() == 0 and Terminal.mode is :normal
  expect last_screen().contains("1 open  1 acknowledged") and last_screen().contains("live")
}

test "keys that race with frames act on what was chosen" {
  // Each burst is due at the same moment as a key, and moves the chosen port and episode down.
  pipe_in(Script {
    steps: [
      :stdout("0 m crc\n60000 m crc\n0 x crc\n"),
      :sleep(20s),
      :stdout("0 a crc\n-60000 m crc\nnoon\n30000 m crc\n"),
      :sleep(20s),
      :stdout("0 b crc\n0 w crc\n60000 x crc\n0 z crc\n"),
    ],
  })

  Stdin.after(10s, "\r\x1b[B")
  Stdin.after(20s, "a")
  Stdin.after(30s, "nd")
  Stdin.after(40s, "y")
  Stdin.after(50s, "/m\r")
  Stdin.after(1m, "q")
  expect simulate(only: [], () => main()) == 0
  screen = last_screen()
  expect screen.contains("ack   1970-01-01 00:01:00.000")
  expect screen.contains("Skipped 1 bad line. Line 6:")

  // If x's last frame came after its removal, x is back with just that frame.
  (ports, open) = if screen.contains("│x ") { (6, 8) } else { (5, 7) }
  expect screen.contains("{open} open  1 acknowledged")
  expect screen.contains("{ports} ports  {open + 1} frames")
}

test "the screen stays up when the feed ends, and a flood loses nothing" {
  run_as_written()
  count = max_unread_lines + 500
  pipe_in(Script { steps: [:stdout("0 e c\n".repeat(count))] })
  Env.arguments.push("-")
  Stdin.after(1m, "q")
  expect main() == 0
  expect last_screen().contains("{count.with_commas()} frames  gap 5000ms  ended")
}

test "a byte-order mark and a very long line are read, and a cut-off line is reported" {
  run_as_written()
  Fs.files["errors.log"] = concat(["\u{feff}0 e crc\r\n1 e crc {"x".repeat(200_000)}\r\n\r\n2 e"])
  Stdin.after(1s, "q")
  expect main() == 0 and last_screen().contains("2 frames")
  expect last_screen().contains("Skipped 1 bad line. Line 4: expected TIME PORT KIND")
}

const sample_capture: [u8] = embed "../sample.log"

test "README.md's first example shows the sample capture" {
  run_as_written()
  Fs.files["sample.log"] = sample_capture
  Env.arguments = ["sample.log"]
  Stdin.after(1s, "q")
  expect main() == 0 and not last_screen().contains("Skipped")
  expect last_screen().contains("5 open") and last_screen().contains("3 ports  11 frames")
}

test "README.md's second example shows it as a live feed" {
  run_as_written()
  pipe_in(Script { steps: [:stdout(sample_capture.utf8_lossy()), :sleep(1h)] })
  Env.arguments = ["--gap", "500"]
  Stdin.after(1s, "q")
  expect main() == 0 and last_screen().contains("7 open")
  expect last_screen().contains("3 ports  11 frames  gap 500ms  live")
}

test "a capture whose lines end in a carriage return alone isn't passed off as clean" {
  run_as_written()
  Fs.files["errors.log"] =
    each(sample_capture.replace("\n", "\r"), concat(["0 e crc len=64\r9000 e crc len=64\r"]))
  Stdin.after(1s, "q")
  expect main() == 0 and last_screen().contains("Skipped 1 bad line. Line 1:")
}

test "input that can't be read is reported on the screen and at the end" {
  run_as_written()
  io.make_folders("captures")
  Env.arguments = ["captures"]
  Stdin.after(1s, "q")
  expect main() == 1 and last_screen().contains("Can't read any more")
  expect Log.lines.any(line => line.contains("folder"))
}

test "it doesn't read frames from the keyboard" {
  Env.arguments.clear()
  expect main() == 2
}
