// These tests run the real main on a fake terminal. Time is simulated, so waiting takes no time.
import exec { FakeExec, FakeStreams, Script, Scripts }
import file_details
import sockets { FakeSignals }
import system { FakeDisk, FakeEnv, FakeLog, FakeStdin, FakeStdout }
import unix { FakeTerminal }
import extra/tui
import ../test/sample { sample_log }
import ./screen { Arrival, Arrivals, Key, Model, Route, expect_same }
import ./screen_text { counts_in, screen_after, squeezed }
import ./terminal_log { Glass, Record, SlowScreen }
import ./words

fn disk_with_capture() -> FakeDisk {
  var disk = FakeDisk.new()
  disk.files["errors.log"] = copy "1000 eth0 crc\r\n3000 eth0 crc\n9000 eth0 framing".bytes
  disk
}

with Env = FakeEnv { vars: Map(), arguments: ["errors.log"] },
  Exec, Scripts = FakeExec.new(),
  Net = FakeStreams.new(),
  Fs, Disk, FileInfo, FileControl = disk_with_capture(),
  Log = FakeLog.new(),
  Signals = FakeSignals.new(),
  Stdin = FakeStdin { input: [], stays_open: true },
  Stdout, Console = FakeStdout.new(),
  Terminal = FakeTerminal.new()

// Returns what was on the screen just before the program left it.
fn last_screen() -> Text { screen_after(Stdout.out.cut_bytes("\x1b[?1049l").0) }

test "q quits, and the terminal is put back" {
  // If the q were lost, the program would rightly keep running.
  run_as_written()
  Stdin.after(2s, "q")
  expect main() == 0 and Terminal.mode is :normal
  expect last_screen().contains("3 frames")
}

test "Ctrl-C isn't a success" {
  run_as_written()
  Stdin.after(1s, "\x03")
  expect main() == 130
}

test "the terminal is put back after SIGTERM" {
  run_as_written()  // If the signal were lost, the program would rightly keep running.
  Signals.after(1s, :term)
  _ = main()
  expect Terminal.mode is :normal and Signals.exit_signal == :term
}

test "it ends if the keyboard goes away" {
  run_as_written()
  Stdin.stays_open = false
  expect main() == 130 and Terminal.mode is :normal
}

test "Esc alone, an arrow that comes in pieces, a click and a paste all work during a feed" {
  run_as_written()
  var feed = steady_feed(1000)
  feed.steps[0] = :stdout("0 alpha crc\n")
  pipe_in(feed)
  (first, second, expected) = each(
    ("/", "\x1b", "Episodes of alpha"),
    ("\x1b[", "B", "Episodes of eth0"),
    ("\x1b[<0;3;5M", "\x1b[<0;3;5m", "Episodes of eth0"),
    ("/\x1b[200~et", "h\x1b[201~\r", "Episodes of eth0"),
  )

  Stdin.after(100ms, first)
  Stdin.after(130ms, second)
  Stdin.after(300ms, "q")
  expect main() == 0 and last_screen().contains(expected) and frame_count(last_screen()) > 250
  expect Stdout.out.contains("\x1b[?1000h") and Stdout.out.contains("\x1b[?1000l")
}

test "the screen follows a resize" {
  run_as_written()
  Terminal.after(1s, 60, 20)
  Signals.after(1s, :winch)
  Stdin.after(2s, "q")
  expect main() == 0
  expect last_screen().lines()[1].trim_end().char_count() == 60
}

test "Ctrl-L and coming back from Ctrl-Z send the whole screen again" {
  run_as_written()

  // The q is meant for the shell.
  (keys, screens_left) = each(("\x0c", 1), ("\x1aq", 2))
  Stdin.after(1s, keys)
  Stdin.after(2s, "\x03")
  expect main() == 130
  output = Stdout.out.utf8_lossy()
  expect output.count("Episodes of eth0") == 2 and output.count("\x1b[?1049l") == screens_left
}

test "it says so if there's no terminal" {
  Terminal.attached = false
  expect main() == 1 and Log.lines.any(line => line.contains("can't use the terminal"))
}

test "it says so if the capture is missing" {
  Fs.files.clear()
  expect main() == 1 and Log.lines.any(line => line.contains("no such file"))
}

test "--gap sets the quiet gap, which is otherwise five seconds" {
  run_as_written()
  (gap, expected) =
    each(("", "2 open"), ("--gap=6000", "1 open"), ("--gap=0", "3 open"), ("-g0", "3 open"))
  if gap != "" { Env.arguments.push(gap) }
  Stdin.after(1s, "q")
  expect main() == 0 and last_screen().contains(expected)
}

test "a gap that isn't a count of milliseconds is refused" {
  run_as_written()
  Env.arguments.push(each("--gap=-1", "--gap=soon"))
  expect main() == 2
}

test "a second FILE is refused" {
  run_as_written()
  Env.arguments.push("errors.log")
  expect main() == 2
}

fn pipe_in(feed: Script) {
  Env.arguments.clear()
  Terminal.has_piped_input = true
  Exec.standard_input = feed
}

test "keys work while a live feed arrives, and a line may come in pieces" {
  run_as_written()
  pipe_in(Script {
    steps: [:stdout("0 eth0 crc\n60000 et"), :sleep(2s), :stdout("h0 crc\n"), :sleep(1h)],
  })

  Stdin.after(1s, "\ra")
  Stdin.after(3s, "q")
  expect main() == 0 and Terminal.mode is :normal
  expect last_screen().contains("1 open  1 acknowledged") and last_screen().contains("live")
}

test "keys that race with frames act on what was chosen" {
  // Each burst is due at the same moment as a key, and moves the chosen port and episode down.
  pipe_in(Script {
    steps: [
      :stdout("0 m crc\n60000 m crc\n0 x crc\n"),
      :sleep(20s),
      :stdout("0 a crc\n-60000 m crc\nnoon\n30000 m crc\n"),
      :sleep(20s),
      :stdout("0 b crc\n0 w crc\n60000 x crc\n0 z crc\n"),
    ],
  })

  Stdin.after(10s, "\r\x1b[B")
  Stdin.after(20s, "a")
  Stdin.after(30s, "nd")
  Stdin.after(40s, "y")
  Stdin.after(50s, "/m\r")
  Stdin.after(1m, "q")
  expect simulate(only: [], () => main()) == 0
  screen = last_screen()
  expect screen.contains("ack   1970-01-01 00:01:00.000")
  expect screen.contains("Skipped 1 bad line. Line 6:")

  // If x's last frame came after its removal, x is back with just that frame.
  (ports, open) = if screen.contains("│x ") { (6, 8) } else { (5, 7) }
  expect screen.contains("{open} open  1 acknowledged")
  expect screen.contains("{ports} ports  {open + 1} frames")
}

// Returns each screen that was drawn, in order.
fn drawn_screens() -> List<Text> {
  var pane = tui.Pane.new(80, 24, 0)
  Stdout.out.utf8_lossy().split_text("\x1b[?2026l").map(update => {
    _ = pane.push(update.bytes)
    pane.frame(0).text()
  })
}

// The first key is pressed once `capture` has been drawn, and `late` arrives just after it. The
// second key follows 5 ms later, which is before the next redraw, or else well after that.
fn press_around(capture: Str, first_key: Str, late: Str, second_key: Str, is_drawn: Bool) -> Text {
  pipe_in(Script { steps: [:stdout(capture), :sleep(1002ms), :stdout(late), :sleep(1h)] })
  Env.arguments = ["--gap", "1000"]
  Stdin.after(1s, first_key)
  Stdin.after(if is_drawn { 2s } else { 1007ms }, second_key)
  Stdin.after(3s, "q")
  expect main() == 0
  squeezed(last_screen())
}

const two_episodes = "0 eth0 crc\n2000 eth0 crc\n"

test "a doesn't reach another episode through a frame that hasn't been drawn" {
  run_as_written()
  (is_drawn, counts, state) =
    each((false, "1 open 0 acknowledged", "open"), (true, "0 open 1 acknowledged", "ack"))
  screen = press_around(two_episodes, "\r", "1000 eth0 crc\n", "a", is_drawn)
  expect screen.starts_with(counts) and screen.contains("{state} 1970-01-01 00:00:00.000 2.000s 3")
}

test "a frame that hadn't been drawn before a reopens its own episode, and no other" {
  run_as_written()
  (late, counts, state) = each(
    ("500 eth0 framing\n", "2 open 0 acknowledged", "open"),
    ("60000 eth0 crc\n", "2 open 1 acknowledged", "ack"),
  )

  screen = press_around(two_episodes, "\r", late, "a", is_drawn: false)
  expect screen.starts_with("{counts} 1 port 3 frames")
  expect screen.contains("{state} 1970-01-01 00:00:00.000")
}

test "a frame that hadn't been drawn before y brings its port back" {
  run_as_written()
  screen = press_around("0 eth0 crc\n", "d", "60000 eth0 crc\n", "y", is_drawn: false)
  expect screen.starts_with("1 open 0 acknowledged 1 port 1 frame ")
  expect screen.contains("open 1970-01-01 00:01:00.000")
}

test "y removes a frame that was drawn while it asked" {
  run_as_written()
  screen = press_around("0 eth0 crc\n", "d", "60000 eth0 crc\n", "y", is_drawn: true)
  expect drawn_screens().any(drawn => drawn.contains("2 episodes and 2 frames"))
  expect screen.starts_with("0 open 0 acknowledged 0 ports 0 frames")
}

test "E leaves open a frame that came after it, whether or not that was drawn before Enter" {
  run_as_written()
  screen = press_around(two_episodes, "Ecable", "60000 eth0 crc\n", "\r", each(false, true))
  expect screen.starts_with("1 open 2 acknowledged")
  expect screen.contains("open 1970-01-01 00:01:00.000")
}

// eth0 gets a frame every millisecond, stamped 0, 1, 2 and so on.
fn steady_feed(count: Size) -> Script {
  var feed = Script {}
  for at in 0..count { feed.steps.append([:stdout("{at} eth0 crc\n"), :sleep(1ms)]) }
  feed
}

// Returns the number of frames in the header.
fn frame_count(screen: Str) -> Int {
  header = screen.lines()[0].cut_text(" frame").0
  header.words().last()?.replace(",", "").to_int() else panic("the header has no count")
}

test "a port that never goes quiet is removed at once, and keeps the frames that weren't drawn" {
  run_as_written()
  pipe_in(steady_feed(3000))
  Env.arguments = ["--gap", "1000"]
  Stdin.after(2s, "d")
  Stdin.after(2010ms, "y")
  Stdin.after(4s, "q")
  expect main() == 0
  asking = drawn_screens().filter(drawn => drawn.contains("Remove this port?"))
  removed = frame_count(asking.last() else panic("it never asked"))
  screen = squeezed(last_screen())
  expect removed > 1900 and screen.starts_with("1 open 0 acknowledged 1 port")
  expect screen.contains(
    "open {words.timestamp(removed)} {words.length(2999 - removed)} {(3000 - removed).with_commas()}"
  )
}

// These pauses fall on both sides of the time between two redraws.
type Pause = Int where 0 <= it <= 24
type Happening = arrive(Arrival) | press(Key) | go(Route)
type Happenings = List<(Pause, Happening)> where it.size <= 24

// Sends each line or key in its turn, without waiting for the console, and then lets it catch up.
fn act_out(happenings: [(Pause, Happening)], typing: tasks.Notify) {
  var sender = Model.new()
  for (pause, happening) in happenings {
    if pause > 0 { _ = tasks.sleep(Duration.from_ms(pause)) }
    match happening {
      :arrive(one) => expect queue.put(inbox, :line(sender.arrive(one).into_bytes()))
      :press(key) => Glass.press([key])
      :go(route) => Glass.press(route.keys())
    }

    typing.wake_all()
  }

  _ = tasks.sleep(10s)
}

test "keys act on what was drawn, and the other frames count as arriving after them" (
  capture: Arrivals,
  later: Happenings,
) {
  set_time_limit(120s)
  run_as_written()
  happenings = capture.map(one => (Pause(0), Happening.arrive(one))) + later
  arrivals = happenings.filter_map(((_, happening)) => {
    if happening is :arrive(one) { some(one) } else { none }
  })

  typing = tasks.Notify.new()
  with Inbox = Queue<News>.new(max_unread_lines), Glass = Record.new(14 + arrivals.size) {
    with ScreenIo = SlowScreen { delay: each(0ms, 10ms, 1s), typing } {
      _ = tasks.race(() => console.run(App.new(1000)), () => act_out(happenings, typing))
    }

    // Only the header tells the model when frames have come.
    var model = Model.new(), arrived = 0
    for entry in Glass.log() {
      match entry {
        :taken(keys) => for key in keys { model.press(key) }
        :drawn(shown) => {
          count = frame_count(shown.text()) - model.frame_count()
          model.arrive_together(arrivals[arrived..arrived + count])
          arrived += count
          expect_same(shown, model)
        }
      }
    }

    expect arrived == arrivals.size
  }
}

test "frames appear while a key is held down, even in a dialog" {
  run_as_written()
  pipe_in(steady_feed(300))
  (first_key, held) = each(("\r", "a"), ("d", "x"), ("/", "\x7f"), ("\re", "x"), ("E", "x"))
  Stdin.after(50ms, first_key)
  for at in 51..250 { Stdin.after(Duration.from_ms(at), held) }
  Stdin.after(250ms, "\x03")
  expect main() == 130 and frame_count(last_screen()) > 225
}

test "the screen stays up when the feed ends, and a flood loses nothing" {
  run_as_written()
  count = max_unread_lines + 500
  pipe_in(Script { steps: [:stdout("0 e c\n".repeat(count))] })
  Env.arguments.push("-")
  Stdin.after(1m, "q")
  expect main() == 0
  expect last_screen().contains("{count.with_commas()} frames  gap 5000ms  ended")
}

test "a byte-order mark and a very long line are read, and a cut-off line is reported" {
  run_as_written()
  Fs.files["errors.log"] = concat(["\u{feff}0 e crc\r\n1 e crc {"x".repeat(200_000)}\r\n\r\n2 e"])
  Stdin.after(1s, "q")
  expect main() == 0 and last_screen().contains("2 frames")
  expect last_screen().contains("Skipped 1 bad line. Line 4: expected TIME PORT KIND")
}

test "any whole number that starts a line is taken for milliseconds" {
  run_as_written()
  hour = "1799316000 eth0 crc\n1799317800 eth0 crc\n1799319600 eth0 crc\n"
  Fs.files["errors.log"] = concat([hour, "12 packets captured\n"])
  Stdin.after(1s, "q")
  expect main() == 0
  screen = squeezed(last_screen())
  expect counts_in(screen) == "2 open 0 acknowledged 2 ports 4 frames"
  expect screen.contains("│eth0 1 0 ││open 1970-01-21 19:48:36.000 3.600s 3 │ │packets 1 0 │")
  expect not screen.contains("Skipped")
}

test "a capture with only bad lines has no errors, and a warning" {
  run_as_written()
  Fs.files["errors.log"] = concat(["Jan 7 10:00:00 link down\n".repeat(3)])
  Stdin.after(1s, "q")
  expect main() == 0
  screen = last_screen()
  expect screen.contains("No port has any errors.")
  expect screen.contains("Skipped 3 bad lines. Line 1: the time isn't milliseconds or RFC 3339")
}

test "README.md's example of a file shows the sample capture" {
  run_as_written()
  Fs.files["sample.log"] = sample_log
  Env.arguments = ["sample.log"]
  Stdin.after(1s, "q")
  expect main() == 0 and not last_screen().contains("Skipped")
  expect last_screen().contains("5 open") and last_screen().contains("3 ports  11 frames")
}

test "README.md's example of a live feed shows it too" {
  run_as_written()
  pipe_in(Script { steps: [:stdout(sample_log.utf8_lossy()), :sleep(1h)] })
  Env.arguments = ["--gap", "500"]
  Stdin.after(1s, "q")
  expect main() == 0 and last_screen().contains("7 open")
  expect last_screen().contains("3 ports  11 frames  gap 500ms  live")
}

test "a capture whose lines end in a carriage return alone isn't passed off as clean" {
  run_as_written()
  Fs.files["errors.log"] =
    each(sample_log.replace("\n", "\r"), concat(["0 e crc len=64\r9000 e crc len=64\r"]))
  Stdin.after(1s, "q")
  expect main() == 0 and last_screen().contains("Skipped 1 bad line. Line 1:")
}

test "input that can't be read is reported on the screen and at the end" {
  run_as_written()
  io.make_folders("captures")
  Env.arguments = ["captures"]
  Stdin.after(1s, "q")
  expect main() == 1 and last_screen().contains("Can't read any more")
  expect Log.lines.any(line => line.contains("folder"))
}

test "it doesn't read frames from the keyboard" {
  Env.arguments.clear()
  expect main() == 2
}

test "every kind of device is refused before anything is opened, and no other kind of file is" {
  run_as_written()
  kind = each(system.FileKind.all)
  found = file_details.metadata("errors.log", true) else panic("it's missing")
  FileInfo.stat.answer_next(:ok(unix.Metadata { ..found, kind }))
  Env.arguments.append(each([], ["--journal", "j"]))
  Stdin.after(1s, "q")
  is_device = kind is :char_device | :block_device
  expect main() == if is_device { 2 } else { 0 }
  expect Disk.open.calls.is_empty() == is_device
  expect Log.lines.any(line => line.contains("pipe a feed in")) == is_device
}
