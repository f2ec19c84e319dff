// Types into the built program, PROGRAM, on a terminal of its own, and checks what it draws. It
// covers what the fakes can't: a million frames, with a journal too, a real lock, a real pipe
// beside a real keyboard, that keyboard's names and a serial line.
import io
import tasks
import ./sample { sample_log }
import ./watcher { Watcher, play, shell }

// Runs a shell line that names a device as the capture. It has to be refused before the screen
// opens, and leave the terminal's modes alone.
fn expect_refused(line: Str) {
  refused = Watcher.new("was=$(stty -g)\n{line}\necho \"exit $?\"\n[ \"$(stty -g)\" = \"$was\" ]")
  var output = List<u8>()
  while tasks.limit_waits(10s, () => refused.terminal.next()) is some(more) {
    output.extend(more)
    if output.has('\x1b') { panic("{line} opened the screen") }
  }

  if not output.contains("name a capture FILE, or pipe a feed in")
      or not output.contains("exit 2") {
    panic("{line} printed {output.utf8_lossy()}")
  }

  if not refused.exits_with(0) { panic("{line} changed the terminal's modes") }
}

// One port has a single episode, newest frame first, and 490 others have 2,000 episodes each. The
// build that scripts get rechecks a whole IdMap at each addition, so no one port has them all.
fn large_capture() -> Text {
  var capture = ""
  for index in 0..20_000 { capture.add("{20_000 - index} flaky crc\n") }
  for index in 0..980_000 { capture.add("{index * 20} eth{index % 490} framing\n") }
  capture
}

// Whatever it's called and wherever standard input comes from, the keyboard isn't a capture.
fn try_names_of_keyboard() {
  for name in ["-", "/dev/stdin", "/dev/fd/0"] {
    for input in ["", "< /dev/tty"] { expect_refused("\"$PROGRAM\" {name} {input}") }
  }

  for name in [
    "/dev/tty", "/dev/../dev/tty", "$own", "/dev/stdout", "/dev/stderr", "alias", "link",
  ] {
    for feed in ["", "echo 0 eth0 crc |", "< /dev/null", "< /dev/tty"] {
      links = "own=$(tty); ln -sf /dev/tty alias; ln -sf $own link"
      expect_refused("{links}; {feed} \"$PROGRAM\" {name}")
    }
  }
}

// Another terminal stands for a serial line, with its default settings. `serial` is a link to it.
fn start_serial_line() -> Watcher {
  var serial = Watcher.new("ln -sf $(tty) serial; printf ready; exec sleep 60")
  serial.wait_for("ready")
  serial
}

fn try_other_devices() {
  serial = start_serial_line()
  serial.press("waiting\n")
  for name in ["$(readlink serial)", "serial", "/dev/null"] {
    for feed in ["", "echo |"] {
      expect_refused("{feed} \"$PROGRAM\" --journal unmade {name}")
    }
  }

  shell(`[ ! -e unmade ] && [ "$(head -n 1 serial)" = waiting ]`)
  serial.stop(:term)
}

const readme: [u8] = embed "../README.md"

// Follows README.md's first or second pair of commands for a serial line.
fn try_serial_line(pair: Size, line_ending: Str) {
  serial = start_serial_line()
  given = readme.utf8_lossy().replace("out/main", `"$PROGRAM"`)
  commands = given.lines().filter(line => line.contains("/dev/ttyUSB0"))[2 * pair..2 * pair + 2]
  var console = Watcher.new(commands.join("\n").replace("/dev/ttyUSB0", "serial"))
  console.wait_for("live")
  for line in ["1000 eth0 crc", "2000 eth1 crc \x15", "3000 eth2 crc"] {
    serial.press("{line}{line_ending}")
  }

  console.wait_for("3 ports  3 frames  gap 5000ms  live")

  // No other byte is taken for a key either.
  noise = List.filled_by(128, byte => u8(byte)).filter(byte => byte is not '\r' | '\n')
  for byte in noise { serial.press("4000 eth3 crc {Char(byte)}{line_ending}") }
  console.wait_for("4 ports  129 frames  gap 5000ms  live")
  sent_back = tasks.limit_waits(200ms, () => serial.terminal.next()) catch _ { none }
  if sent_back is not none { panic("something was sent back") }
  serial.stop(:term)
  console.stop(:term)
}

fn expect_journal_refused(arguments: Str, reason: Str) {
  var refused = Watcher.new("\"$PROGRAM\" --journal {arguments}; echo \"exit $?\"")
  refused.wait_for(reason)
  refused.wait_for("exit 1")
}

// The journal gets every frame of large.log, and the console that wrote it is killed.
fn try_journal() {
  line = `exec "$PROGRAM" --journal journal large.log`
  var console = Watcher.new(line)
  console.wait_for("491 ports  1,000,000 frames")

  // From the top of the list, this removes every port but flaky.
  console.press("\x1b[H{"dy".repeat(490)}\reloose\r")
  console.wait_for("Note: loose")
  expect_journal_refused("journal large.log", "another console is using it")
  console.stop(:kill)

  play(line, [
    ("", "Left out 980,000 removed frames."),
    ("", "0 open  1 acknowledged"),
    ("\r\r", "ack*  20,000 frames"),
    ("", "Note: loose"),
  ])

  io.save("empty.log", "")
  expect_journal_refused("empty.log < empty.log", "it's the capture")
  expect_journal_refused("/dev/null large.log", "a device")
}

// A real disk's times have to tell a journal that's written over from one that's only read.
fn try_journal_in_use(meanwhile: Str, expected: Str) {
  io.save("two.log", "0 eth0 crc\n0 eth1 crc\n")
  shell("rm -f j k linked")
  play(`exec "$PROGRAM" --journal k two.log`, [("", "2 frames"), ("Eoptic\r", "Note: optic")])
  var console = Watcher.new(`exec "$PROGRAM" --journal j two.log`)
  console.take_steps([("", "2 frames"), ("Ecable\r", "Note: cable")])
  shell("sleep 0.1; {meanwhile}")
  console.press("nEpatch\r")
  console.wait_for(expected)
  console.quit()
}

fn try_moved_journal() {
  io.save("sample.log", sample_log)
  shell("rm -f j")
  var console = Watcher.new(`exec "$PROGRAM" --journal j sample.log`)
  console.wait_for("ended")
  shell("mv j away")
  console.take_steps([
    ("Ecable\r", "Not saved: it has changed since it was read"),
    ("", "5 open  0 acknowledged"),
    // The box has closed, and the next one starts empty.
    ("Enew", "│ new "),
    ("\r\r\r", "Episode of Gi1/0/7"),
  ])

  console.quit()
}

fn try_capture_that_grows() {
  io.save("copy.log", sample_log)
  var console = Watcher.new(`exec "$PROGRAM" copy.log`)
  console.wait_for("ended")
  shell("echo 1 late crc >> copy.log; sleep 0.2")
  console.take_steps([
    ("\r\r", "Episode of Gi1/0/7"),
    ("", "3 ports  11 frames  gap 5000ms  ended"),
  ])
  console.quit()
}

fn main() {
  io.save("large.log", large_capture())
  play(`exec "$PROGRAM" large.log`, [
    ("", "491 ports  1,000,000 frames"),
    ("/flky\r", "Episodes of flaky"),
    ("\r\r", "20,000 frames in 19.999s: 20,000 crc"),
    ("a", "980,000 open  1 acknowledged"),
    ("\x1b[Ddy", "980,000 open  0 acknowledged"),
  ])

  try_journal()
  try_journal_in_use("cp k j", "Not saved:")
  try_journal_in_use("touch -r j k; cp -p k j", "Not saved:")
  try_journal_in_use("cp j backup; ln j linked", "0 open  2 acknowledged")
  try_moved_journal()
  try_capture_that_grows()

  // The feed keeps its pipe open with blank lines, until the program has gone.
  live = `(echo 0 eth0 crc; while sleep 0.1 && echo; do :; done) | "$PROGRAM"`
  play(live, [("", "1 frame  gap 5000ms  live"), ("\ra", "0 open  1 acknowledged")])

  // Standard input isn't the keyboard here either, though a file is named.
  io.save("small.log", "0 eth0 crc\n")
  for line in [
    `echo small.log | xargs "$PROGRAM"`,
    `echo 1 other crc | "$PROGRAM" small.log`,
    `cat small.log | "$PROGRAM" /dev/stdin`,
  ] {
    play(line, [("", "1 frame  gap 5000ms  ended"), ("\r\r", "Episode of eth0")])
  }

  shell(`"$PROGRAM" --help > help && grep -qxF 'usage: episodes [options] [FILE]' help`)
  try_names_of_keyboard()
  try_other_devices()
  try_serial_line(0, "\r\n")
  try_serial_line(1, "\r")
}
