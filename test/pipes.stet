// Gives the built program, PROGRAM, real pipes as FILE: named ones, which it reads from each writer
// in turn, and the others, which end.
import exec
import io
import net
import extra/tui
import ./run { play, quit, shell, start, wait_for }

const sample: [u8] = embed "../sample.log"

// A console that's reading the named pipe p.
data Watcher { child: exec.Child, terminal: net.ConnId, screen: tui.Pane }

fn Watcher.new(arguments: Str = "p") -> Watcher {
  shell("rm -f p; mkfifo p")
  io.save("watch.sh", "echo $$ > pid; exec \"$PROGRAM\" {arguments}")
  (child, terminal) = start("sh watch.sh")
  Watcher { child, terminal, screen: tui.Pane.new(80, 24, 0) }
}

// Runs a shell line that writes to the pipe, and waits for the screen to show `text`.
fn Watcher.after(edit self, line: Str, text: Str) {
  shell(line)
  wait_for(@terminal, edit @screen, text)
}

// In a second, it may use two of the hundred ticks that /proc counts.
fn expect_idle() {
  ticks = `$(awk '{ print $14 + $15 }' /proc/$(cat pid)/stat)`
  shell("was={ticks}; sleep 1; [ $(({ticks} - was)) -le 2 ]")
}

fn try_writers_in_turn() {
  var watcher = Watcher.new()
  watcher.after(
    `for n in 1 2 3; do echo "1000 eth$n crc" > p; done`,
    "3 ports  3 frames  gap 5000ms  live",
  )

  watcher.after("echo bad > p", "Skipped 1 bad line. Line 4:")
  watcher.after(`printf "1000 eth4 crc" > p`, "4 ports  4 frames  gap 5000ms  live")
  watcher.after(
    `awk 'BEGIN { for (n = 0; n < 100000; n++) print n, "many" n % 100, "crc" }' > p`,
    "100,004 frames  gap 5000ms  live",
  )

  expect_idle()
  quit(watcher.child, watcher.terminal)
}

fn try_pipes_that_end() {
  io.save("sample.log", sample)
  shell("rm -f p; mkfifo p")
  for line in [
    `cat sample.log | "$PROGRAM"`,
    `cat sample.log | "$PROGRAM" /dev/stdin`,
    `"$PROGRAM" <(cat sample.log)`,
    `cat sample.log > p & "$PROGRAM" < p`,
    `cat sample.log > p & "$PROGRAM" /dev/stdin < p`,
  ] {
    io.save("ends.sh", line)
    play("bash ends.sh", [("", "11 frames  gap 5000ms  ended")])
  }
}

fn main() {
  try_pipes_that_end()
  try_writers_in_turn()
}
