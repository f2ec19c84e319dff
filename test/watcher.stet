// What the scripts in test/ and slow/ share. It has no main, so it isn't run as one of them.
import exec
import io
import net
import tasks
import unix
import extra/tui

// A shell line that's running on a terminal of its own. The built program is "$PROGRAM" there.
pub data Watcher {
  child: exec.Child,
  // The other end of that terminal.
  terminal: net.ConnId,
  // An emulator, which has been given all the output that `wait_for` has read.
  screen: tui.Pane,
}

pub fn Watcher.new(line: Str) -> Watcher {
  options = exec.Start {
    input: :terminal,
    output: :terminal,
    error: :terminal,
    rows: 24,
    columns: 80,
    input_permit: exec.any_input(),
  }

  // A shell that has started keeps the file that it opened, so the next Watcher can replace it.
  io.save("watched.sh", line)
  :started(child) = exec.start("sh watched.sh", options) else panic("it didn't start")
  terminal = Exec.stream(child, :input) else panic("it has no terminal")
  Watcher { child, terminal, screen: tui.Pane.new(80, 24, 0) }
}

pub fn Watcher.press(self, keys: Str) { @terminal.add(keys.bytes) }

pub fn Watcher.wait_for(edit self, text: Str) {
  while not @screen.frame(0).text().contains(text) {
    output = tasks.limit_waits(30s, () => @terminal.next()) catch _ { none }
    _ = @screen.push(output else panic("it didn't show {text}, but {@screen.frame(0).text()}"))
  }
}

// Runs a shell line elsewhere, such as one that feeds the program, and waits for `text`.
pub fn Watcher.after(edit self, line: Str, text: Str) {
  shell(line)
  @wait_for(text)
}

// Each step types some keys, and waits for some text to be on the screen.
pub fn Watcher.take_steps(edit self, steps: [(Str, Str)]) {
  for (keys, text) in steps {
    @press(keys)
    @wait_for(text)
  }
}

pub fn Watcher.quit(self) {
  @press("q")

  // Read to the end, since it can't end while the terminal's buffer is full.
  while tasks.limit_waits(10s, () => @terminal.next()) is not none {}
  if not @exits_with(0) { panic("it didn't end cleanly") }
}

// Waits for it to end.
pub fn Watcher.exits_with(self, code: Int) -> Bool {
  exec.wait_for_end(@child) is :exited(found) and found == code
}

pub fn Watcher.stop(self, signal: unix.SignalKind) { _ = exec.stop(@child, signal, 1s) }

// Starts the program by a shell line, takes the steps and quits.
pub fn play(line: Str, steps: [(Str, Str)]) {
  var console = Watcher.new(line)
  console.take_steps(steps)
  console.quit()
}

// Runs a shell line with no terminal. It has to succeed.
pub fn shell(line: Str) {
  io.save("line.sh", line)
  ran = exec.run("sh line.sh", timeout: 60s)
  if ran.output_if_ok() is none { panic("{line} failed") }
}
