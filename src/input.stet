// Where the lines come from: a file, a pipe or standard input.
//
// It's set up in two steps, since the screen needs the keyboard as its standard input. `open` comes
// first, while a path such as /dev/stdin still leads to what was piped in. `switch_to_keyboard`
// comes next, and only what it returns can be read. By then such a path leads to the keyboard, and
// no longer to a pipe. That's why standard input ends with its first writer, even if its pipe has a
// name, while a pipe that was given by its own name is read from each writer in turn.
import io
import terminal
import ./named_pipe

pub type Capture =
  // The reader stops at the size that the file had when it was opened. It needs the file kept open.
  | file(io.File, io.Reader)
  | pipe(Path, io.File)

pub type Input = capture(Capture) | standard_input(terminal.OriginalInput)

pub fn open(path: Path) -> Capture {
  file = io.open(path)
  if file.stat().kind is :pipe { return :pipe(path, file) }
  reader = file.reader()
  :file(file, reader)
}

// Makes the keyboard standard input. With no capture, the lines come from what that was before.
pub fn switch_to_keyboard(take capture: Capture?) -> Input {
  opened = take capture else return :standard_input(terminal.take_over_input())

  // Standard input may be redirected even so.
  if not Terminal.is_terminal(:input) { _ = terminal.take_over_input() }
  :capture(opened)
}

// Passes on each line until the input ends, or the task is canceled and `pass_on` returns false.
pub fn Input.each_line(edit self, pass_on: fn(take List<u8>) -> Bool) {
  match edit self {
    :capture(:file(_, reader)) => read_to_end(edit reader, pass_on)
    :capture(:pipe(path, pipe)) => if named_pipe.is_at(path) {
      named_pipe.each_line(path, edit pipe, pass_on)
    } else {
      var reader = pipe.reader()
      read_to_end(edit reader, pass_on)
    }
    :standard_input(original) => with Stdin = original {
      var reader = io.stdin()
      read_to_end(edit reader, pass_on)
    }
  }
}

fn read_to_end(edit reader: io.Reader, pass_on: fn(take List<u8>) -> Bool) {
  while reader.read_line() is some(line) and pass_on(line) {}
}
