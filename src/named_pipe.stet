// Reads a named pipe from each of its writers in turn.
//
// A handle waits for a writer, and once its writers have gone, it only gives the end. So the pipe
// is opened again for each turn, and never left without a reader, which would lose what's in it.
import io
import streams { LineReader }
import system
import tasks

// A pipe that can't be opened again, as when it has been moved, is asked this often instead.
const time_between_tries = 50ms

const byte_order_mark = "\u{feff}"

// Returns false for anything else, even a pipe with no name that's reached through /dev/fd.
pub fn is_at(path: Path) -> Bool {
  if io.stat(path)?.kind != :pipe { return false }
  _ = io.real_path(path) catch io.Error { reason: :missing, .. } { return false }
  true
}

// Passes on each line until it's canceled. `pipe` is open on `path`, and hasn't been read.
pub fn each_line(path: Path, edit pipe: io.File, pass_on: fn(take List<u8>) -> Bool) {
  var read_size: Size = 0
  while not tasks.is_canceled() {
    read_turn(pipe, edit read_size, pass_on)
    next = reopen(path, pipe) catch _ { none }
    match take next {
      some(opened) => (pipe, read_size) = (opened, 0)
      none => _ = tasks.sleep(time_between_tries)
    }
  }
}

// Returns none if the name no longer leads to this pipe.
fn reopen(path: Path, pipe: io.File) -> io.File? {
  wanted = pipe.stat()

  // Just opening something else could disturb it.
  if not (try io.stat(path)).is_same_file(wanted) { return none }
  opened = io.open(path)
  if opened.stat().is_same_file(wanted) { opened } else { none }
}

// Reads until the pipe is empty and has no writer, which ends a line too.
fn read_turn(pipe: io.File, edit read_size: Size, pass_on: fn(take List<u8>) -> Bool) {
  var lines = LineReader.new(system.no_limit)
  loop {
    has_line = lines.next(() => pipe.next_at(edit read_size)) catch streams.LineTooLong(_) {
      fail pipe.error(:too_large)
    }

    if not has_line { return }
    whole = lines.line()
    line = if lines.number == 1 { whole.strip_prefix(byte_order_mark) else whole } else { whole }
    if not pass_on(line) { return }
  }
}
