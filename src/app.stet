// The console's state, and what the technician can do to it. It knows nothing about the screen.
import ./feed { Feed }

pub type App { pub readonly feed: Feed = Feed.new(), pub readonly frame_count: Size = 0 }

pub fn App.new() -> App { App {} }

pub fn App.receive(edit self, line: [u8]) {
  if @feed.read_line(line) is not none { @frame_count += 1 }
}
