// How far the input has been read, and which of its lines were no good.
import ./frame { Problem, Report }

pub data BadLine { number: Size, problem: Problem }

pub type Feed {
  line_count: Size = 0,
  pub readonly bad_line_count: Size = 0,
  pub readonly first_bad_line: BadLine? = none,
}

pub fn Feed.new() -> Feed { Feed {} }

// Returns what the next line reports. A bad line is counted, and doesn't stop the feed.
pub fn Feed.read_line(edit self, line: [u8]) -> Report? {
  @line_count += 1
  frame.parse(line) catch problem {
    @bad_line_count += 1
    if @first_bad_line is none { @first_bad_line = BadLine { number: @line_count, problem } }
    none
  }
}
