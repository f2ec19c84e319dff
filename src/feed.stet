// How far the input has been read, and which of its lines were no good.
import ./frame { Problem, Report }

// What the task that reads the input has to tell.
pub type News = line(List<u8>) | ended | failed(Text)

pub type State = reading | ended | failed(Text)

pub data BadLine { number: Size, problem: Problem }

pub type Feed {
  pub readonly state: State = :reading,
  line_count: Size = 0,
  pub readonly bad_line_count: Size = 0,
  pub readonly first_bad_line: BadLine? = none,
}
  // The screen warns whenever there's a first bad line.
  claim (@first_bad_line is none) == (@bad_line_count == 0)

// Returns true for a line that has to be either kept as a frame or counted as bad.
pub spec fn must_count(news: News) -> Bool { news is :line(line) and not frame.is_ignored(line) }

pub fn Feed.new() -> Feed { Feed {} }

// Returns the frame that the news reports, if any.
pub fn Feed.receive(edit self, news: News) -> Report? {
  claim @bad_line_count == old @bad_line_count + Int(must_count(news) and result is none)
  claim result is none or must_count(news)
  claim if news is :line(line) and frame.parse(line) returns parsed { result == parsed }
  claim @state == match news {
    :line(_) => old @state
    :ended => State.ended
    :failed(reason) => State.failed(reason)
  }

  match news {
    :line(line) => return @read_line(line)
    :ended => @state = :ended
    :failed(reason) => @state = :failed(reason)
  }

  none
}

// A bad line is counted, and doesn't stop the feed.
fn Feed.read_line(edit self, line: [u8]) -> Report? {
  @line_count += 1
  frame.parse(line) catch problem {
    @bad_line_count += 1
    if @first_bad_line is none { @first_bad_line = BadLine { number: @line_count, problem } }
    none
  }
}
