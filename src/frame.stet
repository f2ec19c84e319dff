// An error frame, and the line of a capture that reports one.
import time

// Milliseconds since 1970 in UTC, within the years 0 to 9999 that RFC 3339 can write.
pub type Millis = Int where -62_167_219_200_000 <= it <= 253_402_300_799_999

pub data Frame {
  at: Millis,
  // These needn't be UTF-8. Replacing their bad bytes could mix up two frames.
  kind: List<u8>,
  detail: List<u8> = [],
  // How many identical frames of its port were read before it. Only a journal counts them.
  occurrence: Int = 0,
}

pub data Report { port_name: Text, frame: Frame }

pub table Problem | message: Str {
  too_short       | "expected TIME PORT KIND"
  bad_time        | "the time isn't milliseconds or RFC 3339"
  bad_port        | "the port's name isn't UTF-8"
  stray_return    | "a carriage return has no line feed after it"
}

const blank = ascii_set(" \t")

// A blank line or a comment, which are all that may be skipped without a warning.
pub spec fn is_ignored(line: [u8]) -> Bool {
  first = line.find_where(byte => not byte.is_space()) else return true
  line[first] == '#' and not runs_on(line)
}

// Returns true if a carriage return has text on both sides, so that this is really several lines.
spec fn runs_on(line: [u8]) -> Bool {
  any at in 0..line.size {
    line[at] == '\r'
      and (any before in 0..at { not line[before].is_space() })
      and (any after in at..line.size { not line[after].is_space() })
  }
}

// Reads `TIME PORT KIND [DETAIL]`. Returns none for a blank line or a comment.
pub fn parse(line: [u8]) -> Report? {
  claim (succeeds and result is none) == is_ignored(line)

  // No other line can hide in a comment or in a frame's text.
  claim if runs_on(line) { fails }

  content = line.trim()
  if content.has('\r') { fail Problem.stray_return }
  if content.is_empty() or content.starts_with("#") { return none }

  (stamp, after_stamp) = first_word(content)
  (name, after_name) = first_word(after_stamp)
  (kind, detail) = first_word(after_name)
  if kind.is_empty() { fail Problem.too_short }
  at = parse_time(stamp) else fail Problem.bad_time

  // Replacing a name's bad bytes could mix up two ports.
  port_name = name.utf8() else fail Problem.bad_port
  Report { port_name, frame: Frame { at, kind, detail } }
}

// Returns the first word, and what follows the blanks after it.
fn first_word(text: [u8]) -> ([u8], [u8]) {
  end = text.find_in(blank) else text.size
  (text[..end], text[text.skip(end, blank)..])
}

fn parse_time(stamp: [u8]) -> Millis? {
  if stamp.to_int() is some(number) { return Millis.of(number) }
  moment = try time.parse(stamp)
  Millis.of(moment.micros().floor_div(1000))
}
