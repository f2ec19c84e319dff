// How times are written on the screen.
import time
import ./frame { Millis }

// Writes a time in UTC, as in 2027-01-07 10:00:00.250.
pub fn timestamp(at: Millis) -> Text {
  time.format_ms(Moment.from_ms(at)).replace("T", " ").trim_suffix("Z")
}

expect timestamp(1_799_316_000_250) == "2027-01-07 10:00:00.250"
expect timestamp(-62_167_219_200_000) == "0000-01-01 00:00:00.000"
expect timestamp(253_402_300_799_999) == "9999-12-31 23:59:59.999"

// Writes a number of milliseconds, such as 250ms, 1.500s or 2h05m. From a minute up, it's rounded
// down to two units.
pub fn length(ms: Int) -> Text {
  (seconds, minutes, hours) = (ms / 1000, ms / 60_000, ms / 3_600_000)
  if seconds == 0 { return "{ms}ms" }
  if minutes == 0 { return "{seconds}.{(ms % 1000).zero_pad(3)}s" }
  if hours == 0 { return "{minutes}m{(seconds % 60).zero_pad(2)}s" }
  if hours < 24 { return "{hours}h{(minutes % 60).zero_pad(2)}m" }
  "{hours / 24}d{(hours % 24).zero_pad(2)}h"
}

expect [0, 999, 1000, 59_999].map(length) == ["0ms", "999ms", "1.000s", "59.999s"]

expect [60_000, 3_599_999, 3_600_000, 86_400_000].map(length)
  == ["1m00s", "59m59s", "1h00m", "1d00h"]
