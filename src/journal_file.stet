// The journal's file: a list of records that only grows, and that one console has to itself.
//
// It has a title line, and then a line for each record: SIZE CHECKSUM BASE64. Each checksum covers
// the earlier records too. A line's LF isn't written until the rest of it is on the disk, so a
// crash can only spoil what follows the last LF, and anything wrong before that is damage.
import codec
import crc
import file_details
import io
import system { FileTime }

const title = "episodes journal 1"
const size_digits = 16
const checksum_digits = 8
const prefix_size = size_digits + 1 + checksum_digits + 1

pub type Refusal = in_use | is_capture | not_a_journal | damaged(line_number: Size)

pub Refusal is Shown {
  fn text(self) -> LogLine {
    match self {
      :in_use => "another console is using it"
      :is_capture => "it's the capture"
      :not_a_journal => "it isn't a journal"
      :damaged(line_number) => "line {line_number} is damaged"
    }
  }
}

// A write changes both. A program can put `modified` back, but not `changed`.
data Times { modified: FileTime, changed: FileTime }

fn times_of(file: io.File) -> Times {
  details = file_details.metadata_of(file)
  Times { modified: details.modified, changed: details.changed }
}

pub type JournalFile {
  // This holds the lock for as long as the console runs.
  log: io.Appender,
  // Where the last finished line ends.
  end: Size = 0,
  checksum: u32 = 0,
  may_have_unfinished_line: Bool = true,
  // A checksum of every byte up to `end`, and the file's times when it last had just those.
  digest: u32 = 0,
  times: Times,
}
  claim @may_have_unfinished_line or @end == @log.size

// Passes each record to `replay`, which returns false if it can't read one. A missing or empty file
// becomes a new journal, and a file that's refused is left as it was.
pub fn open(path: Path, replay: fn([u8]) -> Bool) -> JournalFile {
  log = io.open_appender(path, wait: 0s) catch io.Error { reason: :busy, .. } {
    fail Refusal.in_use
  }

  var file = JournalFile { times: times_of(log.file), log }
  if file.has_title() {
    file.read_records(replay)

    // The last console may have been killed before its last sync.
    file.log.sync()
  } else {
    file.add_line(title.bytes)
  }

  file
}

// Returns false if the file is empty, or a crash cut its title short.
fn JournalFile.has_title(self) -> Bool {
  expected = concat([title, "\n"])
  found = @log.file.read_exact(0, min(@log.size, expected.size)) else fail @log.file.error(:changed)
  if found == expected { return true }
  if @log.size > expected.size { fail Refusal.not_a_journal }
  for at, byte in found {
    if byte != expected[at] and byte != 0 { fail Refusal.not_a_journal }
  }

  false
}

fn JournalFile.read_records(edit self, replay: fn([u8]) -> Bool) {
  @end = title.size + 1
  @digest = with_line(0, title.bytes)
  var reader = @log.file.reader(at: @end), line_number = 1
  while reader.read_until('\n') is some(line) {
    line_number += 1
    if @end + line.size == @log.size {
      if not could_be_unfinished(line) { fail Refusal.damaged(line_number) }
      return
    }

    body = line.slice(prefix_size, line.size) else fail Refusal.damaged(line_number)
    @checksum = crc.crc32c(@checksum, body)
    if not line.starts_with(prefix(body.size, @checksum)) { fail Refusal.damaged(line_number) }
    record = codec.from_base64(body) else fail Refusal.damaged(line_number)
    if not replay(record) { fail Refusal.damaged(line_number) }
    @end += line.size + 1
    @digest = with_line(@digest, line)
  }
}

fn with_line(digest: u32, line: [u8]) -> u32 { crc.crc32c(crc.crc32c(digest, line), "\n") }

fn prefix(size: Size, checksum: u32) -> Text {
  "{size.hex(size_digits)} {Int(checksum).hex(checksum_digits)} "
}

// A crash leaves the start of one line, and a power cut may leave zeros for any of it, or for its
// LF.
fn could_be_unfinished(line: [u8]) -> Bool {
  digits = line.first_items(size_digits)
  if not digits.all(byte => byte == 0 or byte.to_digit(16) is not none) { return false }
  if digits.size < size_digits or digits.has(0) { return true }
  size = digits.parse_digits(16) else return false
  body = line.strip_suffix([0]) else line
  body.size - prefix_size <= size
}

// Returns once the record is on the disk. If it fails, the record doesn't count.
pub fn JournalFile.add(edit self, record: [u8]) {
  claim if succeeds { @end > old @end and @log.synced_size == @end }

  body = codec.base64(record)
  checksum = crc.crc32c(@checksum, body.bytes)
  @add_line(concat([prefix(body.size, checksum), body]))
  @checksum = checksum
}

fn JournalFile.add_line(edit self, line: [u8]) {
  // The file ends with this line and its LF, just after the last finished one, and it's all synced.
  claim if succeeds {
    @end == old @end + line.size + 1 and @log.size == @end and @log.synced_size == @end
  }

  @fail_if_written_over()
  if @may_have_unfinished_line { @cut_unfinished_line() }
  @may_have_unfinished_line = true
  {
    @log.add(line)
    @times = times_of(@log.file)
    @log.sync()
    @fail_if_written_over()
    @log.add("\n")
    @times = times_of(@log.file)
    @log.sync()
  } catch e {
    // The LF may have been written even so. If this cut fails too, the next line tries it again.
    @cut_unfinished_line() catch _ {}
    fail e
  }

  @end = @log.size
  @digest = with_line(@digest, line)
  @may_have_unfinished_line = false
}

// Once it has written, the appender only notices a change of size or name. New times needn't mean
// new bytes, as after a failed save or a new hard link, so then it's the bytes that decide.
fn JournalFile.fail_if_written_over(self) {
  if times_of(@log.file) == @times { return }
  var found: u32 = 0
  @log.file.read_with(max_bytes: @end, piece => { found = crc.crc32c(found, piece) })
  if found != @digest { fail @log.file.error(:changed) }
}

fn JournalFile.cut_unfinished_line(edit self) {
  proved require @may_have_unfinished_line

  @log.cut_to(@end)

  // Without this sync, a power cut could mix that line with the next one.
  @log.sync()
}
