// The journal's file: a list of records that only grows, and that one console has to itself.
//
// It has a title line, and then a line for each record: SIZE CHECKSUM BASE64. Each checksum covers
// the earlier records too. A line's LF isn't written until the rest of it is on the disk, so a
// crash can only spoil what follows the last LF, and anything wrong before that is damage.
import codec
import crc
import file_details
import io
import system { FileTime }

const title = "episodes journal 1"
const size_digits = 16
const checksum_digits = 8
const prefix_size = size_digits + 1 + checksum_digits + 1

pub type Refusal = in_use | is_capture | not_a_journal | damaged(line_number: Size)

pub Refusal is Shown {
  fn text(self) -> LogLine {
    match self {
      :in_use => "another console is using it"
      :is_capture => "it's the capture"
      :not_a_journal => "it isn't a journal"
      :damaged(line_number) => "line {line_number} is damaged"
    }
  }
}

// A write changes both. A program can put `modified` back, but not `changed`.
data Times { modified: FileTime, changed: FileTime }

fn times_of(file: io.File) -> Times {
  details = file_details.metadata_of(file)
  Times { modified: details.modified, changed: details.changed }
}

pub type JournalFile {
  // This holds the lock for as long as the console runs.
  log: io.Appender,
  // Where the last finished line ends.
  end: Size = 0,
  may_have_unfinished_line: Bool = true,
  // This covers the records so far. Each line stores it, so that the next start can find damage.
  records_checksum: u32 = 0,
  // This covers every byte up to `end`, and is never stored. It tells this run whether the file has
  // been written over.
  file_checksum: u32 = 0,
  // The file's times when it was opened, or just after this run last added to it.
  times: Times,
}
  claim @may_have_unfinished_line or @end == @log.size

// Passes each record to `replay`, which returns false if it can't read one. A missing or empty file
// becomes a new journal, and a file that's refused is left as it was.
pub fn open(path: Path, replay: fn([u8]) -> Bool) -> JournalFile {
  log = io.open_appender(path, wait: 0s) catch io.Error { reason: :busy, .. } {
    fail Refusal.in_use
  }

  var file = JournalFile { times: times_of(log.file), log }
  match file.read_title() {
    :whole => {
      file.read_records(replay)

      // The last console may have been killed before its last sync.
      file.log.sync()
    }
    :unfinished => file.add_line(title.bytes)
    :something_else => fail Refusal.not_a_journal
  }

  file
}

// A title is unfinished if the file is empty, or a crash came while it was being written.
type Title = whole | unfinished | something_else

fn JournalFile.read_title(self) -> Title {
  expected = concat([title, "\n"])
  found = @log.file.read_exact(0, min(@log.size, expected.size)) else fail @log.file.error(:changed)
  if found == expected { return :whole }

  // No record is added until the title is on the disk.
  if @log.size > expected.size { return :something_else }

  // A power cut can leave zeros for any bytes that weren't synced yet.
  for at, byte in found {
    if byte != expected[at] and byte != 0 { return :something_else }
  }

  :unfinished
}

fn JournalFile.read_records(edit self, replay: fn([u8]) -> Bool) {
  @end = title.size + 1
  @file_checksum = with_line(0, title.bytes)
  var reader = @log.file.reader(at: @end), line_number = 1
  while reader.read_until('\n') is some(line) {
    line_number += 1
    if @end + line.size == @log.size {
      if not could_be_unfinished(line) { fail Refusal.damaged(line_number) }
      return
    }

    body = line.slice(prefix_size, line.size) else fail Refusal.damaged(line_number)
    @records_checksum = crc.crc32c(@records_checksum, body)
    if not line.starts_with(prefix(body.size, @records_checksum)) {
      fail Refusal.damaged(line_number)
    }

    record = codec.from_base64(body) else fail Refusal.damaged(line_number)
    if not replay(record) { fail Refusal.damaged(line_number) }
    @end += line.size + 1
    @file_checksum = with_line(@file_checksum, line)
  }
}

fn with_line(checksum: u32, line: [u8]) -> u32 { crc.crc32c(crc.crc32c(checksum, line), "\n") }

fn prefix(size: Size, checksum: u32) -> Text {
  "{size.hex(size_digits)} {Int(checksum).hex(checksum_digits)} "
}

// A crash leaves the start of one line, and a power cut may leave zeros for any of it, or for its
// LF.
fn could_be_unfinished(line: [u8]) -> Bool {
  digits = line.first_items(size_digits)
  if not digits.all(byte => byte == 0 or byte.to_digit(16) is not none) { return false }
  if digits.size < size_digits or digits.has(0) { return true }
  size = digits.parse_digits(16) else return false
  body = line.strip_suffix([0]) else line
  body.size - prefix_size <= size
}

// Returns once the record is on the disk. If it fails, the record doesn't count.
pub fn JournalFile.add(edit self, record: [u8]) {
  claim if succeeds { @end > old @end and @log.synced_size == @end }

  body = codec.base64(record)
  checksum = crc.crc32c(@records_checksum, body.bytes)
  @add_line(concat([prefix(body.size, checksum), body]))
  @records_checksum = checksum
}

fn JournalFile.add_line(edit self, line: [u8]) {
  // The file ends with this line and its LF, just after the last finished one, and it's all synced.
  claim if succeeds {
    @end == old @end + line.size + 1 and @log.size == @end and @log.synced_size == @end
  }

  // A file that another program has written over mustn't be cut or added to.
  @fail_if_written_over()
  if @may_have_unfinished_line { @cut_unfinished_line() }
  @may_have_unfinished_line = true
  {
    @write_and_sync(line)

    // A sync takes long enough for that to happen meanwhile, and until its LF the line can still be
    // given up.
    @fail_if_written_over()
    @write_and_sync("\n")
  } catch e {
    // The LF may have been written even so. If this cut fails too, the next line tries it again.
    @cut_unfinished_line() catch _ {}
    fail e
  }

  @end = @log.size
  @file_checksum = with_line(@file_checksum, line)
  @may_have_unfinished_line = false
}

// Each write moves the file's times. Unless they're noted again, the next check reads the whole
// file. They're noted before the sync, so that another program's write during it isn't taken for
// ours.
fn JournalFile.write_and_sync(edit self, piece: [u8]) {
  proved require @may_have_unfinished_line

  @log.add(piece)
  @times = times_of(@log.file)
  @log.sync()
}

// Once it has written, the appender only notices a change of size or name. New times needn't mean
// new bytes, as after a failed save or a new hard link, so then it's the bytes that decide.
fn JournalFile.fail_if_written_over(self) {
  if times_of(@log.file) == @times { return }
  var found: u32 = 0
  @log.file.read_with(max_bytes: @end, piece => { found = crc.crc32c(found, piece) })
  if found != @file_checksum { fail @log.file.error(:changed) }
}

fn JournalFile.cut_unfinished_line(edit self) {
  proved require @may_have_unfinished_line

  @log.cut_to(@end)

  // Without this sync, a power cut could mix that line with the next one.
  @log.sync()
}
