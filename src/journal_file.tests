import file_details
import system { FakeDisk }
import tasks

with Fs, Disk, FileInfo, FileControl = FakeDisk.new()

fn records(path: Path = "j") -> List<Text> {
  var found = List<Text>()
  _ = open(path, record => {
    found.push(record.utf8_lossy())
    true
  })

  found
}

fn add_all(added: [Text]) {
  var file = open("j", _ => true)
  for record in added { file.add(record.bytes) }
}

fn is_refused(contents: [u8]) -> Bool {
  Fs.files["j"] = contents
  _ = records() catch Refusal(_) { return Fs.files["j"] == contents }
  false
}

const three: List<Text> = ["one", "", "three\n"]

test "a missing or empty file starts a journal, which keeps any records" (added: List<Text>) {
  if each(false, true) { Fs.files["j"] = [] }
  add_all(added)
  add_all(["last"])
  expect records() == added + [Text("last")]
}

test "a journal that's cut short anywhere keeps its finished records, and takes more" {
  add_all(three)
  whole = Fs.files["j"]
  for size in 0..whole.size {
    Fs.files["j"] = whole[..size]
    finished = max(whole[..size].count(byte => byte == '\n') - 1, 0)
    add_all(["x"])
    expect records() == copy three[..finished] + [Text("x")]
  }
}

test "a change to any byte is refused, even in the last record" {
  add_all(three)
  whole = Fs.files["j"]
  for at, was in whole {
    for byte in [was ^ 1, was ^ 0x20, ~was, 0, '\n'] {
      // A power cut can leave a zero for the last LF.
      if byte == was or (byte == 0 and at == whole.size - 1) { continue }
      var changed = copy whole
      changed[at] = byte
      expect is_refused(changed)
    }

    if at < whole.size - 1 { expect is_refused(concat([whole[..at], whole[at + 1..]])) }
  }
}

test "lines that are lost, repeated, swapped, added or wiped are refused" {
  add_all(["one", "two", "three"])
  whole = Fs.files["j"]
  lines = whole.utf8_lossy().lines().map(line => "{line}\n")
  for order in ["013", "023", "01223", "0132", "123", "01230"] {
    expect is_refused(order.bytes.map(digit => lines[digit - '0']).join("").bytes)
  }

  for more in ["\n", "junk", "0 eth0 crc", "0 eth0 crc\n"] {
    expect is_refused(concat([whole, more]))
  }

  kept = whole.size - lines[3].size - 2
  expect is_refused(concat([whole[..kept], List.filled(whole.size - kept, u8(0))]))
}

test "another kind of file is refused" {
  for other in ["\n", "x", "0 eth0 crc\n", "episodes journal 2\n", "\0".repeat(4096)] {
    expect is_refused(other.bytes)
    expect records() fails :not_a_journal
  }
}

test "a record that can't be read is damage" {
  add_all(three)
  expect open("j", record => not record.is_empty()) fails :damaged(3)
}

test "only one console at a time has the journal" {
  var first = open("j", _ => true)
  expect records() fails :in_use
  first.add("one")
  _ = take first
  expect records() == ["one"]
}

test "nothing is saved to a journal that has been removed, replaced or changed" {
  var file = open("j", _ => true)
  if each(false, true) { file.add("one") }
  match each(0..4) {
    0 => io.remove("j")
    1 => io.save("j", Fs.files["j"])
    2 => io.open_to_write("j").resize(0)
    else => io.open_to_write("j").add("junk")
  }

  before = copy Fs.files.get("j")
  for _ in 0..2 { expect file.add("two") fails io.Error { .. } }
  expect Fs.files.get("j") == before
}

// What another program may do to the file, in place.
type Edit = change_byte(at: u16) | copy_in_other_journal | resize(u8) | put_back | touch

type Step = add | add_on_full_disk | read | copy_elsewhere | meddle(Edit, puts_time_back: Bool)

type Steps = List<Step> where it.size <= 12

// `ours` is the file as the console left it, with `count` records.
fn meddle(how: Edit, puts_time_back: Bool, ours: [u8], count: Size) {
  var contents = io.read("j")
  match how {
    :change_byte(at) => if not contents.is_empty() { contents[Int(at) % contents.size] ^= 1 }
    :copy_in_other_journal => {
      io.remove("k")
      var other = open("k", _ => true)
      for _ in 0..count { other.add("optic") }
      contents = io.read("k")
    }
    :resize(size) => contents = List.filled_by(size, at => contents.get(at) else 0)
    :put_back => contents = ours
    :touch => {}
  }

  file = io.open_to_write("j")
  was = file.stat()
  file.resize(contents.size)
  file.write_at(0, contents)
  if puts_time_back { file_details.set_metadata(file, modified: was.modified) }
}

test "whatever is done to the file, a record that's added is there with all the earlier ones" (
  steps: Steps,
) {
  var saved = List.filled(each(0, 1), Text("cable"))
  add_all(saved)
  var file = open("j", _ => true), ours = io.read("j"), is_touched = false
  for step in steps + [Step.add] {
    // The disk's clock has to tick.
    _ = tasks.sleep(1s)
    before = io.read("j")
    match step {
      :read => {}
      :copy_elsewhere => io.copy_file("j", "backup")
      :meddle(how, puts_time_back) => {
        meddle(how, puts_time_back, ours, saved.size)
        is_touched = true
      }
      :add | :add_on_full_disk => {
        if step is :add_on_full_disk { Fs.free_bytes = 5 }
        is_added = {
          file.add("cable")
          true
        } catch _ {
          false
        }

        Fs.free_bytes = 1_000_000
        if not is_touched { expect is_added == (step is :add) }
        if is_added {
          saved.push("cable")
          ours = io.read("j")
          io.copy_file("j", "restarted")
          expect ours.starts_with(before) and records("restarted") == saved
        } else {
          expect io.read("j") == before
        }
      }
    }
  }
}

// These span several of the disk's blocks, so that a power cut can lose any part of one.
const long: List<Text> = ["a".repeat(5000), "b".repeat(700), "c".repeat(1500)]

// Returns the records that were added without a failure.
fn try_adding(added: [Text]) -> List<Text> {
  var file = open("j", _ => true) catch _ { return [] }
  added.filter(record => {
    file.add(record.bytes) catch _ { return false }
    true
  })
}

test "a power cut loses at most the record that was being added" {
  // The journal is new, or an earlier crash left most of a line.
  if each(false, true) {
    add_all(["x".repeat(9000)])
    io.open_to_write("j").resize(11_000)
    io.sync("j")
  }

  Disk.power_loss_after = each(0..26)
  saved = try_adding(long)
  Disk.restart(each(0..12))
  found = records()
  expect found == saved or found == long[..saved.size + 1]
}

test "a record that fails is left out, and the next ones are saved" {
  Fs.failing_changes = [each(0..26)]
  saved = try_adding(long)
  Fs.failing_changes = []  // The last choices are past the end of the work.
  if each(false, true) { Disk.restart(each(0..3)) }
  expect records() == saved and saved.size != 1
}

test "a disk that fills up at any byte loses only that record" {
  var file = open("j", _ => true)
  Fs.free_bytes = each(0..=prefix_size + 4)
  expect file.add("one") fails io.Error { reason: :full, .. }
  is_retried = each(false, true)
  Fs.free_bytes = 1000
  if is_retried { file.add("two") }
  _ = take file
  expect records() == if is_retried { ["two"] } else { [] }
}

test "a record that fails is left out, even if the next try at the disk fails too" {
  var file = open("j", _ => true)
  Fs.failing_calls = [each(0..30), each(0..3)]
  saved: List<Text> = {
    file.add("one")
    ["one"]
  } catch _ {
    []
  }

  Fs.failing_calls = []
  _ = take file
  expect records() == saved
}
