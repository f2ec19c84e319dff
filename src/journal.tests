import system { FakeDisk }
import ./desk { Desk, down, squeezed, up }

with Fs, Disk, FileInfo, FileControl = FakeDisk.new()

const capture = "0 eth0 crc\n500 eth0 crc\n9000 eth0 crc\n0 eth1 runt"

fn restart(lines: Str = capture) -> Desk { Desk.new(lines, open("j")) }

fn header(edit desk: Desk) -> Text { squeezed(desk.render().text().lines()[0].cut_text("gap").0) }

test "each kind of action is still done after a restart" {
  (keys, counts, text) = each(
    ("\ra", "2 open 1 acknowledged 2 ports 4 frames", "ack "),
    ("\ra{down}au", "2 open 1 acknowledged 2 ports 4 frames", "ack "),
    ("\recable\ru", "3 open 0 acknowledged 2 ports 4 frames", "Note: cable"),
    ("dy", "1 open 0 acknowledged 1 port 1 frame", "Left out 3 removed frames."),
    ("ndy", "2 open 0 acknowledged 1 port 3 frames", "Left out 1 removed frame."),
    ("dydy", "0 open 0 acknowledged 0 ports 0 frames", "Left out 4 removed frames."),
  )

  var first = restart()
  first.press(keys)
  expect header(edit first) == counts and not first.shows("Left out")
  _ = take first
  var second = restart()
  expect header(edit second) == counts and second.shows(text)
}

test "an action that can't be saved doesn't happen, and a row says why until a save succeeds" {
  var desk = restart()
  desk.press("\ra")
  before = desk.render().text().lines()[..6]
  Fs.free_bytes = 0
  desk.press(each("u", "ecable\r", "dy"))
  expect desk.render().text().lines()[..6] == before and not desk.shows("Note:")
  expect desk.shows("\nNot saved: the disk is full")

  // This changes nothing, so it saves nothing.
  Fs.free_bytes = 1000
  desk.press("a")
  desk.receive("0 eth2 crc")
  expect desk.shows("Not saved:")
  desk.press("{down}a")
  expect not desk.shows("Not saved:")
  _ = take desk
  var again = restart()
  expect header(edit again) == "1 open 2 acknowledged 2 ports 4 frames" and not again.shows("*")
}

test "a frame that comes again after its port was removed is a new one, in later runs too" {
  var first = restart("0 eth0 crc")
  first.press("dy")
  first.receive("0 eth0 crc")
  first.press("\ra")
  _ = take first
  var second = restart("0 eth0 crc\n0 eth0 crc")
  expect header(edit second) == "0 open 1 acknowledged 1 port 1 frame"
  second.receive("0 eth0 crc")
  expect header(edit second) == "1 open 0 acknowledged 1 port 2 frames"
  expect second.shows("Left out 1 removed frame.")
}

test "a saved frame that arrives late brings its note, which is listed by the frame's time" {
  var first = restart("0 e crc\n2000 e crc")
  first.press("\recable\r{down}eoptic\r")
  _ = take first
  var second = restart("1000 e crc")
  second.receive("2000 e crc")
  expect second.shows("Note: optic")
  second.press("\remine")
  second.receive("0 e crc")
  expect second.shows("Note: cable; optic")
  second.press("\r")
  expect second.shows("Note: cable; mine") and second.shows("ack*")
}

test "a key that changes no frame doesn't make the journal grow" {
  var desk = restart()
  desk.press("\recable\r{down}")
  before = Fs.files["j"]
  desk.press("uu{up}aaecable\r")
  expect Fs.files["j"] == before
}
