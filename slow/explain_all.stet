// Times E on a port with 100,000 open episodes, with and without a journal. It isn't in test/,
// since the build that scripts get takes a minute to load them. Run it in an empty folder, with a
// release's whole path in PROGRAM.
import io
import ../test/watcher { Watcher, play }

fn main() {
  io.save("many.log", List.filled_by(100_000, n => "{n * 6000} eth0 crc\n").join("") + "0 eth1 crc")
  for option in ["", "--journal journal"] {
    var console = Watcher.new("exec \"$PROGRAM\" {option} many.log")
    console.wait_for("100,001 frames")
    started = Clock.monotonic()
    console.press("Ecable\r")
    console.wait_for("1 open  100,000 acknowledged")
    taken = Clock.monotonic() - started
    Console.print("E took {taken} {option}")
    if taken > 2s { panic("that's too slow") }
    console.stop(:kill)
  }

  restart = `exec "$PROGRAM" --journal journal many.log`
  play(restart, [("", "1 open  100,000 acknowledged"), ("", "Note: cable")])
}
