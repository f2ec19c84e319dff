// Times E on a port with 100,000 open episodes, with and without a journal. It isn't in test/,
// since the build that scripts get takes a minute to load them. Run it in an empty folder, with a
// release's whole path in PROGRAM.
import exec
import io
import extra/tui
import ../test/run { play, start, wait_for }

fn main() {
  io.save("many.log", List.filled_by(100_000, n => "{n * 6000} eth0 crc\n").join("") + "0 eth1 crc")
  for option in ["", "--journal journal"] {
    io.save("many.sh", "exec \"$PROGRAM\" {option} many.log")
    (child, terminal) = start("sh many.sh")
    var screen = tui.Pane.new(80, 24, 0)
    wait_for(terminal, edit screen, "100,001 frames")
    started = Clock.monotonic()
    terminal.add("Ecable\r".bytes)
    wait_for(terminal, edit screen, "1 open  100,000 acknowledged")
    taken = Clock.monotonic() - started
    Console.print("E took {taken} {option}")
    if taken > 2s { panic("that's too slow") }
    _ = exec.stop(child, :kill, 1s)
  }

  play("sh many.sh", [("", "1 open  100,000 acknowledged"), ("", "Note: cable")])
}
