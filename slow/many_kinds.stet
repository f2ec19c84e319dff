// Holds Down in an episode of a million kinds, and times Ctrl-C. It isn't in test/, since the build
// that scripts get is too slow to load them. Run it in an empty folder, with a release's whole path
// in PROGRAM.
import exec
import io
import tasks
import extra/tui
import ../test/run { start, wait_for }

fn main() {
  counted = List.filled_by(1_000_000, n => "{n * 10} eth0 crc={n}\n").join("")
  io.save("kinds.log", counted + "5 eth0 runt\n".repeat(2))
  io.save("kinds.sh", `exec "$PROGRAM" kinds.log`)
  (child, terminal) = start("sh kinds.sh")
  var screen = tui.Pane.new(80, 24, 0)
  wait_for(terminal, edit screen, "ended")
  terminal.add("\r\r".bytes)
  summary = "open  1,000,002 frames in 2h46m: 2 runt, 1 crc=0, 1 crc=1, 1 crc=10"
  wait_for(terminal, edit screen, summary)
  (taken, _) = tasks.all(
    () => {
      for _ in 0..150 {
        terminal.add("\x1b[B".bytes)
        _ = tasks.sleep(33ms)
      }

      started = Clock.monotonic()
      terminal.add("\x03".bytes)
      if not exec.wait_for_end(child) is :exited(130) { panic("it didn't end by Ctrl-C") }
      Clock.monotonic() - started
    },
    () => while terminal.next() is not none {},
  )

  Console.print("Ctrl-C took {taken}")
  if taken > 1s { panic("that's too slow") }
}
