// Holds Down in an episode of a million kinds, and times Ctrl-C. It isn't in test/, since the build
// that scripts get is too slow to load them. Run it in an empty folder, with a release's whole path
// in PROGRAM.
import io
import tasks
import ../test/watcher { Watcher }

fn main() {
  counted = List.filled_by(1_000_000, n => "{n * 10} eth0 crc={n}\n").join("")
  io.save("kinds.log", counted + "5 eth0 runt\n".repeat(2))
  var console = Watcher.new(`exec "$PROGRAM" kinds.log`)
  console.wait_for("ended")
  console.press("\r\r")
  console.wait_for("open  1,000,002 frames in 2h46m: 2 runt, 1 crc=0, 1 crc=1, 1 crc=10")
  (taken, _) = tasks.all(
    () => {
      for _ in 0..150 {
        console.press("\x1b[B")
        _ = tasks.sleep(33ms)
      }

      started = Clock.monotonic()
      console.press("\x03")
      if not console.exits_with(130) { panic("it didn't end by Ctrl-C") }
      Clock.monotonic() - started
    },
    () => while console.terminal.next() is not none {},
  )

  Console.print("Ctrl-C took {taken}")
  if taken > 1s { panic("that's too slow") }
}
