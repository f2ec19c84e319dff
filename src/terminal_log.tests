// A fake terminal that notes what it was showing each time that the console took some keys.
import colors
import screen_io { ScreenIo }
import tasks
import extra/tui
import ./screen { Key }

pub data Taken { keys: List<Key>, shown: tui.Frame }

pub type Record { pane: tui.Pane, typed: List<Key> = [], taken: List<Taken> = [] }

pub shared port Glass = Record { show, shown, press, take_keys, all_taken }

pub fn Record.new(rows: tui.Dimension) -> Record { Record { pane: tui.Pane.new(80, rows, 0) } }

fn Record.show(edit self, text: Str) { _ = @pane.push(text.bytes) }

fn Record.shown(self) -> tui.Frame { @pane.frame(0) }

fn Record.press(edit self, keys: [Key]) { @typed.extend(keys) }

fn Record.all_taken(self) -> List<Taken> { @taken }

fn Record.take_keys(edit self) -> Text? {
  if @typed.is_empty() { return none }
  keys = replace(edit @typed, [])
  @taken.push(Taken { keys, shown: @shown() })

  // A lone Esc would wait to see what follows it, so it's sent as its number.
  keys.map(key => if key is :escape { "\x1b[27u" } else { Text(key.typed) }).join("")
}

// What's drawn only appears after `delay`. Wake `typing` after each `Glass.press`.
pub data SlowScreen { delay: Duration, typing: tasks.Notify }

pub SlowScreen is ScreenIo {
  fn size(self) -> (Int, Int) { (Glass.shown().columns, Glass.shown().rows) }
  fn palette(self) -> colors.ColorSupport { :true_color }
  fn is_full_screen(self) -> Bool { true }
  fn hold(self) {}
  fn release(self) {}
  fn write(self, text: Str) { Glass.show(text) }
  fn suspend(self) -> ScreenIo.suspend { :unavailable }

  fn draw(self, text: Str) -> ScreenIo.draw {
    if tasks.sleep(@delay) is not :woke { return :canceled }
    Glass.show(text)
    :done
  }

  fn read(self, _max_bytes: Size) -> ScreenIo.read {
    :ok(keys) = @typing.wait_for_item(() => Glass.take_keys()) else return :canceled
    :bytes(keys.into_bytes())
  }

  fn wait_for_resize(self) -> ScreenIo.wait_for_resize {
    _ = tasks.sleep(forever)
    :canceled
  }
}
