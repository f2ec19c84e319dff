// A fake terminal that notes each screen that's drawn and each key that's taken, in order.
import colors
import screen_io { ScreenIo }
import tasks
import extra/tui
import ./screen { Key }

pub type Entry = drawn(tui.Frame) | taken(List<Key>)

pub type Record { pane: tui.Pane, typed: List<Key> = [], entries: List<Entry> = [] }

pub shared port Glass = Record { size, show, press, take_keys, log }

pub fn Record.new(rows: tui.Dimension) -> Record { Record { pane: tui.Pane.new(80, rows, 0) } }

fn Record.size(self) -> (Int, Int) { (@pane.columns, @pane.rows) }

fn Record.show(edit self, text: Str) {
  _ = @pane.push(text.bytes)
  @entries.push(:drawn(@pane.frame(0)))
}

fn Record.press(edit self, keys: [Key]) { @typed.extend(keys) }

fn Record.log(self) -> List<Entry> { @entries }

fn Record.take_keys(edit self) -> Text? {
  if @typed.is_empty() { return none }
  keys = replace(edit @typed, [])
  @entries.push(:taken(keys))

  // A lone Esc would wait to see what follows it, so it's sent as its number.
  keys.map(key => if key is :escape { "\x1b[27u" } else { Text(key.typed) }).join("")
}

// What's drawn only appears after `delay`. Wake `typing` after each `Glass.press`.
pub data SlowScreen { delay: Duration, typing: tasks.Notify }

pub SlowScreen is ScreenIo {
  fn size(self) -> (Int, Int) { Glass.size() }
  fn palette(self) -> colors.ColorSupport { :true_color }
  fn is_full_screen(self) -> Bool { true }
  fn hold(self) {}
  fn release(self) {}
  fn write(self, text: Str) { Glass.show(text) }
  fn suspend(self) -> ScreenIo.suspend { :unavailable }

  fn draw(self, text: Str) -> ScreenIo.draw {
    if tasks.sleep(@delay) is not :woke { return :canceled }
    Glass.show(text)
    :done
  }

  fn read(self, _max_bytes: Size) -> ScreenIo.read {
    :ok(keys) = @typing.wait_for_item(() => Glass.take_keys()) else return :canceled
    :bytes(keys.into_bytes())
  }

  fn wait_for_resize(self) -> ScreenIo.wait_for_resize {
    _ = tasks.sleep(forever)
    :canceled
  }
}
