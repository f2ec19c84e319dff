// The event loop. It takes turns: it takes in frames, draws them, and only then takes keys.
//
// `ui.run` can't do that, since its view can't tell whether a pass will be drawn before the next
// key. Unlike that loop, this one has no clock, so a timer in the view would never fire.
import queue { Queue }
import screen_io { ScreenIo }
import tasks
import extra/term_ui as ui
import extra/tui
import ./app { App }
import ./feed { News }
import ./view

// After a draw, news waits this long, so that a flood is drawn in batches. Keys don't wait.
const time_between_draws = 16ms

const max_read_bytes = 4096

// A longer paste arrives as several events.
const max_paste_bytes = 16 << 20

// The news that the console hasn't taken in yet.
pub shared port Inbox = Queue<News> { handle }

pub fn inbox(take request: queue.Request<News>) -> queue.Response<News> { Inbox.handle(request) }

type EventLoop {
  app: App,
  session: ui.Session,
  display: tui.Display,
  keys: tui.InputParser,
  // The screen as the last key left it, unless something has changed since.
  rendered: tui.Frame? = none,
}

// Shows the app and the news in the inbox, until the user quits.
pub fn run(take app: App) -> ui.Ending {
  var event_loop = EventLoop {
    app,
    session: ui.Session.new(ScreenIo.size()),
    display: tui.Display.new(tui.Modes { mouse: true, palette: ScreenIo.palette() }),
    keys: tui.InputParser.new(max_paste_bytes),
  }

  ending = event_loop.take_turns()
  ScreenIo.write(event_loop.display.restore())
  ending
}

fn EventLoop.take_turns(edit self) -> ui.Ending {
  // No key is taken between taking in frames and drawing the screen.
  claim before EventLoop.press {
    after App.receive returned _ { ScreenIo.draw returned :done }
  }

  loop {
    news = queue.drain(inbox)
    if not news.is_empty() {
      @app.receive(news)
      @rendered = none
    }

    screen = @rendered.take() else @render()
    if ScreenIo.draw(@display.draw(screen)) is not :done { return :interrupted }
    if not @wait() { return :interrupted }
    while @keys.next() is some(event) {
      if @press(event) is some(ending) { return ending }
    }
  }
}

fn EventLoop.render(edit self) -> tui.Frame {
  @session.render((edit provider) => with ui.View = edit provider { view.show(edit @app) })
}

// Waits for keys, a resize or news. Returns false if the keyboard has gone or a signal has come.
fn EventLoop.wait(edit self) -> Bool {
  // Esc may be a key or the start of one, and only a silence tells which.
  key_timeout = @keys.next_timeout()
  (input, resize, _) = tasks.race(
    () => ScreenIo.read(max_read_bytes),
    () => ScreenIo.wait_for_resize(),
    () => {
      _ = tasks.sleep(key_timeout else time_between_draws)
      if key_timeout is none { _ = queue.wait_for_item(inbox) }
    },
  )

  if resize is :resized { @start_afresh() }
  match input {
    :bytes(bytes) => @keys.push(bytes)
    :canceled | :timed_out if key_timeout is not none and resize is not :resized => @keys.flush()
    :canceled | :timed_out => {}
    :closed | :malformed => return false
  }

  not tasks.is_canceled()
}

// Handles a key, a click or a paste, and returns how it ends the program, if it does.
fn EventLoop.press(edit self, take event: tui.Event) -> ui.Ending? {
  claim App.receive never called

  match event {
    :key(:char('c'), :ctrl) => return :interrupted
    :key(:char('l'), :ctrl) => @start_afresh()
    :key(:char('z'), :ctrl) => @suspend()
    else => {
      @session.send_event(event)
      @rendered = @render()
    }
  }

  if @session.has_quit() { :quit } else { none }
}

fn EventLoop.suspend(edit self) {
  // What was typed after Ctrl-Z was meant for the shell.
  @keys = tui.InputParser.new(max_paste_bytes)
  ScreenIo.write(@display.restore())
  _ = ScreenIo.suspend()
  @start_afresh()
}

// Makes the next draw send the whole screen, at the size that the terminal has now.
fn EventLoop.start_afresh(edit self) {
  @session.resize(ScreenIo.size())
  @display.invalidate()
  @rendered = none
}
