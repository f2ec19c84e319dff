// Compares all that the screen says with a plain model, while lines arrive between the keys. The
// model follows README.md and NOTES.md, and shares only `words` with the program.
import extra/term_ui as ui
import extra/tui
import ./desk { Desk, down, escape, up }
import ./frame { Millis }
import ./screen_text { squeezed }
import ./words

const gap = 1000

// The ports are in the order that they're listed.
pub type PortName = ann | bob | cyd | dev
pub type Kind = crc | runt

// Times are in half seconds, so that frames often tie or fall exactly a gap apart.
pub type Tick = Int where 0 <= it <= 12

pub data Arrival { port_name: PortName, tick: Tick, kind: Kind }

pub table Key | typed: Str {
  up          | up
  down        | down
  home        | "\x1b[H"
  end         | "\x1b[F"
  enter       | "\r"
  escape      | escape
  a           | "a"
  d           | "d"
  e           | "e"
  capital_e   | "E"
  n           | "n"
  p           | "p"
  u           | "u"
  y           | "y"
}

// Random keys alone would seldom open an episode, so `go` takes several at once.
type Step =
  | arrive(Arrival)
  | bad_line
  | press(Key)
  | go(Route)
  | jump(PortName)
  | explain(is_for_port: Bool, meanwhile: Arrival)

pub type Route =
  | to_episodes
  | to_frames
  | to_next_episode_and_acknowledge
  | to_remove
  | to_explain
  | to_explain_next_episode
  | to_explain_all

pub fn Route.keys(self) -> List<Key> {
  match self {
    :to_episodes => [:escape, :escape, :enter]
    :to_frames => [:escape, :escape, :enter, :down, :enter, :down]
    :to_next_episode_and_acknowledge => [:escape, :escape, :enter, :down, :a]
    :to_remove => [:escape, :d, :y]
    :to_explain => [:escape, :escape, :enter, :e, :y]
    :to_explain_next_episode => [:escape, :escape, :enter, :down, :e, :n, :enter]
    :to_explain_all => [:escape, :capital_e, :p, :enter]
  }
}

data Seen {
  port_name: PortName,
  at: Millis,
  kind: Kind,
  line: Int,
  is_acknowledged: Bool = false,
  note: Text = "",
}

// The lines of the frames that were chosen at `e` or `E`, and what's been typed on each side of the
// cursor.
data Draft { lines: List<Int>, is_for_port: Bool = false, before: Text = "", after: Text = "" }

type Place = ports | episodes | frames

pub type Model {
  seen: List<Seen> = [],
  line_count: Int = 0,
  bad_lines: List<Int> = [],
  // The line of the selected frame, which also gives the selected episode and port.
  selected_line: Int? = none,
  place: Place = :ports,
  is_asking: Bool = false,
  draft: Draft? = none,
}

pub fn Model.new() -> Model { Model {} }

pub fn Model.frame_count(self) -> Size { @seen.size }

fn Model.ports(self) -> List<PortName> {
  PortName.all.filter(name => @seen.any(one => one.port_name == name))
}

fn Model.episodes_of(self, name: PortName) -> List<List<Seen>> {
  var episodes = List<List<Seen>>()
  frames = @seen.filter(one => one.port_name == name).sorted_by(one => one.at)
  for index, one in frames {
    if index == 0 or one.at - frames[index - 1].at > gap { episodes.push([]) }
    episodes[episodes.size - 1].push(one)
  }

  episodes
}

fn is_acknowledged(episode: [Seen]) -> Bool { episode.all(one => one.is_acknowledged) }

fn Model.frame(self) -> Seen {
  @seen.first_where(one => one.line == @selected_line) else panic("nothing is selected")
}

fn Model.episodes(self) -> List<List<Seen>> { @episodes_of(@frame().port_name) }

fn Model.episode(self) -> List<Seen> { @episodes()[@row(:episodes)] }

// Returns the selected row of one of the lists.
fn Model.row(self, place: Place) -> Int {
  found = match place {
    :ports => @ports().find(@frame().port_name)
    :episodes => @episodes().find_where(episode => episode.has(@frame()))
    :frames => @episode().find(@frame())
  }

  found else panic("the selection isn't listed")
}

// Selects the nearest row to this one that the list has.
fn Model.select(edit self, place: Place, row: Int) {
  chosen = match place {
    :ports => {
      episodes = @episodes_of(nearest(@ports(), row))
      episodes[episodes.find_where(episode => not is_acknowledged(episode)) else 0][0]
    }
    :episodes => nearest(@episodes(), row)[0]
    :frames => nearest(@episode(), row)
  }

  @selected_line = chosen.line
}

fn nearest<T: Copy>(rows: [T], row: Int) -> T { rows[row.clamp(0, rows.size - 1)] }

// Like `select`, but a key that stays on its row leaves the selection in the other lists alone.
fn Model.move(edit self, place: Place, row: Int) {
  (line, was) = (@selected_line, @row(place))
  @select(place, row)
  if @row(place) == was { @selected_line = line }
}

pub fn Model.press(edit self, key: Key) {
  if @seen.is_empty() { return }
  if @is_asking {
    if key is :y { @remove_port() }
    if key is :y | :n | :escape { @is_asking = false }
    return
  }

  if @draft is not none { return @type_in_box(key) }
  match (key, @place) {
    (:up, _) => @move(@place, @row(@place) - 1)
    (:down, _) => @move(@place, @row(@place) + 1)
    (:home, _) => @move(@place, 0)
    (:end, _) => @move(@place, @seen.size)
    (:enter, :ports) | (:escape, :frames) => @place = :episodes
    (:escape, :episodes) => @place = :ports
    (:enter, :episodes) => {
      @place = :frames
      @select(:frames, 0)
    }
    (:a | :u, :episodes | :frames) => {
      episode = @episode()
      for edit one in @seen {
        if episode.has(one) { one.is_acknowledged = key is :a }
      }
    }
    (:e, :episodes | :frames) => @draft = Draft { lines: @episode().map(one => one.line) }
    (:capital_e, :ports | :episodes)
        if not @episodes().all(episode => is_acknowledged(episode)) => {
      open = @episodes().flat_map(episode => episode.filter(one => not one.is_acknowledged))
      @draft = Draft { lines: open.map(one => one.line), is_for_port: true }
    }
    (:n, :ports | :episodes) => @move(:ports, @row(:ports) + 1)
    (:p, :ports | :episodes) => @move(:ports, @row(:ports) - 1)
    (:d, :ports | :episodes) => @is_asking = true
    else => {}
  }
}

fn Model.type_in_box(edit self, key: Key) {
  var draft = @draft.take() else return
  whole = draft.before + draft.after
  match key {
    :escape => return
    :enter => {
      for edit one in @seen {
        if draft.lines.has(one.line) { (one.is_acknowledged, one.note) = (true, whole) }
      }

      return
    }
    :home => (draft.before, draft.after) = ("", whole)
    :end => (draft.before, draft.after) = (whole, "")
    :up | :down => {}
    else => draft.before.add(key.typed)
  }

  @draft = draft
}

fn Model.remove_port(edit self) {
  (name, row) = (@frame().port_name, @row(:ports))
  @seen.retain(one => one.port_name != name)
  if @seen.is_empty() { @place = :ports } else { @select(:ports, row) }
}

// Returns the line that reports the frame. Its detail tells it from the others.
pub fn Model.arrive(edit self, arrival: Arrival) -> Text {
  @line_count += 1
  Arrival { port_name, tick, kind } = arrival
  @seen.push(Seen { port_name, at: tick * 500, kind, line: @line_count })
  if @seen.size == 1 { @select(:ports, 0) }
  "{tick * 500} {port_name.name} {kind.name} #{@line_count}"
}

// If nothing was selected, the first port in the list is, whichever of them came first.
pub fn Model.arrive_together(edit self, batch: [Arrival]) {
  for one in batch { _ = @arrive(one) }
  if not batch.is_empty() and @seen.size == batch.size { @select(:ports, 0) }
}

fn state_word(episode: [Seen]) -> Text {
  star = if episode.any(one => one.note != "") { "*" } else { "" }
  if is_acknowledged(episode) { "ack{star}" } else { "open{star}" }
}

fn note_rows(episode: [Seen]) -> List<Text> {
  var notes = List<Text>()
  for one in episode {
    if one.note != "" { notes.push_unique(one.note) }
  }

  if notes.is_empty() { [] } else { ["Note: {notes.join("; ")}"] }
}

fn length_of(episode: [Seen]) -> Text { words.length(episode[episode.size - 1].at - episode[0].at) }

fn Model.rows(self, place: Place) -> List<Text> {
  match place {
    :ports => @ports().map(name => {
      episodes = @episodes_of(name)
      acknowledged = episodes.count(episode => is_acknowledged(episode))
      "{name.name} {episodes.size - acknowledged} {acknowledged}"
    })
    :episodes => @episodes().map(episode => {
      "{state_word(episode)} {words.timestamp(episode[0].at)} {length_of(episode)} {episode.size}"
    })
    :frames => {
      episode = @episode()
      List.filled_by(episode.size, row => {
        one = episode[row]
        silence = if row == 0 { "" } else { " +{words.length(one.at - episode[row - 1].at)}" }
        "{words.timestamp(one.at)}{silence} {one.kind.name} #{one.line}"
      })
    }
  }
}

fn Model.header(self) -> Text {
  episodes = @ports().flat_map(name => @episodes_of(name))
  acknowledged = episodes.count(episode => is_acknowledged(episode))
  ports = @ports().size.with_noun("port", "ports")
  frames = @seen.size.with_noun("frame", "frames")
  "{episodes.size - acknowledged} open {acknowledged} acknowledged {ports} {frames} gap {gap}ms live"
}

fn summary_of(episode: [Seen]) -> Text {
  counts = Kind.all.map(kind => (episode.count(one => one.kind == kind), kind))
  kinds = counts.filter(pair => pair.0 > 0).sorted_by(pair => -pair.0)
  listed = kinds.map(((count, kind)) => "{count} {kind.name}").join(", ")
  frames = episode.size.with_noun("frame", "frames")
  "{state_word(episode)} {frames} in {length_of(episode)}: {listed}"
}

// Returns the rows of text in the first or second panel, without blank rows or lines.
fn panel_rows(screen: Str, panel: Size) -> List<Text> {
  rows = screen.lines().filter_map(line => line.split_text("││").get(panel))
  texts = rows.filter(row => row.contains("│")).map(row => squeezed(row.replace("│", "")))
  texts.filter(text => text != "" and not text.contains("─"))
}

pub fn expect_same(shown: tui.Frame, model: Model) {
  screen = shown.text()
  expect squeezed(screen.lines()[0]) == model.header()
  expect screen.contains("Skipped") == not model.bad_lines.is_empty()
  if model.bad_lines.first() is some(first) {
    count = model.bad_lines.size.with_noun("bad line", "bad lines")
    expect screen.contains("Skipped {count}. Line {first}: ")
  }

  expect screen.contains("Remove this port?") == model.is_asking
  expect screen.contains("╭ Explain ") == (model.draft is not none)
  if model.seen.is_empty() {
    expect screen.count("Note:") == 0
    expect panel_rows(screen, 0) == ["No port has any errors."]
    return
  }

  selected = model.frame()
  shown_notes = screen.lines().filter(line => line.starts_with("Note:")).map(line => squeezed(line))
  expect shown_notes == note_rows(model.episode())
  if model.draft is some(draft) {
    expect screen.contains("╭ Explain all ") == draft.is_for_port
    expect screen.contains("│ {draft.before}{draft.after} ")
    return
  }

  if model.is_asking {
    episodes = model.episodes().size.with_noun("episode", "episodes")
    frames = model.episodes().sum(episode => episode.size).with_noun("frame", "frames")
    expect screen.contains("│ {selected.port_name.name} ")
    expect screen.contains("Its {episodes} and {frames} go with it.")
    return
  }

  expect squeezed(ui.highlighted_text(shown)) == model.rows(model.place)[model.row(model.place)]
  if model.place is :frames {
    expect screen.contains("Episode of {selected.port_name.name}")
    above: List<Text> = [summary_of(model.episode()), "Time (UTC) Gap Kind Detail"]
    below: List<Text> = ["{selected.kind.name} #{selected.line}"]
    expect panel_rows(screen, 0) == above + model.rows(:frames) + below
  } else {
    expect screen.contains("Episodes of {selected.port_name.name}")
    expect panel_rows(screen, 0)[1..] == model.rows(:ports)
    expect panel_rows(screen, 1)[1..] == model.rows(:episodes)
  }
}

fn take_step(edit desk: Desk, edit model: Model, step: Step) {
  match step {
    :arrive(arrival) => desk.receive(model.arrive(arrival))
    :bad_line => {
      model.line_count += 1
      model.bad_lines.push(model.line_count)
      desk.receive("noon ann crc")
    }
    :press(key) => {
      desk.press(key.typed)
      model.press(key)
    }
    :go(route) => for key in route.keys() { take_step(edit desk, edit model, :press(key)) }
    :explain(is_for_port, meanwhile) => {
      start = Step.press(if is_for_port { :capital_e } else { :e })
      for part in [Step.go(:to_episodes), start, :press(:y), :arrive(meanwhile), :press(:enter)] {
        take_step(edit desk, edit model, part)
      }
    }
    :jump(name) => {
      row = model.ports().find(name) else return
      if model.is_asking or model.draft is not none or model.place is :frames { return }
      desk.press("/{name.name}\r")
      model.select(:ports, row)
    }
  }
}

pub type Arrivals = List<Arrival> where it.size <= 12
type Steps = List<Step> where it.size <= 24

test "the screen agrees with a plain model" (capture: Arrivals, steps: Steps) {
  set_time_limit(120s)
  var desk = Desk.new(""), model = Model {}

  // It's tall enough that no list scrolls.
  later_count = steps.count(step => step is :arrive(_) | :explain(_, _))
  desk.session.resize((80, 14 + capture.size + later_count))
  for arrival in capture { desk.receive(model.arrive(arrival)) }
  expect_same(desk.render(), model)
  for step in steps {
    take_step(edit desk, edit model, step)
    expect_same(desk.render(), model)
  }
}
