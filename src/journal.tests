import system { FakeDisk }
import ./app { App }
import ./desk { Desk, down, up }

with Fs, Disk, FileInfo, FileControl = FakeDisk.new()

const capture = "0 eth0 crc\n500 eth0 crc\n9000 eth0 crc\n0 eth1 runt"

fn restart(lines: Str = capture) -> Desk { Desk.new(lines, open("j")) }

test "each kind of action is still done after a restart" {
  (keys, counts, text) = each(
    ("\ra", "2 open 1 acknowledged 2 ports 4 frames", "ack "),
    ("\ra{down}au", "2 open 1 acknowledged 2 ports 4 frames", "ack "),
    ("\recable\ru", "3 open 0 acknowledged 2 ports 4 frames", "Note: cable"),
    ("Ecable\r", "1 open 2 acknowledged 2 ports 4 frames", "Note: cable"),
    ("dy", "1 open 0 acknowledged 1 port 1 frame", "Left out 3 removed frames."),
    ("ndy", "2 open 0 acknowledged 1 port 3 frames", "Left out 1 removed frame."),
    ("dydy", "0 open 0 acknowledged 0 ports 0 frames", "Left out 4 removed frames."),
  )

  var first = restart()
  first.press(keys)
  expect first.counts() == counts and not first.shows("Left out")
  _ = take first
  var second = restart()
  expect second.counts() == counts and second.shows(text)
}

test "an action that can't be saved doesn't happen, and a row says why until a save succeeds" {
  var desk = restart()
  desk.press("\ra")
  before = desk.render().text().lines()[..6]
  Fs.free_bytes = 0
  desk.press(each("u", "ecable\r", "Ecable\r", "dy"))
  expect desk.render().text().lines()[..6] == before and not desk.shows("Note:")
  expect desk.shows("\nNot saved: the disk is full")

  // This changes nothing, so it saves nothing.
  Fs.free_bytes = 1000
  desk.press("a")
  desk.receive("0 eth2 crc")
  expect desk.shows("Not saved:")
  desk.press("{down}a")
  expect not desk.shows("Not saved:")
  _ = take desk
  var again = restart()
  expect again.counts() == "1 open 2 acknowledged 2 ports 4 frames" and not again.shows("*")
}

test "a small screen with a long note still says that an action wasn't saved" {
  var first = restart()
  first.press("ndy\re{"word ".repeat(50)}\r")
  _ = take first
  var second = restart("{capture}\nnoon")
  second.session.resize(each((80, 14), (80, 8), (40, 8)))
  Fs.free_bytes = 0
  second.press("\r{up}{each("", "\r")}u")
  for text in ["Note:", "Not saved:", "Left out 1", "Skipped 1"] { expect second.shows(text) }
}

test "a frame that comes again after its port was removed is a new one, in later runs too" {
  var first = restart("0 eth0 crc")
  first.press("dy")
  first.receive("0 eth0 crc")
  first.press("\ra")
  _ = take first
  var second = restart("0 eth0 crc\n0 eth0 crc")
  expect second.counts() == "0 open 1 acknowledged 1 port 1 frame"
  second.receive("0 eth0 crc")
  expect second.counts() == "1 open 0 acknowledged 1 port 2 frames"
  expect second.shows("Left out 1 removed frame.")
}

test "a saved frame that arrives late brings its note, which is listed by the frame's time" {
  var first = restart("0 e crc\n2000 e crc")
  first.press("\recable\r{down}eoptic\r")
  _ = take first
  var second = restart("1000 e crc")
  second.receive("2000 e crc")
  expect second.shows("Note: optic")
  second.press("\remine")
  second.receive("0 e crc")
  expect second.shows("Note: cable; optic")
  second.press("\r")
  expect second.shows("Note: cable; mine") and second.shows("ack*")
}

test "an error that arrives while the note of E is typed stays open, also after a restart" {
  (at, counts, expected) = each(
    (90_000, "1 open  3 acknowledged", "ack ack* ack* open"),
    (12_500, "1 open  2 acknowledged", "ack ack* open*"),
    (500, "1 open  2 acknowledged", "open ack* ack*"),
    (11_000, "1 open  1 acknowledged", "ack open*"),
  )

  (earlier, giant) = ("0 eth0 crc\n10000 eth0 crc\n12000 eth0 crc", "{at} eth0 giant")
  var first = restart(earlier)
  first.press("\raEcable")
  first.receive(giant)
  expect first.shows("4 frames")
  first.press("\r")
  expect first.shows(counts) and first.states() == expected
  _ = take first
  var second = restart("{earlier}\n{giant}")
  expect second.shows(counts) and second.states() == expected
}

test "a key that changes no frame doesn't make the journal grow" {
  var desk = restart()
  desk.press("\recable\r{down}")
  before = Fs.files["j"]
  desk.press("uu{up}aaecable\r")
  expect Fs.files["j"] == before
}

// Quadratic work on this many episodes goes over a test's limit of steps.
test "E explains 100,000 episodes in one save" {
  lines = List.filled_by(100_000, n => "{n * 6000} eth0 crc\n").join("") + "0 eth1 crc"
  var first = restart(lines)
  first.press("Ecable\r")
  expect first.shows("1 open  100,000 acknowledged") and Fs.files["j"].count(b => b == '\n') == 2
  _ = take first
  var second = restart(lines)
  expect second.shows("1 open  100,000 acknowledged") and second.shows("Note: cable")
}

// The rest compares many runs with a plain model of README.md's rules. There are few different
// lines, so that identical frames are common.
type PortName = a | b
type SmallTime = Int where 0 <= it <= 5
type SmallGap = Int where 0 <= it <= 3
type Word = cable | optic

data Line { port_name: PortName, at: SmallTime, is_runt: Bool }

// The `nth` of the identical lines that a run reads, and what has been done to it in any run.
data Known {
  line: Line,
  nth: Int,
  is_acknowledged: Bool = false,
  note: Word? = none,
  is_removed: Bool = false,
}

// What the next run reads of the lines that the last one did.
type Rereading = nothing | everything | backward | later_half

type Step =
  | arrive(Line)
  | acknowledge(Choice)
  | take_back(Choice)
  | explain(Choice, Word?, meanwhile: Line?)
  | explain_all(Choice, Word?, meanwhile: Line?)
  | remove(Choice)
  | restart(SmallGap, Rereading)

data Choice { port: u8, episode: u8, is_disk_full: Bool }

type Model { gap: Int, known: List<Known> = [], read: List<Line> = [], left_out: Int = 0 }

fn Model.arrive(edit self, line: Line) -> Text {
  nth = @read.count(other => other == line)
  @read.push(line)
  match @known.first_where(one => one.line == line and one.nth == nth) {
    some(one) => @left_out += Int(one.is_removed)
    none => @known.push(Known { line, nth })
  }

  "{line.at} {line.port_name.name} {if line.is_runt { "runt" } else { "crc" }}"
}

// Returns the positions in `known` of each episode's frames.
fn Model.episodes(self, name: Str) -> List<List<Int>> {
  var listed = List<Int>()
  for index, line in @read {
    nth = @read[..index].count(other => other == line)
    found = @known.find_where(one => one.line == line and one.nth == nth) else panic("it was read")
    if line.port_name.name == name and not @known[found].is_removed { listed.push(found) }
  }

  listed.sort_by(found => @known[found].line.at)
  var episodes = List<List<Int>>()
  for index, found in listed {
    if index == 0 or @known[found].line.at - @known[listed[index - 1]].line.at > @gap {
      episodes.push([])
    }

    episodes[episodes.size - 1].push(found)
  }

  episodes
}

fn Model.open_frames(self, name: Str) -> List<Int> {
  @episodes(name).flat_map(all => all).filter(found => not @known[found].is_acknowledged)
}

fn arrive(edit app: App, edit model: Model, line: Line) {
  app.receive([:line(model.arrive(line).into_bytes())])
}

fn type_note(edit app: App, edit model: Model, word: Word?, meanwhile: Line?) {
  if meanwhile is some(line) { arrive(edit app, edit model, line) }
  if edit app.dialog is some(:explain(draft)) { draft.typed = word?.name else "" }
  app.finish_draft()
}

fn act(edit app: App, edit model: Model, choice: Choice, step: Step) {
  if app.network.names.is_empty() { return }
  app.select_port(Int(choice.port) % app.network.names.size)
  name = app.network.names[app.port_row()]
  episodes = model.episodes(name)
  row = Int(choice.episode) % episodes.size
  app.select_episode(row)
  Fs.free_bytes = if choice.is_disk_full { 0 } else { 1_000_000 }
  var chosen = copy episodes[row]
  match step {
    :acknowledge(_) => app.mark_episode(:acknowledge)
    :take_back(_) => app.mark_episode(:take_back)
    :explain(_, word, meanwhile) => {
      app.start_draft()
      type_note(edit app, edit model, word, meanwhile)
    }
    :explain_all(_, word, meanwhile) => {
      chosen = model.open_frames(name)
      app.start_port_draft()
      expect (app.dialog is none) == chosen.is_empty()
      if app.dialog is none { return }
      type_note(edit app, edit model, word, meanwhile)
    }
    else => {
      app.remove_port()
      chosen = episodes.flat_map(all => all)
    }
  }

  if choice.is_disk_full { return }
  for found in chosen {
    edit one = model.known[found]
    one.is_acknowledged = step is not :take_back(_)
    one.is_removed = step is :remove(_)
    if step is :explain(_, word, _) | :explain_all(_, word, _) { one.note = word }
  }
}

fn expect_same(app: App, model: Model) {
  names =
    PortName.all.map(name => Text(name.name)).filter(name => not model.episodes(name).is_empty())
  expect app.network.names == names and app.journal?.ledger.left_out_count == model.left_out
  for name in names {
    (port, episodes) = (app.network.ports[name], model.episodes(name))
    expect port.timeline.size == episodes.size
    for row, positions in episodes {
      frames = positions.map(found => model.known[found])
      members = port.members(row).sorted_by(id => port.place_of(id))
      expect members.map(id => port.mark_of(id).is_acknowledged)
        == frames.map(one => one.is_acknowledged)
      expect members.map(id => Text(port.mark_of(id).note?.value else ""))
        == frames.map(one => Text(one.note?.name else ""))
      expect port.episode(row).is_acknowledged == frames.all(one => one.is_acknowledged)
      if app.selection?.port_name == name and app.episode_row() == row {
        expect app.selection?.notes.list()
          == Set.of(frames.filter_map(one => one.note.map(word => Text(word.name)))).keys()
      }
    }
  }
}

type Lines = List<Line> where it.size <= 12
type Steps = List<Step> where it.size <= 24

test "frames get what was done to them and nothing else, whatever is read and at any gap" (
  first_capture: Lines,
  steps: Steps,
) {
  set_time_limit(120s)
  var app = App.new(1, open("j")), model = Model { gap: 1 }
  for line in first_capture { arrive(edit app, edit model, line) }
  for step in steps + [Step.restart(0, :everything)] {
    match step {
      :arrive(line) => arrive(edit app, edit model, line)
      :acknowledge(choice) | :take_back(choice) | :explain(choice, _, _) | :remove(choice) => {
        act(edit app, edit model, choice, step)
      }
      :explain_all(choice, _, _) => act(edit app, edit model, choice, step)
      :restart(gap, rereading) => {
        lines: List<Line> = match rereading {
          :nothing => []
          :everything => copy model.read
          :backward => model.read.reversed()
          :later_half => copy model.read[model.read.size / 2..]
        }

        _ = take app
        app = App.new(gap, open("j"))
        model = Model { gap, known: model.known }
        for line in lines { arrive(edit app, edit model, line) }
      }
    }

    expect_same(app, model)
  }
}
