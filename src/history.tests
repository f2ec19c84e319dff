import random

fn history_of(gap: QuietGap, times: [Millis]) -> History {
  var history = History.new(gap)
  for at in times { history.add(Frame { at, kind: "crc" }) }
  history
}

// Returns the times in each episode, and checks that its ends are those of its frames.
fn History.times(self) -> List<List<Millis>> {
  expect @episodes.size() == @timeline.size
  List.filled_by(@timeline.size, position => {
    id = @timeline.at(position)
    times = @grouping.members_of(id).map(member => @frames.at(member).at).sorted()
    expect times.first() == @episodes.at(id).first and times.last() == @episodes.at(id).last
    times
  })
}

// The rule as SPEC.md words it: sort the frames, and split wherever the port was quiet for longer.
fn split_at_gaps(gap: Int, times: [Millis]) -> List<List<Millis>> {
  var groups = List<List<Millis>>()
  sorted = times.sorted()
  for index, at in sorted {
    if index == 0 or at - sorted[index - 1] > gap { groups.push([]) }
    groups[groups.size - 1].push(at)
  }

  groups
}

test "a silence of exactly the gap continues an episode, and a longer one ends it" {
  expect history_of(10, [0, 10, 20, 31]).times() == [[0, 10, 20], [31]]
}

test "with no gap, only frames of the same millisecond share an episode" {
  expect history_of(0, [5, 6, 5]).times() == [[5, 5], [6]]
}

test "a late frame can start, extend or join episodes" {
  expect history_of(10, [0, 40, 20]).times() == [[0], [20], [40]]
  expect history_of(10, [0, 40, 30]).times() == [[0], [30, 40]]
  expect history_of(10, [0, 20, 10]).times() == [[0, 10, 20]]
  expect history_of(10, [0, 20, 21, 10]).times() == [[0, 10, 20, 21]]
}

test "the widest times and gap don't overflow" {
  (earliest, latest) = (Millis(-62_167_219_200_000), Millis(253_402_300_799_999))
  expect history_of(Int.max_value(), [latest, earliest]).times() == [[earliest, latest]]
  expect history_of(0, [latest, earliest]).times() == [[earliest], [latest]]
}

// These are small, so that frames often tie or fall exactly a gap apart.
type SmallGap = Int where 0 <= it <= 6
type SmallTime = Int where -20 <= it <= 40

test "frames in any order are grouped as if they were sorted" (
  gap: SmallGap,
  drawn: List<SmallTime>,
) {
  times = drawn.map(at => Millis(at))
  expect history_of(gap, times).times() == split_at_gaps(gap, times)
}

fn History.acknowledge(edit self, position: Size) { @mark(copy @members(position), :acknowledge) }

fn History.states(self) -> List<Bool> {
  List.filled_by(@timeline.size, position => @episode(position).is_acknowledged)
}

test "acknowledging twice counts once" {
  var history = history_of(10, [0, 20])
  history.acknowledge(1)
  history.acknowledge(1)
  expect history.states() == [false, true]
  expect history.acknowledged_count == 1 and history.open_count() == 1
}

test "an episode is acknowledged once all of its frames are, and until one is taken back" {
  var history = history_of(10, [0, 5, 20])
  (first, second) = (history.members(0)[0], history.members(0)[1])
  history.mark([first], :acknowledge)
  expect history.states() == [false, false]
  history.mark([second], :acknowledge)
  expect history.states() == [true, false] and history.acknowledged_count == 1
  history.mark([each(first, second)], :take_back)
  expect history.states() == [false, false] and history.acknowledged_count == 0
}

test "frames of several episodes can be marked at once, in any order" {
  var history = history_of(10, [0, 20, 5, 25, 40, 60])
  ids = history.frames.ids()
  history.mark([ids[0], ids[5], ids[1], ids[2]], :explain(Frozen.of(Text("cable"))))
  expect history.states() == [true, false, false, true] and history.acknowledged_count == 2
  expect List.filled_by(4, row => history.episode(row).has_note) == [true, true, false, true]
}

test "a new frame reopens its own episode, and no other" {
  var history = history_of(10, [0, 20, 60])
  for position in 0..3 { history.acknowledge(position) }
  (at, marks): (Millis, List<Bool>) =
    each((20, [true, false, true]), (10, [false, true]), (40, [true, true, false, true]))
  history.add(Frame { at, kind: "crc" })
  expect history.states() == marks and history.open_count() == 1
}

test "frames that come with marks give their episodes a state and a star, in any order" (
  gap: SmallGap,
  drawn: List<(SmallTime, Mark)>,
) {
  var history = History.new(gap)
  for (at, mark) in drawn { history.add(Frame { at, kind: "crc" }, mark) }
  for position, times in split_at_gaps(gap, drawn.map(((at, _)) => Millis(at))) {
    marks = drawn.filter(((at, _)) => times.has(at)).map(((_, mark)) => mark)
    expect history.episode(position).is_acknowledged == marks.all(mark => mark.is_acknowledged)
    expect history.episode(position).has_note == marks.any(mark => mark.note is not none)
  }

  expect history.acknowledged_count == history.states().count(state => state)
}

test "a frame that joins two episodes leaves them acknowledged only if all three were" {
  var history = History.new(10)
  states = [each(false, true), each(false, true), each(false, true)]
  for index, at in [0, 20, 10] {
    history.add(Frame { at, kind: "crc" }, Mark { is_acknowledged: states[index] })
  }

  is_acknowledged = not states.has(false)
  expect history.states() == [is_acknowledged]
    and history.acknowledged_count == Int(is_acknowledged)
}

type Order = oldest_first | newest_first | shuffled | one_capture_after_another

fn many_times(count: Size, order: Order, step: Int) -> List<Millis> {
  var times = List.filled_by(count, index => Millis(index * step)), rng = random.new(1)
  match order {
    :oldest_first => {}
    :newest_first => times.reverse()
    :shuffled => rng.shuffle(edit times)
    :one_capture_after_another => times.sort_by(at => at / step % 2)
  }

  times
}

// Quadratic work on this many frames goes over a test's limit of steps, which `set_time_limit`
// would lift.
test "no order of many separate episodes takes quadratic time" {
  expect history_of(10, many_times(70_000, each(Order.all), 11)).open_count() == 70_000
}

test "no order of many frames that join into one episode takes quadratic time" {
  expect history_of(10, many_times(130_000, each(Order.all), 10)).open_count() == 1
}
