// How many of an episode's frames there are of each kind. The commonest are kept in order between
// redraws, since a feed that puts a number in each kind has too many to sort for each one.
import idmap { Id }
import sorted { SortedSet }
import extra/tui
import ./frame { Frame }
import ./history { History }

// No row has room for more. A terminal's width has 16 bits, and each kind takes four columns or
// more.
const max_ranked = (1 << 16) / 4

// Frames are counted this many at a time, so that a common kind is only ranked again once for each.
const frames_per_chunk = 4096

pub type Kinds {
  counts: Map<Text, Int> = Map(),
  // The commonest kinds. Each count is negated, so that the largest comes first.
  ranking: SortedSet<(Int, Text)> = SortedSet.new(),
}

pub fn Kinds.new() -> Kinds { Kinds {} }

pub fn Kinds.add(edit self, port: History, frames: [Id<Frame>]) {
  for chunk in frames.chunks(frames_per_chunk) {
    var gains = Map<Text, Int>()
    for id in chunk { gains.increment(port.frames.at(id).kind.utf8_lossy()) }
    for kind, gain in gains { @count(kind, gain) }
  }
}

// Counts only grow, so a kind that isn't ranked can't overtake another until it's counted again.
fn Kinds.count(edit self, kind: Str, gain: Int) {
  edit count = @counts.get_or_insert(kind, 0)
  if count > 0 { _ = @ranking.remove((-count, kind)) }
  count += gain
  if @ranking.size() == max_ranked and @ranking.last() is some(last) {
    if (last.0, last.1[..]) < (-count, kind) { return }
    _ = @ranking.pop_last()
  }

  _ = @ranking.add((-count, kind))
}

// Lists the kinds from the commonest down, as in `2 crc, 1 runt`, until it's filled these columns.
pub fn Kinds.summary(self, columns: Size) -> Text {
  var listed = List<Text>(), width = 0
  for (negated, kind) in @ranking.iter() {
    if width > columns { break }
    entry = "{(-negated).with_commas()} {kind}"
    width += tui.display_width("{entry}, ")
    listed.push(entry)
  }

  listed.join(", ")
}
