import random

test "with more kinds than are ranked, the widest row still has the commonest, in order" {
  var rng = random.new(each(1, 2)), port = History.new(0), kinds = Kinds.new()
  var counts = Map<Text, Int>()
  for size in [2 * max_ranked, 1, 100, max_ranked] {
    known = port.frames.size()
    for _ in 0..size {
      kind = "{rng.below(3 * max_ranked)}"
      port.add(Frame { at: 0, kind: kind.bytes })
      counts.increment(kind)
    }

    kinds.add(port, port.frames.ids()[known..])
    ranked = counts.entry_list().sorted_by(entry => (-entry.value, entry.key[..]))
    summary = kinds.summary(Size.largest())
    expect summary == ranked[..max_ranked].map(entry => "{entry.value} {entry.key}").join(", ")
  }
}

test "even kinds that take no room fill the widest row" {
  var port = History.new(0), kinds = Kinds.new()
  for n in 0..2 * max_ranked {
    kind = n.to_radix(2, 1).replace("0", "\u{200b}").replace("1", "\u{301}")
    port.add(Frame { at: 0, kind: kind.bytes })
  }

  kinds.add(port, port.frames.ids())
  expect tui.display_width("0ms: {kinds.summary(0xffff)}") > 0xffff
}
