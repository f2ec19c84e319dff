type SmallTime = Int where -15 <= it <= 15

test "a listing that keeps up has its episode's frames, by time and then by arrival" (
  batches: List<List<SmallTime>>,
) {
  var port = History.new(3)
  port.add(Frame { at: 0, kind: "crc", detail: "opened" })
  var listing = Listing.new(port, 0), arrived = copy port.frames.values
  for batch in batches {
    for at in batch {
      added = Frame {
        at,
        kind: if at % 2 == 0 { "crc" } else { "runt" },
        detail: "{arrived.size}".bytes,
      }

      port.add(added)
      arrived.push(added)
    }

    position = port.position_at(0)
    listing.catch_up(port, position)

    episode = port.episode(position)
    expected =
      arrived.filter(one => episode.first <= one.at <= episode.last).sorted_by(one => one.at)
    expect listing.frames.map(id => port.frames.at(id)) == expected
    crcs = expected.count(one => one.kind == "crc")
    counted = [(-crcs, "crc"), (crcs - expected.size, "runt")].filter(pair => pair.0 < 0).sorted()
    expect listing.kinds.summary(80)
      == counted.map(((count, kind)) => "{(-count).with_commas()} {kind}").join(", ")
    expect expected[listing.selected_row(port)].detail == "opened"
  }
}
