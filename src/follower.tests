type SmallTime = Int where -15 <= it <= 15

test "the gains since it last started over are the episode's frames, once each" (
  batches: List<List<SmallTime>>,
) {
  var port = History.new(3)
  port.add(Frame { at: 0, kind: "crc" })
  var follower = Follower.new(port, 0), taken = List<Id<Frame>>()
  for batch in batches {
    for at in batch { port.add(Frame { at, kind: "crc" }) }
    position = port.position_at(0)
    gain = follower.take_gain(port, position)
    if gain.starts_over { taken.clear() }
    taken.extend(gain.frames)
    expect taken == port.members(position)
    expect follower.take_gain(port, position).frames.is_empty()
  }
}
