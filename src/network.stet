// Every port that has reported an error.
import ./frame { Frame }
import ./history { History, QuietGap }

pub type Network {
  pub readonly gap: QuietGap,
  pub readonly ports: Map<Text, History> = Map(),
  // The ports' names, in the order that they're listed.
  pub readonly names: List<Text> = [],
}

pub fn Network.new(gap: QuietGap) -> Network { Network { gap } }

pub fn Network.add(edit self, name: Str, take frame: Frame) {
  if not @ports.has(name) {
    @names.insert(@position_of(name), name)
    @ports[name] = History.new(@gap)
  }

  @ports[name].add(frame)
}

// Acknowledges the episode at this position in the port's timeline.
pub fn Network.acknowledge(edit self, name: Str, position: Size) {
  @ports[name].acknowledge(position)
}

// Removes a port, with its episodes and their frames.
pub fn Network.remove(edit self, name: Str) {
  _ = @ports.swap_remove(name)
  @names.retain(other => other != name)
}

// Returns where this name is in `names`, or where it would go.
pub fn Network.position_of(self, name: Str) -> Size {
  key = (sort_key(name), name)
  @names.partition_point(other => (sort_key(other), other[..]) < key)
}

pub fn Network.frame_count(self) -> Int { @ports.map((_, port) => port.frames.size()).sum() }

pub fn Network.open_count(self) -> Int { @ports.map((_, port) => port.open_count()).sum() }

pub fn Network.acknowledged_count(self) -> Int {
  @ports.map((_, port) => port.acknowledged_count).sum()
}

// Sorts names as a technician would: without regard to case, and with eth2 before eth10.
fn sort_key(name: Str) -> List<u8> {
  var key = List<u8>()
  for run in name.bytes.chunks_by(byte => byte.is_digit()) {
    if run[0].is_digit() {
      // A number with more digits is larger, so its length goes first.
      digits = run[run.skip(0, "0")..]
      key.push('0')
      key.put_be64(u64(digits.size))
      key.extend(digits)
    } else {
      key.extend(run.lower_ascii())
    }
  }

  key
}
