// Every port that has reported an error.
import idmap { Id }
import ./frame { Frame }
import ./history { History, QuietGap }
import ./mark { Change, Mark }

pub type Network {
  pub readonly gap: QuietGap,
  pub readonly ports: Map<Text, History> = Map(),
  // The ports' names, in the order that they're listed.
  pub readonly names: List<Text> = [],
}
  // Exactly the ports that exist are listed.
  claim every name: Text { @names.has(name) == @ports.has(name) }
  // They're listed once each, and in order.
  claim @names.size == @ports.size
  claim every j in 0..@names.size {
    every i in 0..j { is_listed_before(@names[i], @names[j]) }
  }
  // A port is only here if it has an episode.
  claim every _, port in @ports { port.gap == @gap and port.timeline.size > 0 }

spec fn is_listed_before(a: Str, b: Str) -> Bool { (sort_key(a), a) < (sort_key(b), b) }

pub spec fn keeps_other_ports(was: Network, now: Network, name: Str) -> Bool {
  now.gap == was.gap and every other: Text {
    other == name or identical(now.ports.get(other), was.ports.get(other))
  }
}

// The frame goes to its own port, which keeps its frames, and the marks of its other episodes.
pub spec fn adds_to_port(was: Network, now: Network, name: Str, added: Frame, mark: Mark) -> Bool {
  keeps_other_ports(was, now, name)
    and now.ports.get(name) is some(port)
    and match was.ports.get(name) {
      some(before) => history.adds_only(before, port, added, mark)
      none => port.frames.values == [added] and port.marks == [mark]
    }
}

// Ports only gain frames, the others keep their marks, and an episode only changes if one is near.
pub spec fn only_gains(was: Network, now: Network) -> Bool {
  now.gap == was.gap and every name: Text {
    match (was.ports.get(name), now.ports.get(name)) {
      (some(before), some(port)) => history.only_gains(before, port)
      (before, _) => before is none
    }
  }
}

// No frame that was gained is acknowledged or has a note, so every episode that gained one is open.
pub spec fn gains_no_marks(was: Network, now: Network) -> Bool {
  every name: Text {
    match (was.ports.get(name), now.ports.get(name)) {
      (some(before), some(port)) => history.is_unmarked_from(port, before.marks.size)
        and history.reopens_for_new_frames(before, port)
      (none, some(port)) => history.is_unmarked_from(port, 0) and history.is_all_open(port)
      (_, none) => true
    }
  }
}

pub spec fn total_frames(network: Network) -> Int {
  network.ports.values().sum(port => port.frames.values.size)
}

pub proof fn gains_one_more(
  start: Network,
  was: Network,
  now: Network,
  name: Str,
  added: Frame,
  mark: Mark,
) {
  require only_gains(start, was) and adds_to_port(was, now, name, added, mark)
  claim only_gains(start, now)
  claim if gains_no_marks(start, was) and mark == Mark {} { gains_no_marks(start, now) }

  if start.ports.get(name) is some(first) {
    history.gains_one_more(first, was.ports[name], now.ports[name], added, mark)
  }

  if gains_no_marks(start, was) and mark == Mark {} and not start.ports.has(name) {
    prove history.is_unmarked_from(now.ports[name], 0)
    history.unmarked_is_all_open(now.ports[name])
  }
}

pub fn Network.new(gap: QuietGap) -> Network { Network { gap } }

pub fn Network.add(edit self, name: Str, take frame: Frame, take mark: Mark = Mark {}) {
  claim adds_to_port(old self, self, name, old frame, old mark)
  claim total_frames(self) == total_frames(old self) + 1

  if not @ports.has(name) {
    @names.insert(@position_of(name), name)
    @ports[name] = History.new(@gap)
  }

  @ports[name].add(frame, mark)
}

// Changes the marks of some of the port's frames.
pub fn Network.mark(edit self, name: Str, chosen: [Id<Frame>], change: Change) {
  claim @ports.get(name) is some(port)
    and (old @ports).get(name) is some(was)
    and history.marks_only(was, port, chosen, change)

  claim keeps_other_ports(old self, self, name)

  @ports[name].mark(chosen, change)
}

// Removes a port, with its episodes and their frames.
pub fn Network.remove(edit self, name: Str) {
  claim not @ports.has(name)
  claim if (old @ports).has(name) {
    row = (old self).position_of(name)
    @names == (old @names)[..row] + (old @names)[row + 1..]
  }

  claim keeps_other_ports(old self, self, name)

  if not @ports.has(name) { return }
  _ = @names.remove(@position_of(name))
  _ = @ports.swap_remove(name)
}

// Returns where this name is in `names`, or where it would go.
pub fn Network.position_of(self, name: Str) -> Size {
  claim result <= @names.size
  claim if @ports.has(name) { @names.get(result) == name }

  key = (sort_key(name), name)
  @names.partition_point(other => (sort_key(other), other[..]) < key)
}

pub fn Network.frame_count(self) -> Int {
  claim result == total_frames(self)

  @ports.map((_, port) => port.frames.size()).sum()
}

pub fn Network.open_count(self) -> Int {
  claim result == @ports.values()
    .sum(port => port.episodes.values.count(episode => not episode.is_acknowledged))

  @ports.map((_, port) => port.open_count()).sum()
}

pub fn Network.acknowledged_count(self) -> Int {
  claim result
    == @ports.values().sum(port => port.episodes.values.count(episode => episode.is_acknowledged))

  // The acknowledged count never exceeds the total.
  claim result <= @ports.values().sum(port => port.episodes.values.size)

  @ports.map((_, port) => port.acknowledged_count).sum()
}

// Sorts names as a technician would: without regard to case, and with eth2 before eth10.
fn sort_key(name: Str) -> List<u8> {
  // The claims about the list's order only hold if this returns.
  claim never panics
  claim terminates

  var key = List<u8>()
  for run in name.bytes.chunks_by(byte => byte.is_digit()) {
    if run[0].is_digit() {
      // A number with more digits is larger, so its length goes first.
      digits = run[run.skip(0, "0")..]
      key.push('0')
      key.put_be64(u64(digits.size))
      key.extend(digits)
    } else {
      key.extend(run.lower_ascii())
    }
  }

  key
}
