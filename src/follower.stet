// Follows one episode as frames arrive, so that what's kept about it needn't go through all of its
// frames each time.
import idmap { Id }
import ./frame { Frame }
import ./history { Episode, History }

pub type Follower {
  episode: Id<Episode>,
  // How many of its members have been handed over.
  taken_count: Size = 0,
}

// The frames that are new to a follower. If `starts_over`, the episode was joined into another, and
// these are all of that one's frames, so what was made of the earlier ones has to be dropped.
pub data Gain { frames: [Id<Frame>], starts_over: Bool }

// Follows the episode at this position. Its first gain is all of that episode's frames.
pub fn Follower.new(port: History, position: Size) -> Follower {
  Follower { episode: port.timeline.at(position) }
}

// The episode is now at this position, and may have been joined to others.
pub fn Follower.take_gain(edit self, port: History, position: Size) -> Gain {
  starts_over = port.timeline.at(position) != @episode
  if starts_over { self = Follower.new(port, position) }

  // An episode's members are only ever added at the end.
  frames = port.members(position)[@taken_count..]
  @taken_count += frames.size
  Gain { frames, starts_over }
}
