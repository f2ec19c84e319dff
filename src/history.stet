// One port's frames, grouped into episodes. Its ids mean nothing in another port's History.
import idmap { Groups, Id, IdMap }
import ./frame { Frame, Millis }

// The longest silence, in milliseconds, that doesn't end an episode.
pub type QuietGap = Int where 0 <= it

// `first` and `last` are the times of its earliest and latest frames.
pub data Episode { first: Millis, last: Millis, is_acknowledged: Bool = false }

pub type History {
  pub readonly gap: QuietGap,
  pub readonly frames: IdMap<Frame> = IdMap.new(),
  pub readonly episodes: IdMap<Episode> = IdMap.new(),
  pub readonly grouping: Groups<Episode, Frame> = Groups.new(),
  // The episodes, from the earliest to the latest.
  pub readonly timeline: List<Id<Episode>> = [],
  pub readonly acknowledged_count: Size = 0,
}

pub fn History.new(gap: QuietGap) -> History { History { gap } }

pub fn History.open_count(self) -> Int { @timeline.size - @acknowledged_count }

// Returns the episode at this position in the timeline.
pub fn History.episode(self, position: Size) -> read Episode { @episodes.at(@timeline[position]) }

// Returns the frames of the episode at this position, in no particular order.
pub fn History.members(self, position: Size) -> [Id<Frame>] {
  @grouping.members_of(@timeline[position])
}

// Returns the position of the first episode that isn't over by this time, or else the timeline's
// size.
pub fn History.position_at(self, at: Millis) -> Size {
  @timeline.partition_point(id => at - @episodes.at(id).last > @gap)
}

pub fn History.acknowledge(edit self, position: Size) {
  edit episode = @episodes.at(@timeline[position])
  if episode.is_acknowledged { return }
  episode.is_acknowledged = true
  @acknowledged_count += 1
}

// Adds a frame, which may be earlier than those that are here. Its episode is then open.
pub fn History.add(edit self, take frame: Frame) {
  position = @position_at(frame.at)
  if not @is_reached_from(position, frame.at) {
    @start_episode(position, frame)
  } else if @is_reached_from(position + 1, frame.at) {
    @join_episodes(position, frame)
  } else {
    @extend_episode(position, frame)
  }
}

// Returns true if there's an episode at this position, and it starts by a quiet gap after `at`.
fn History.is_reached_from(self, position: Size, at: Millis) -> Bool {
  position < @timeline.size and @episode(position).first - at <= @gap
}

fn History.start_episode(edit self, position: Size, take frame: Frame) {
  id = @episodes.add(Episode { first: frame.at, last: frame.at })
  @timeline.insert(position, id)
  @grouping.put(id, @frames.add(frame))
}

fn History.extend_episode(edit self, position: Size, take frame: Frame) {
  id = @timeline[position]
  episode = @episodes.at(id)
  if episode.is_acknowledged { @acknowledged_count -= 1 }
  @episodes.at(id) = Episode {
    first: min(episode.first, frame.at),
    last: max(episode.last, frame.at),
  }

  @grouping.put(id, @frames.add(frame))
}

// Makes one episode of those at `position` and after it, for a frame that falls between them.
fn History.join_episodes(edit self, position: Size, take frame: Frame) {
  (earlier, later) = (@timeline[position], @timeline[position + 1])
  joined = Episode { first: @episodes.at(earlier).first, last: @episodes.at(later).last }
  if @episodes.at(earlier).is_acknowledged { @acknowledged_count -= 1 }
  if @episodes.at(later).is_acknowledged { @acknowledged_count -= 1 }

  // Moving the smaller one's frames keeps a long run of joins from taking quadratic time.
  is_earlier_larger = @grouping.members_of(earlier).size >= @grouping.members_of(later).size
  (kept, absorbed) = if is_earlier_larger { (earlier, later) } else { (later, earlier) }
  for moved in @grouping.remove_owner(absorbed) { @grouping.put(kept, moved) }
  _ = @episodes.remove(absorbed)
  _ = @timeline.remove(if is_earlier_larger { position + 1 } else { position })

  @episodes.at(kept) = joined
  @grouping.put(kept, @frames.add(frame))
}
