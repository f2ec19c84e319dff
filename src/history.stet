// One port's frames, grouped into episodes. Its ids mean nothing in another port's History.
must only panic explicitly

import idmap { Groups, Id, IdMap }
import ./frame { Frame, Millis }
import ./mark { Change, Mark }
import ./rows { Rows }

// The longest silence, in milliseconds, that doesn't end an episode.
pub type QuietGap = Int where 0 <= it

// `first` and `last` are the times of its earliest and latest frames.
pub data Episode {
  first: Millis,
  last: Millis,
  is_acknowledged: Bool = false,
  has_note: Bool = false,
}

// Where a frame comes among its port's: by its time, and within a millisecond by its arrival.
pub type Place = (Millis, Size)

pub type History {
  pub readonly gap: QuietGap,
  pub readonly frames: IdMap<Frame> = IdMap.new(),
  // Each frame's mark, in the order of `frames.values`.
  pub readonly marks: List<Mark> = [],
  pub readonly episodes: IdMap<Episode> = IdMap.new(),
  pub readonly grouping: Groups<Episode, Frame> = Groups.new(),
  // The episodes, from the earliest to the latest.
  pub readonly timeline: Rows<Id<Episode>> = Rows.new(),
  pub readonly acknowledged_count: Size = 0,
}
  // No episode points at a missing frame, and no frame is in a missing episode.
  claim @grouping.joins(@episodes, @frames)
  // Every frame is in an episode. Groups can't put it in two.
  claim every id: Id<Frame> {
    if @frames.has(id) { @grouping.owner_of(id) is not none }
  }
  // The timeline lists every episode once.
  claim every id in @timeline.items { @episodes.has(id) }
  claim every id: Id<Episode> {
    if @episodes.has(id) { @timeline.items.has(id) }
  }
  claim @timeline.size == @episodes.values.size
  // The episodes are in order, with more than the quiet gap between them.
  claim every id in @timeline.items { @episodes.at(id).first <= @episodes.at(id).last }
  claim every j in 0..@timeline.size {
    every i in 0..j {
      @episodes.at(@timeline.items[j]).first - @episodes.at(@timeline.items[i]).last > @gap
    }
  }
  // Each frame is within its episode's times.
  claim every id: Id<Frame> {
    if @grouping.owner_of(id) is some(owner) {
      @episodes.at(owner).first <= @frames.at(id).at <= @episodes.at(owner).last
    }
  }
  // An episode starts and ends with a frame, so none is empty.
  claim every id in @timeline.items { has_frame_at(@frames.values, @episodes.at(id).first) }
  claim every id in @timeline.items { has_frame_at(@frames.values, @episodes.at(id).last) }
  // Until an episode's last frame, the next frame is never more than the quiet gap away.
  claim every id in @timeline.items {
    every at: Int {
      if @episodes.at(id).first - @gap <= at < @episodes.at(id).last {
        has_frame_soon(@frames.values, at, @gap)
      }
    }
  }
  // An episode is acknowledged exactly when all of its frames are.
  claim @marks.size == @frames.values.size
  claim every id in @timeline.items {
    @episodes.at(id).is_acknowledged == is_all_acknowledged(@grouping, @frames, @marks, id)
  }
  // It has a note exactly when one of its frames has.
  claim every id in @timeline.items {
    @episodes.at(id).has_note == has_any_note(@grouping, @frames, @marks, id)
  }
  // The running count is right.
  claim @acknowledged_count == @episodes.values.count(episode => episode.is_acknowledged)

pub spec fn has_frame_at(frames: [Frame], at: Int) -> Bool {
  any one in frames { one.at == at }
}

spec fn has_frame_soon(frames: [Frame], at: Int, gap: Int) -> Bool {
  any one in frames { at < one.at <= at + gap }
}

spec fn is_all_acknowledged(
  grouping: Groups<Episode, Frame>,
  frames: IdMap<Frame>,
  marks: [Mark],
  id: Id<Episode>,
) -> Bool {
  every member: Id<Frame> {
    if grouping.owner_of(member) == id { marks[frames.position_of(member)].is_acknowledged }
  }
}

spec fn has_any_note(
  grouping: Groups<Episode, Frame>,
  frames: IdMap<Frame>,
  marks: [Mark],
  id: Id<Episode>,
) -> Bool {
  any member: Id<Frame> {
    grouping.owner_of(member) == id and marks[frames.position_of(member)].note is not none
  }
}

// Returns true if a frame at this time would be part of the episode.
pub spec fn is_near(episode: Episode, at: Int, gap: Int) -> Bool {
  episode.first - gap <= at <= episode.last + gap
}

// All that adding a frame may do.
pub spec fn adds_only(was: History, now: History, added: Frame, mark: Mark) -> Bool {
  now.gap == was.gap
    and now.frames.values == was.frames.values + [added]
    and now.marks == was.marks + [mark]
    and keeps_ids(was.frames, now.frames)
    and (mark.is_acknowledged or reopens_for_new_frames(was, now))
    and keeps_distant_episodes(was, now, added.at)
}

// All that adding any number of frames may do.
pub spec fn only_gains(was: History, now: History) -> Bool {
  (kept, frames) = (was.frames.values.size, now.frames.values)
  now.gap == was.gap
    and kept <= frames.size
    and frames[..kept] == was.frames.values
    and now.marks[..kept] == was.marks
    and keeps_ids(was.frames, now.frames)
    and every id in was.timeline.items {
      is_untouched(was, now, id)
        or any new in kept..frames.size { is_near(was.episodes.at(id), frames[new].at, was.gap) }
    }
}

// A frame that was chosen by its id is still the one that has that id.
spec fn keeps_ids(was: IdMap<Frame>, now: IdMap<Frame>) -> Bool {
  every id: Id<Frame> {
    if was.has(id) { now.has(id) and now.position_of(id) == was.position_of(id) }
  }
}

// The frames from this one on, in order of arrival, are open and have no note.
pub spec fn is_unmarked_from(port: History, start: Int) -> Bool {
  every position in start..port.marks.size { port.marks[position] == Mark {} }
}

pub spec fn is_all_open(port: History) -> Bool {
  every id in port.timeline.items { not port.episodes.at(id).is_acknowledged }
}

// An episode that's still acknowledged was so before, and has gained no frame.
pub spec fn reopens_for_new_frames(was: History, now: History) -> Bool {
  every id in now.timeline.items {
    if now.episodes.at(id).is_acknowledged { is_untouched(was, now, id) }
  }
}

// An episode that's more than the quiet gap from this time keeps its frames and its mark.
pub spec fn keeps_distant_episodes(was: History, now: History, at: Int) -> Bool {
  every id in was.timeline.items {
    is_near(was.episodes.at(id), at, was.gap) or is_untouched(was, now, id)
  }
}

pub spec fn is_untouched(was: History, now: History, id: Id<Episode>) -> Bool {
  now.episodes.get(id) == was.episodes.get(id) and every member: Id<Frame> {
    (now.grouping.owner_of(member) == id) == (was.grouping.owner_of(member) == id)
  }
}

// The chosen frames get the change, and no other frame does. The episodes keep their frames.
pub spec fn marks_only(was: History, now: History, chosen: [Id<Frame>], change: Change) -> Bool {
  now.gap == was.gap
    and identical(now.frames, was.frames)
    and identical(now.grouping, was.grouping)
    and now.timeline.items == was.timeline.items
    and (every id in now.timeline.items {
      (before, after) = (was.episodes.at(id), now.episodes.at(id))
      after.first == before.first and after.last == before.last
    })
    and every id: Id<Frame> {
      if was.frames.has(id) {
        now.mark_of(id)
          == if chosen.has(id) { was.mark_of(id).after(change) } else { was.mark_of(id) }
      }
    }
}

// The rule in SPEC.md's words.
pub proof fn same_episode_exactly_when_close(port: History, a: Id<Frame>, b: Id<Frame>) {
  require port.frames.has(a) and port.frames.has(b)

  // They're consecutive: b isn't earlier, and no frame lies between them.
  require port.frames.at(a).at <= port.frames.at(b).at
  require every one in port.frames.values {
    not port.frames.at(a).at < one.at < port.frames.at(b).at
  }

  claim (port.grouping.owner_of(a) == port.grouping.owner_of(b))
    == (port.frames.at(b).at - port.frames.at(a).at <= port.gap)

  if port.grouping.owner_of(a) is some(id) and port.frames.at(a).at < port.episodes.at(id).last {
    prove has_frame_soon(port.frames.values, port.frames.at(a).at, port.gap)
  }
}

// The frames that an episode starts and ends with are its own.
pub proof fn ends_are_members(port: History, id: Id<Episode>, at: Millis) {
  require port.episodes.has(id)
    and (at == port.episodes.at(id).first or at == port.episodes.at(id).last)
  claim any member in port.grouping.members_of(id) { port.frames.at(member).at == at }

  prove has_frame_at(port.frames.values, at)

  spec member = port.frames.id_at(port.frames.values.find_where(one => one.at == at) else 0)
  prove port.grouping.owner_of(member) == id
  prove port.grouping.members_of(id).has(member)
}

// A frame's time finds the episode that has it.
pub proof fn time_finds_episode(port: History, at: Millis) {
  require has_frame_at(port.frames.values, at)
  claim port.position_at(at) < port.timeline.size
  claim port.episode(port.position_at(at)).first <= at <= port.episode(port.position_at(at)).last

  spec member = port.frames.id_at(port.frames.values.find_where(one => one.at == at) else 0)
  prove port.grouping.owner_of(member) is some(id) and port.timeline.items.has(id)
}

pub proof fn gains_one_more(start: History, was: History, now: History, added: Frame, mark: Mark) {
  require only_gains(start, was) and adds_only(was, now, added, mark)
  claim only_gains(start, now)
  claim if reopens_for_new_frames(start, was) and not mark.is_acknowledged {
    reopens_for_new_frames(start, now)
  }

  prove now.frames.values[was.frames.values.size] == added
}

pub proof fn unmarked_is_all_open(port: History) {
  require is_unmarked_from(port, 0)
  claim is_all_open(port)

  prove every id in port.timeline.items { not port.episodes.at(id).is_acknowledged } by {
    ends_are_members(port, id, port.episodes.at(id).first)
  }
}

pub fn History.new(gap: QuietGap) -> History { History { gap } }

pub fn History.open_count(self) -> Int {
  claim result == @episodes.values.count(episode => not episode.is_acknowledged)

  @timeline.size - @acknowledged_count
}

// Returns the episode at this position in the timeline.
pub fn History.episode(self, position: Size) -> read Episode {
  require position < @timeline.size
  claim result == @episodes.at(@timeline.items[position])

  @episodes.at(@timeline.at(position))
}

// Returns the frames of the episode at this position, in no particular order.
pub fn History.members(self, position: Size) -> [Id<Frame>] {
  require position < @timeline.size

  @grouping.members_of(@timeline.at(position))
}

pub fn History.mark_of(self, id: Id<Frame>) -> read Mark {
  require @frames.has(id)

  @marks[@frames.position_of(id)]
}

pub fn History.place_of(self, id: Id<Frame>) -> Place {
  require @frames.has(id)

  (@frames.at(id).at, @frames.position_of(id))
}

// Returns the frames that aren't acknowledged, in order of arrival.
pub fn History.open_frames(self) -> List<Id<Frame>> {
  claim every id: Id<Frame> {
    result.has(id) == (@frames.has(id) and not @mark_of(id).is_acknowledged)
  }

  @frames.ids().filter(id => not @mark_of(id).is_acknowledged)
}

// Returns the position of the earliest episode that's open.
pub fn History.first_open(self) -> Size? {
  for position in 0..@timeline.size {
    if not @episode(position).is_acknowledged { return position }
  }

  none
}

// Returns the position of the first episode that isn't over by this time, or else the timeline's
// size.
pub fn History.position_at(self, at: Millis) -> Size {
  claim result <= @timeline.size
  claim every i in 0..@timeline.size {
    (i < result) == (at - @episodes.at(@timeline.items[i]).last > @gap)
  }

  @timeline.size.partition_point(position => at - @episode(position).last > @gap)
}

// Returns those of the chosen frames whose marks the change would alter.
pub fn History.changed_by(self, chosen: [Id<Frame>], change: Change) -> List<Frame> {
  require every id in chosen { @frames.has(id) }
  claim result
    == chosen.filter(id => @mark_of(id).after(change) != @mark_of(id)).map(id => @frames.at(id))

  changed = chosen.filter(id => @mark_of(id).after(change) != @mark_of(id))
  changed.map(id => copy @frames.at(id))
}

// Changes the marks of the chosen frames, which may be in any of the episodes.
pub fn History.mark(edit self, chosen: [Id<Frame>], change: Change) {
  claim marks_only(old self, self, chosen, change)

  owners = owners_of(@grouping, chosen)
  change_marks(edit @marks, @frames, chosen, change)
  for id in owners {
    invariant @grouping.joins(@episodes, @frames)
    invariant @episodes.values.size == (old @episodes).values.size
    invariant @acknowledged_count == @episodes.values.count(episode => episode.is_acknowledged)
    invariant every one: Id<Episode> { @episodes.has(one) == (old @episodes).has(one) }
    invariant every one in @timeline.items {
      (before, after) = ((old @episodes).at(one), @episodes.at(one))
      after.first == before.first and after.last == before.last
    }

    // Only the episodes that are still to come may disagree with their frames.
    invariant every one in @timeline.items {
      _rest.has(one)
        or @episodes.at(one).is_acknowledged == is_all_acknowledged(@grouping, @frames, @marks, one)
    }

    invariant every one in @timeline.items {
      _rest.has(one) or @episodes.at(one).has_note == has_any_note(@grouping, @frames, @marks, one)
    }

    members = @grouping.members_of(id)
    is_acknowledged = members.all(member => @marks[@frames.position_of(member)].is_acknowledged)
    has_note = members.any(member => @marks[@frames.position_of(member)].note is not none)
    if @episodes.at(id).is_acknowledged { @acknowledged_count -= 1 }
    if is_acknowledged { @acknowledged_count += 1 }
    @episodes.at(id) = Episode { ..@episodes.at(id), is_acknowledged, has_note }
  }
}

// Returns the episodes that these frames are in.
fn owners_of(grouping: Groups<Episode, Frame>, chosen: [Id<Frame>]) -> Set<Id<Episode>> {
  claim every member in chosen { grouping.owner_of(member) is some(id) and result.has(id) }
  claim every id in result {
    any member in chosen { grouping.owner_of(member) == id }
  }

  var owners = Set<Id<Episode>>(), latest: Id<Episode>? = none
  for member in chosen {
    invariant if latest is some(id) { owners.has(id) }

    owner = grouping.owner_of(member) else panic("only this port's frames are chosen")

    // This saves a long episode from being looked up for each of its frames.
    if owner != latest { owners.add(owner) }
    latest = owner
  }

  owners
}

fn change_marks(edit marks: List<Mark>, frames: IdMap<Frame>, chosen: [Id<Frame>], change: Change) {
  proved require marks.size == frames.values.size and every id in chosen { frames.has(id) }
  claim marks.size == (old marks).size
  claim every id: Id<Frame> {
    if frames.has(id) {
      was = (old marks)[frames.position_of(id)]
      marks[frames.position_of(id)] == if chosen.has(id) { was.after(change) } else { was }
    }
  }

  for member in chosen {
    edit changed = marks[frames.position_of(member)]
    changed = changed.after(change)
  }
}

// Adds a frame, which may be earlier than those that are here. Its episode is then open, unless it
// comes with a mark from an earlier run.
pub fn History.add(edit self, take frame: Frame, take mark: Mark = Mark {}) {
  claim adds_only(old self, self, old frame, old mark)

  position = @position_at(frame.at)
  if not @is_reached_from(position, frame.at) {
    @start_episode(position, frame, mark)
  } else if @is_reached_from(position + 1, frame.at) {
    @join_episodes(position, frame, mark)
  } else {
    @extend_episode(position, frame, mark)
  }
}

// Returns true if there's an episode at this position, and it starts by a quiet gap after `at`.
fn History.is_reached_from(self, position: Size, at: Millis) -> Bool {
  position < @timeline.size and @episode(position).first - at <= @gap
}

fn lone_episode(frame: Frame, mark: Mark) -> Episode {
  Episode {
    first: frame.at,
    last: frame.at,
    is_acknowledged: mark.is_acknowledged,
    has_note: mark.note is not none,
  }
}

fn Episode.joined_to(self, other: Episode) -> Episode {
  Episode {
    first: min(@first, other.first),
    last: max(@last, other.last),
    is_acknowledged: @is_acknowledged and other.is_acknowledged,
    has_note: @has_note or other.has_note,
  }
}

fn History.start_episode(edit self, position: Size, take frame: Frame, take mark: Mark) {
  proved require position == @position_at(frame.at) and not @is_reached_from(position, frame.at)

  if mark.is_acknowledged { @acknowledged_count += 1 }
  id = @episodes.add(lone_episode(frame, mark))
  @timeline.insert(position, id)
  @grouping.put(id, @frames.add(frame))
  @marks.push(mark)
}

fn History.extend_episode(edit self, position: Size, take frame: Frame, take mark: Mark) {
  proved require position == @position_at(frame.at) and @is_reached_from(position, frame.at)
  proved require not @is_reached_from(position + 1, frame.at)

  id = @timeline.at(position)
  episode = @episodes.at(id)
  if episode.is_acknowledged and not mark.is_acknowledged { @acknowledged_count -= 1 }
  @episodes.at(id) = episode.joined_to(lone_episode(frame, mark))
  @grouping.put(id, @frames.add(frame))
  @marks.push(mark)
}

// Makes one episode of those at `position` and after it, for a frame that falls between them.
fn History.join_episodes(edit self, position: Size, take frame: Frame, take mark: Mark) {
  proved require position == @position_at(frame.at) and @is_reached_from(position + 1, frame.at)
  claim adds_only(old self, self, old frame, old mark)

  (earlier, later) = (@timeline.at(position), @timeline.at(position + 1))
  joined = @episodes.at(earlier).joined_to(lone_episode(frame, mark)).joined_to(@episodes.at(later))
  if @episodes.at(earlier).is_acknowledged { @acknowledged_count -= 1 }
  if @episodes.at(later).is_acknowledged { @acknowledged_count -= 1 }

  // Moving the smaller one's frames keeps a long run of joins from taking quadratic time.
  is_earlier_larger = @grouping.members_of(earlier).size >= @grouping.members_of(later).size
  (kept, absorbed) = if is_earlier_larger { (earlier, later) } else { (later, earlier) }
  move_frames(edit @grouping, absorbed, kept, @episodes, @frames)
  spec counted = @episodes.values.count(episode => episode.is_acknowledged)
  spec was_acknowledged = @episodes.at(absorbed).is_acknowledged
  _ = @episodes.remove(absorbed)
  prove @episodes.values.count(episode => episode.is_acknowledged)
    == counted - Int(was_acknowledged)
  @timeline.remove(if is_earlier_larger { position + 1 } else { position })

  if joined.is_acknowledged { @acknowledged_count += 1 }
  @episodes.at(kept) = joined
  added = @frames.add(frame)
  @grouping.put(kept, added)
  @marks.push(mark)
  prove @marks[@frames.position_of(added)] == old mark and @grouping.owner_of(added) == kept
  prove every member: Id<Frame> {
    if (old @grouping).owner_of(member) is some(owner) {
      @marks[@frames.position_of(member)] == (old self).mark_of(member)
        and @grouping.owner_of(member) == if owner == absorbed { kept } else { owner }
    }
  }

  prove every member: Id<Frame> {
    if @grouping.owner_of(member) is not none {
      member == added or (old @grouping).owner_of(member) is not none
    }
  }

  prove joined.is_acknowledged == is_all_acknowledged(@grouping, @frames, @marks, kept)
  prove joined.has_note == has_any_note(@grouping, @frames, @marks, kept)
  prove every id in @timeline.items {
    id == kept
      or (id != absorbed
        and (old @timeline).items.has(id)
        and @episodes.at(id) == (old @episodes).at(id))
  }

  prove every id: Id<Episode> {
    if id != kept and id != absorbed {
      is_all_acknowledged(@grouping, @frames, @marks, id)
          == is_all_acknowledged(old @grouping, old @frames, old @marks, id)
        and has_any_note(@grouping, @frames, @marks, id)
          == has_any_note(old @grouping, old @frames, old @marks, id)
    }
  }
}

// Only the claims need `episodes` and `frames`.
fn move_frames(
  edit grouping: Groups<Episode, Frame>,
  from: Id<Episode>,
  to: Id<Episode>,
  episodes: IdMap<Episode>,
  frames: IdMap<Frame>,
) {
  proved require grouping.joins(episodes, frames) and episodes.has(to)
  claim every id: Id<Frame> {
    was = (old grouping).owner_of(id)
    grouping.owner_of(id) == if was == from { some(to) } else { was }
  }

  moved = grouping.remove_owner(from)
  for done, member in moved {
    invariant grouping.joins(episodes, frames)
    invariant every id: Id<Frame> {
      was = (old grouping).owner_of(id)
      grouping.owner_of(id)
        == if was != from { was } else if moved[..done].has(id) { some(to) } else { none }
    }

    grouping.put(to, member)
  }
}
