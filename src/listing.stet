// The frames of the episode that has been opened, in order of time. It's kept between redraws,
// since a flaky link's episode can be too long to sort for each one.
import idmap { Id }
import ./frame { Frame, Millis }
import ./history { Episode, History }
import ./kinds { Kinds }

pub type Listing {
  episode: Id<Episode>,
  pub readonly frames: List<Id<Frame>> = [],
  pub readonly kinds: Kinds = Kinds.new(),
  selected: Id<Frame>,
}

// Lists the episode at this position, and selects its earliest frame.
pub fn Listing.new(port: History, position: Size) -> Listing {
  var listing = Listing { episode: port.timeline.at(position), selected: port.members(position)[0] }
  listing.catch_up(port, position)
  listing.select(0)
  listing
}

// Takes in the frames that the episode has gained. It's now at this position, and may have been
// joined to others.
pub fn Listing.catch_up(edit self, port: History, position: Size) {
  if port.timeline.at(position) != @episode {
    self = Listing { episode: port.timeline.at(position), selected: @selected }
  }

  // An episode's members are only ever added at the end.
  gained = port.members(position)[@frames.size..]
  earliest = gained.map(id => order(port, id)).min() else return
  first_moved = @frames.partition_point(id => order(port, id) < earliest)
  @frames.extend(gained)
  @frames[first_moved..].sort_by(id => order(port, id))
  @kinds.add(port, gained)
}

pub fn Listing.selected_row(self, port: History) -> Size {
  @frames.partition_point(id => order(port, id) < order(port, @selected))
}

pub fn Listing.select(edit self, row: Size) { @selected = @frames[row] }

// Frames of the same millisecond stay in the order that they arrived.
pub fn order(port: History, id: Id<Frame>) -> (Millis, Size) {
  (port.frames.at(id).at, port.frames.position_of(id))
}
