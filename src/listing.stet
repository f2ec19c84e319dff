// The frames of the episode that has been opened, in order of time. It's kept between redraws,
// since a flaky link's episode can be too long to sort for each one.
import idmap { Id }
import ./follower { Follower }
import ./frame { Frame }
import ./history { History }
import ./kinds { Kinds }

pub type Listing {
  follower: Follower,
  pub readonly frames: List<Id<Frame>> = [],
  pub readonly kinds: Kinds = Kinds.new(),
  selected: Id<Frame>,
}

// Lists the episode at this position, and selects its earliest frame.
pub fn Listing.new(port: History, position: Size) -> Listing {
  follower = Follower.new(port, position)
  var listing = Listing { follower, selected: port.members(position)[0] }
  listing.catch_up(port, position)
  listing.select(0)
  listing
}

// Takes in the frames that the episode has gained. It's now at this position.
pub fn Listing.catch_up(edit self, port: History, position: Size) {
  gain = @follower.take_gain(port, position)
  if gain.starts_over { (@frames, @kinds) = ([], Kinds.new()) }
  earliest = gain.frames.map(id => port.place_of(id)).min() else return
  first_moved = @frames.partition_point(id => port.place_of(id) < earliest)
  @frames.extend(gain.frames)
  @frames[first_moved..].sort_by(id => port.place_of(id))
  @kinds.add(port, gain.frames)
}

pub fn Listing.selected_row(self, port: History) -> Size {
  @frames.partition_point(id => port.place_of(id) < port.place_of(@selected))
}

pub fn Listing.select(edit self, row: Size) { @selected = @frames[row] }
