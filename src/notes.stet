// The different notes on the selected episode's frames. They're kept between redraws, since a flaky
// link's episode can be too long to search for each one.
import ./follower { Follower }
import ./history { History, Place }

pub type Notes {
  follower: Follower,
  // Each note, and the place of the first frame that has it.
  places: Map<Text, Place> = Map(),
}

// Finds the notes of the episode at this position. Make a new one whenever its notes change.
pub fn Notes.new(port: History, position: Size) -> Notes {
  var notes = Notes { follower: Follower.new(port, position) }
  notes.catch_up(port, position)
  notes
}

// Takes in the frames that the episode has gained. It's now at this position.
pub fn Notes.catch_up(edit self, port: History, position: Size) {
  gain = @follower.take_gain(port, position)
  if gain.starts_over { @places = Map() }
  if not port.episode(position).has_note { return }
  for id in gain.frames {
    note = port.mark_of(id).note else continue
    edit place = @places.get_or_insert(note.value, port.place_of(id))
    if port.place_of(id) < place { place = port.place_of(id) }
  }
}

// Returns each note once, in the order of the episode's frames.
pub fn Notes.list(self) -> List<Text> {
  @places.entry_list().sorted_by(entry => entry.value).map(entry => entry.key)
}
