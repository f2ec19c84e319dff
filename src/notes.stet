// The different notes on the selected episode's frames. They're kept between redraws, since a flaky
// link's episode can be too long to search for each one.
import idmap { Id }
import ./frame { Millis }
import ./history { Episode, History }
import ./listing { order }

pub type Notes {
  episode: Id<Episode>,
  // How many of the episode's members have been searched.
  searched_count: Size = 0,
  // Each note, and the place in the episode of the first frame that has it.
  places: Map<Text, (Millis, Size)> = Map(),
}

// Finds the notes of the episode at this position. Make a new one whenever its notes change.
pub fn Notes.new(port: History, position: Size) -> Notes {
  var notes = Notes { episode: port.timeline.at(position) }
  notes.catch_up(port, position)
  notes
}

// Takes in the frames that the episode has gained. It's now at this position, and may have been
// joined to others.
pub fn Notes.catch_up(edit self, port: History, position: Size) {
  if port.timeline.at(position) != @episode { self = Notes { episode: port.timeline.at(position) } }
  if not port.episode(position).has_note { return }

  // An episode's members are only ever added at the end.
  members = port.members(position)
  for id in members[@searched_count..] {
    note = port.mark_of(id).note else continue
    edit place = @places.get_or_insert(note.value, order(port, id))
    if order(port, id) < place { place = order(port, id) }
  }

  @searched_count = members.size
}

// Returns each note once, in the order of the episode's frames.
pub fn Notes.list(self) -> List<Text> {
  @places.entry_list().sorted_by(entry => entry.value).map(entry => entry.key)
}
