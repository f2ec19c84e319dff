// The selected episode, and what's kept about it between redraws. They're one value, so that
// selecting another episode can't leave the last one's notes or frames on the screen.
import ./frame { Millis }
import ./history { History }
import ./listing { Listing }
import ./notes { Notes }

pub type Selection {
  // A port, and a time within one of its episodes. Unlike a row's number, these mean the same
  // episode after new frames have added others or joined it to its neighbor.
  pub readonly port_name: Text,
  pub readonly at: Millis,
  pub readonly notes: Notes,
  // The episode's frames, while it's opened.
  pub readonly listing: Listing? = none,
}

// Selects the episode in this row. Here and below, `port` is the history of the port that's named.
pub fn Selection.new(port_name: Str, port: History, row: Size) -> Selection {
  Selection { port_name, at: port.episode(row).first, notes: Notes.new(port, row) }
}

pub fn Selection.row(self, port: History) -> Size { port.position_at(@at) }

// Takes in the frames that the episode has gained.
pub fn Selection.catch_up(edit self, port: History) {
  row = @row(port)
  if edit @listing is some(listing) { listing.catch_up(port, row) }
  @notes.catch_up(port, row)
}

// Catching up only looks at new frames, so this is needed once others have been given a note.
pub fn Selection.find_notes_again(edit self, port: History) { @notes = Notes.new(port, @row(port)) }

pub fn Selection.open(edit self, port: History) { @listing = Listing.new(port, @row(port)) }

pub fn Selection.close(edit self) { @listing = none }

pub fn Selection.select_frame(edit self, row: Size) {
  if edit @listing is some(listing) { listing.select(row) }
}
