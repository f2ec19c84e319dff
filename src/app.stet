// The console's state, and what the technician can do to it. It knows nothing about the screen.
import ./feed { Feed, News }
import ./frame { Millis }
import ./history { History, QuietGap }
import ./jump { Search }
import ./listing { Listing }
import ./network { Network }

// A port, and a time within one of its episodes. Unlike a row's number, these mean the same
// episode after new frames have added others or joined it to its neighbor.
pub data Selection { port_name: Text, at: Millis }

pub type App {
  pub readonly network: Network,
  pub readonly feed: Feed = Feed.new(),
  // This is none only while there are no ports.
  pub readonly selection: Selection? = none,
  // The selected episode's frames, while it's opened.
  pub readonly listing: Listing? = none,
  pub is_confirming_removal: Bool = false,
  pub search: Search? = none,
}

pub fn App.new(gap: QuietGap) -> App { App { network: Network.new(gap) } }

pub fn App.receive(edit self, batch: [News]) {
  for news in batch {
    if @feed.receive(news) is some(report) { @network.add(report.port_name, report.frame) }
  }

  if @selection is none and not @network.names.is_empty() { @select_port(0) }
  row = @episode_row()
  if @selection is some(selection) and edit @listing is some(listing) {
    listing.catch_up(@network.ports[selection.port_name], row)
  }
}

// Returns the selected port's history.
pub fn App.port(self) -> read History? { @network.ports[(try @selection).port_name] }

pub fn App.port_row(self) -> Size {
  selection = @selection else return 0
  @network.position_of(selection.port_name)
}

pub fn App.episode_row(self) -> Size {
  selection = @selection else return 0
  @network.ports[selection.port_name].position_at(selection.at)
}

// Selects a port, and its first open episode if it has one.
pub fn App.select_port(edit self, row: Size) {
  @close_episode()
  port_name = @network.names[row]
  port = @network.ports[port_name]
  first_open = port.timeline.find_where(id => not port.episodes.at(id).is_acknowledged)
  @selection = Selection { port_name, at: port.episode(first_open else 0).first }
}

pub fn App.select_episode(edit self, row: Size) {
  @close_episode()
  edit selection = @selection else return
  selection.at = @network.ports[selection.port_name].episode(row).first
}

pub fn App.acknowledge(edit self) {
  selection = @selection else return
  @network.acknowledge(selection.port_name, @episode_row())
}

// Removes the selected port, and selects its neighbor.
pub fn App.remove_port(edit self) {
  row = @port_row()
  selection = @selection.take() else return
  @close_episode()
  @network.remove(selection.port_name)
  if not @network.names.is_empty() { @select_port(min(row, @network.names.size - 1)) }
}

pub fn App.open_episode(edit self) { @listing = Listing.new(@port() else return, @episode_row()) }

pub fn App.close_episode(edit self) { @listing = none }

pub fn App.select_frame(edit self, row: Size) {
  if edit @listing is some(listing) { listing.select(row) }
}
