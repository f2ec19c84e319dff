// The console's state, and what the technician can do to it. It knows nothing about the screen.
import idmap { Id }
import unicode
import ./feed { Feed, News, must_count }
import ./frame { Frame, Report }
import ./history { History, QuietGap }
import ./journal { Journal }
import ./jump { Search }
import ./ledger { Entry }
import ./mark { Change, Mark }
import ./network {
  Network, adds_to_port, gains_no_marks, gains_one_more, keeps_other_ports, only_gains,
  total_frames,
}
import ./selection { Selection }

part app_proofs

// A note is for the selected episode's frames, or for the port's that aren't acknowledged.
pub type Subject = episode | all_open

// A note that's being typed, and the selected port's frames that were chosen when it was begun.
pub data Draft { subject: Subject, frames: List<Id<Frame>>, typed: Text = "" }

// The boxes that can be open over the lists.
pub type Dialog = remove | jump(Search) | explain(Draft)

pub type App {
  pub readonly network: Network,
  pub readonly feed: Feed = Feed.new(),
  pub readonly journal: Journal? = none,
  pub readonly selection: Selection? = none,
  pub dialog: Dialog? = none,
}
  // While there are any ports, one of them is selected, at the time of one of its frames.
  claim match @selection {
    some(selection) => is_at_a_frame(@network, selection)
    none => @network.names.is_empty()
  }

spec fn is_at_a_frame(network: Network, selection: Selection) -> Bool {
  network.ports.get(selection.port_name) is some(port)
    and history.has_frame_at(port.frames.values, selection.at)
}

// The same episode is selected, by the same time.
spec fn keeps_selection(was: App, now: App) -> Bool {
  now.selection?.port_name == was.selection?.port_name and now.selection?.at == was.selection?.at
}

// No port has changed, and the same episode is selected.
spec fn only_looks(was: App, now: App) -> Bool {
  identical(now.network, was.network) and keeps_selection(was, now)
}

// The action wasn't taken, and the screen has a reason to give.
spec fn is_refused(was: App, now: App) -> Bool {
  only_looks(was, now) and was.journal is not none and now.journal?.failure is not none
}

pub fn App.new(gap: QuietGap, take journal: Journal? = none) -> App {
  claim result.network.gap == gap and result.network.ports.is_empty()

  App { network: Network.new(gap), journal }
}

pub fn App.receive(edit self, batch: [News]) {
  // Arrivals don't move the selection, or join the frames that are being explained.
  claim old @selection is none or keeps_selection(old self, self)
  claim @dialog == old @dialog

  // Each line but a blank one or a comment is kept as a frame, or counted as bad or as left out.
  claim counted(@feed, @network, @journal)
    == counted(old @feed, old @network, old @journal) + batch.count(news => must_count(news))

  claim only_gains(old @network, @network)
  claim if old @journal is none { @journal is none and gains_no_marks(old @network, @network) }

  for done, news in batch {
    invariant only_gains(old @network, @network)
    invariant if old @journal is none {
      @journal is none and gains_no_marks(old @network, @network)
    }

    invariant counted(@feed, @network, @journal)
      == counted(old @feed, old @network, old @journal)
        + batch[..done].count(one => must_count(one))
    invariant if @selection is some(selection) { is_at_a_frame(@network, selection) }

    spec before = @network
    spec saved = @journal
    take_in(edit @feed, edit @network, edit @journal, news)
    prove only_gains(old @network, @network)
        and (old @journal is not none or gains_no_marks(old @network, @network)) by {
      if news is :line(line)
          and frame.parse(line) returns some(report)
          and admitted(saved, report) is some((added, mark)) {
        gains_one_more(old @network, before, @network, report.port_name, added, mark)
      }
    }
  }

  if edit @selection is some(selection) {
    selection.catch_up(@network.ports[selection.port_name])
  } else if not @network.names.is_empty() {
    @selection = first_choice(@network, 0)
  }
}

fn take_in(edit feed: Feed, edit network: Network, edit journal: Journal?, news: News) {
  claim counted(feed, network, journal)
    == counted(old feed, old network, old journal) + Int(must_count(news))

  // A good line adds its frame to the port that it names, and nothing else changes a port.
  claim if news is :line(line)
      and frame.parse(line) returns some(report)
      and admitted(old journal, report) is some((added, mark)) {
    adds_to_port(old network, network, report.port_name, added, mark)
  } else {
    identical(network, old network)
  }

  claim (journal is none) == (old journal is none)

  var report = feed.receive(news) else return
  mark = if edit journal is some(saved) {
    saved.ledger.recognize(edit report) else return
  } else {
    Mark {}
  }

  network.add(report.port_name, report.frame, mark)
}

// A frame comes with the mark that the journal has for it, unless the journal has it as removed.
spec fn admitted(journal: Journal?, report: Report) -> (Frame, Mark)? {
  saved = journal?.ledger else return (report.frame, Mark {})
  numbered = ledger.next_of(saved, report)
  :kept(mark) = ledger.fate_in(saved.fates, numbered) else return none
  (numbered.frame, mark)
}

spec fn counted(feed: Feed, network: Network, journal: Journal?) -> Int {
  total_frames(network) + feed.bad_line_count + (journal?.ledger.left_out_count else 0)
}

// Returns the selected port's history.
pub fn App.port(self) -> read History? { @network.ports[(try @selection).port_name] }

pub fn App.port_row(self) -> Size {
  claim if @selection is some(selection) { @network.names.get(result) == selection.port_name }

  selection = @selection else return 0
  @network.position_of(selection.port_name)
}

pub fn App.episode_row(self) -> Size {
  claim if @selection is some(selection) {
    port = @network.ports[selection.port_name]
    result < port.timeline.size
      and port.episode(result).first <= selection.at <= port.episode(result).last
  }

  selection = @selection else return 0
  proof history.time_finds_episode(@network.ports[selection.port_name], selection.at)
  selection.row(@network.ports[selection.port_name])
}

pub fn App.select_port(edit self, row: Size) {
  claim @selection?.port_name == @network.names[row] and identical(@network, old @network)

  @selection = first_choice(@network, row)
}

// Returns the first open episode of the port in this row, or else its first episode.
fn first_choice(network: Network, row: Size) -> Selection {
  claim result.port_name == network.names[row] and is_at_a_frame(network, result)

  port_name = network.names[row]
  port = network.ports[port_name]
  Selection.new(port_name, port, port.first_open() else 0)
}

pub fn App.select_episode(edit self, row: Size) {
  claim @selection?.port_name == (old @selection)?.port_name and identical(@network, old @network)
  claim @selection is none or @episode_row() == row

  port_name = @selection?.port_name else return
  @selection = Selection.new(port_name, @network.ports[port_name], row)
}

// These frames of the selected port get the change and no other frame does, or else it's refused.
spec fn marks_or_refuses(was: App, now: App, chosen: [Id<Frame>], change: Change) -> Bool {
  name = was.selection?.port_name else return only_looks(was, now)
  is_refused(was, now)
    or (keeps_selection(was, now)
      and history.marks_only(was.network.ports[name], now.network.ports[name], chosen, change)
      and keeps_other_ports(was.network, now.network, name))
}

pub fn App.mark_episode(edit self, change: Change) {
  // The selected episode's frames get the change, and no other frame does.
  claim keeps_selection(old self, self)
  claim if (old self).port() is some(port) {
    marks_or_refuses(old self, self, port.members((old self).episode_row()), change)
  }

  // Holding the key down on a long episode shouldn't go through its frames each time.
  if change is :acknowledge and @port()?.episode(@episode_row()).is_acknowledged == true { return }
  @mark(@episode_frames(), change)
}

fn App.episode_frames(self) -> List<Id<Frame>> {
  port = @port() else return []
  copy port.members(@episode_row())
}

// Changes the marks of some of the selected port's frames.
fn App.mark(edit self, chosen: [Id<Frame>], change: Change) {
  claim marks_or_refuses(old self, self, chosen, change)

  // It's saved before it's done, and what's saved is the frames that it changes.
  claim before Network.mark { old @journal is none or Journal.save returned true }
  claim before Journal.save(_, entry) {
    entry.port_name == (old @selection)?.port_name
      and entry.frames == (old @network).ports[entry.port_name].changed_by(chosen, change)
      and entry.action == :mark(change)
  }

  edit selection = @selection else return
  if edit @journal is some(journal) {
    frames = @network.ports[selection.port_name].changed_by(chosen, change)
    if not journal.save(Entry { port_name: selection.port_name, frames, action: :mark(change) }) {
      return
    }
  }

  @network.mark(selection.port_name, chosen, change)
  if change is :explain(_) {
    selection.find_notes_again(@network.ports[selection.port_name])
  }
}

// The episode has to stay selected until the draft is finished or dropped.
pub fn App.start_draft(edit self) {
  claim only_looks(old self, self)
  claim if @port() is some(port) {
    @dialog == :explain(Draft { subject: :episode, frames: port.members(@episode_row()) })
  }

  @dialog = :explain(Draft { subject: :episode, frames: @episode_frames() })
}

// Starts a note for all of the selected port's open episodes, if it has any. The port has to stay
// selected until the draft is finished or dropped.
pub fn App.start_port_draft(edit self) {
  claim only_looks(old self, self)
  claim if @port() is some(port) and port.open_count() > 0 {
    @dialog == :explain(Draft { subject: :all_open, frames: port.open_frames() })
  } else {
    @dialog == old @dialog
  }

  port = @port() else return
  if port.open_count() > 0 {
    @dialog = :explain(Draft { subject: :all_open, frames: port.open_frames() })
  }
}

// Closes the box, acknowledges its draft's frames, and gives them its note.
pub fn App.finish_draft(edit self) {
  claim if old @dialog is some(:explain(draft)) {
    marks_or_refuses(old self, self, draft.frames, :explain(note_from(draft.typed)))
  } else {
    only_looks(old self, self)
  }

  some(:explain(draft)) = @dialog.take() else return
  @mark(draft.frames, :explain(note_from(draft.typed)))
}

fn note_from(typed: Str) -> Frozen<Text>? {
  note = unicode.trim(typed)
  if note.is_empty() { none } else { Frozen.of(Text(note)) }
}

// Removes the selected port, and selects its neighbor.
pub fn App.remove_port(edit self) {
  claim if old @selection is some(selection) and not is_refused(old self, self) {
    not @network.ports.has(selection.port_name)
      and keeps_other_ports(old @network, @network, selection.port_name)
  }

  // That's the next port, or the one before if there's no next.
  claim if old @selection is not none and not is_refused(old self, self) {
    (names, row) = ((old @network).names, (old self).port_row())
    @selection?.port_name == (names.get(row + 1) else names.get(row - 1))
  }

  // It's saved before it's done, and what's saved is the frames that the port has.
  claim before Network.remove { old @journal is none or Journal.save returned true }
  claim before Journal.save(_, entry) {
    entry.port_name == (old @selection)?.port_name
      and entry.frames == (old @network).ports[entry.port_name].frames.values
      and entry.action is :remove
  }

  port_name = @selection?.port_name else return
  if edit @journal is some(journal) {
    frames = @network.ports[port_name].frames.values
    if not journal.save(Entry { port_name, frames, action: :remove }) { return }
  }

  row = @port_row()
  @selection = none
  @network.remove(port_name)
  if not @network.names.is_empty() {
    @selection = first_choice(@network, min(row, @network.names.size - 1))
  }
}

pub fn App.open_episode(edit self) {
  claim only_looks(old self, self)

  if edit @selection is some(selection) { selection.open(@network.ports[selection.port_name]) }
}

pub fn App.close_episode(edit self) {
  claim only_looks(old self, self)

  if edit @selection is some(selection) { selection.close() }
}

pub fn App.select_frame(edit self, row: Size) {
  claim only_looks(old self, self)

  if edit @selection is some(selection) { selection.select_frame(row) }
}
