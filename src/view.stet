// What the screen shows, and what each key does.
import extra/term_ui as ui
import extra/tui { Style }
import ./app { App, Subject }
import ./feed { Feed }
import ./history { Episode, History }
import ./journal { Journal }
import ./jump
import ./listing { Listing }
import ./name_label
import ./network { Network }
import ./notes { Notes }
import ./words

const open_style = Style { color: :red, bold: true }
const acknowledged_style = Style { color: :green }
const warning_style = Style { color: :yellow }

// A panel has a corner and a space on each side of its title.
const title_margins = 4

const port_columns = [
  ui.TableColumn { title: "Port" },
  ui.TableColumn { title: "Open", width: :fit, align: :right },
  ui.TableColumn { title: "Ack", width: :fit, align: :right },
]

const episode_columns = [
  ui.TableColumn { title: "State", width: :fit },
  ui.TableColumn { title: "Start (UTC)" },
  ui.TableColumn { title: "Length", width: :fit, align: :right },
  ui.TableColumn { title: "Frames", width: :fit, align: :right },
]

const frame_columns = [
  ui.TableColumn { title: "Time (UTC)", width: :fit },
  ui.TableColumn { title: "Gap", width: :fit, align: :right },
  ui.TableColumn { title: "Kind", width: :at_most(16) },
  ui.TableColumn { title: "Detail" },
]

// This runs several times for each key, so it changes the state only in a handler.
pub fn show(edit app: App) {
  header(app.network, app.feed)
  var is_name_cut = false
  if app.selection is none {
    ui.panel("Ports", height: :fill, () => ui.label("No port has any errors."))
  } else if app.selection?.listing is not none {
    is_name_cut = frame_list(edit app)
  } else {
    ui.row(height: :fill, () => {
      port_list(edit app)
      is_name_cut = episode_list(edit app)
    })

    port_keys(edit app)
  }

  if app.selection is some(selection) { note_rows(selection.notes) }

  // This row has no caption or border, so that a name as wide as the screen is still whole.
  if is_name_cut and app.selection is some(selection) { name_label.show(selection.port_name) }

  if app.journal is some(journal) { journal_warnings(journal) }
  feed_warnings(app.feed)
  if ui.is_pressed(:char('q'), help: "quit") { ui.quit() }
  ui.key_help()
  match app.dialog else return {
    :remove => removal_dialog(edit app)
    :jump(_) => jump_dialog(edit app)
    :explain(draft) => explain_dialog(edit app, draft.subject)
  }
}

fn port_keys(edit app: App) {
  row = app.port_row()
  if ui.is_pressed(:char('n'), help: "next") and row + 1 < app.network.names.size {
    app.select_port(row + 1)
  }

  if ui.is_pressed(:char('p'), help: "prev") and row > 0 { app.select_port(row - 1) }
  if ui.is_pressed(:char('/'), help: "jump") { app.dialog = :jump(jump.Search {}) }

  // The key help would call E "shift+e", so it's listed with d, which works in the same places.
  if ui.is_pressed(:char('d'), help: "remove  E explain all") { app.dialog = :remove }
  if ui.is_pressed(:char('E')) { app.start_port_draft() }
}

fn episode_keys(edit app: App) {
  if ui.is_pressed(:char('a'), help: "ack") { app.mark_episode(:acknowledge) }
  if ui.is_pressed(:char('e'), help: "explain") { app.start_draft() }
  if ui.is_pressed(:char('u'), help: "reopen") { app.mark_episode(:take_back) }
}

fn header(network: Network, feed: Feed) {
  ui.row(gap: 2, () => {
    ui.label("{network.open_count().with_commas()} open", style: open_style)
    ui.label("{network.acknowledged_count().with_commas()} acknowledged", style: acknowledged_style)
    ports = network.names.size.with_noun("port", "ports")
    frames = network.frame_count().with_noun("frame", "frames")
    sizes = "{ports}  {frames}  gap {network.gap}ms"
    ui.label(sizes, style: ui.theme().muted, align: :right, width: :fill)
    ui.label(match feed.state {
      :reading => "live"
      :ended => "ended"
      :failed(_) => "failed"
    })
  })
}

fn port_list(edit app: App) {
  ui.panel("Ports", width: :percent(35), () => {
    (names, was) = (app.network.names[..], app.port_row())
    chosen = ui.table_list("ports", port_columns, names.size, was, (row, column) => {
      port_cell(names[row], app.network.ports[names[row]], column)
    })

    if chosen != was { app.select_port(chosen) }
    if ui.is_pressed(:enter, help: "episodes") or ui.is_pressed(:right) { ui.focus("episodes") }
  })
}

fn port_cell(name: Str, port: History, column: Size) {
  match column {
    0 => name_label.show(name)
    1 => ui.label(port.open_count().with_commas(), align: :right)
    else => ui.label(port.acknowledged_count.with_commas(), align: :right)
  }
}

// A panel with a port's name in its title. Returns true if the name had to be cut.
fn port_panel(caption: Str, name: Str, children: fn()) -> Bool {
  var is_cut = false
  ui.with_size((columns, _) => {
    shown = name_label.shortened(name, columns - title_margins - caption.size)
    is_cut = shown != name
    ui.panel("{caption}{shown}", height: :fill, children)
  })

  is_cut
}

// Returns true if its title had no room for the port's whole name.
fn episode_list(edit app: App) -> Bool {
  name = app.selection?.port_name else return false
  port_panel("Episodes of ", name, () => {
    port = app.port() else return
    was = app.episode_row()
    chosen = ui.table_list("episodes", episode_columns, port.timeline.size, was, (row, column) => {
      episode_cell(port, row, column)
    })

    if chosen != was { app.select_episode(chosen) }
    if ui.is_pressed(:enter, help: "frames") or ui.is_pressed(:right) { app.open_episode() }
    episode_keys(edit app)
    if ui.is_pressed(:escape, help: "ports") or ui.is_pressed(:left) { ui.focus("ports") }
  })
}

fn episode_cell(port: History, row: Size, column: Size) {
  episode = port.episode(row)
  match column {
    0 => state_label(episode)
    1 => ui.label(words.timestamp(episode.first))
    2 => ui.label(words.length(episode.last - episode.first), align: :right)
    else => ui.label(port.members(row).size.with_commas(), align: :right)
  }
}

// Returns true if its title had no room for the port's whole name.
fn frame_list(edit app: App) -> Bool {
  name = app.selection?.port_name else return false
  port_panel("Episode of ", name, () => {
    port = app.port() else return
    listing = app.selection?.listing else return
    episode_summary(port.episode(app.episode_row()), listing)
    was = listing.selected_row(port)
    chosen = ui.table_list("frames", frame_columns, listing.frames.size, was, (row, column) => {
      frame_cell(port, listing, row, column)
    })

    // The table cuts a long detail short.
    ui.separator()
    selected = port.frames.at(listing.frames[was])
    ui.column(
      height: :at_most(4),
      () => ui.text("{selected.kind.utf8_lossy()} {selected.detail.utf8_lossy()}"),
    )

    if chosen != was { app.select_frame(chosen) }
    episode_keys(edit app)
    if ui.is_pressed(:escape, help: "episodes") or ui.is_pressed(:left) {
      app.close_episode()
      ui.focus("episodes")
    }
  })
}

fn episode_summary(episode: Episode, listing: Listing) {
  frames = listing.frames.size.with_noun("frame", "frames")
  length = words.length(episode.last - episode.first)
  ui.row(gap: 2, () => {
    state_label(episode)
    ui.with_size(height: :fixed(1), (columns, _) => {
      ui.label("{frames} in {length}: {listing.kinds.summary(columns)}")
    })
  })
}

fn frame_cell(port: History, listing: Listing, row: Size, column: Size) {
  shown = port.frames.at(listing.frames[row])
  match column {
    0 => ui.label(words.timestamp(shown.at))
    1 if row == 0 => ui.label("")
    1 => {
      previous = port.frames.at(listing.frames[row - 1])
      ui.label("+{words.length(shown.at - previous.at)}", align: :right)
    }
    2 => ui.label(shown.kind.utf8_lossy())
    else => ui.label(shown.detail.utf8_lossy())
  }
}

fn state_label(episode: Episode) {
  star = if episode.has_note { "*" } else { "" }
  if episode.is_acknowledged {
    ui.label("ack{star}", style: acknowledged_style)
  } else {
    ui.label("open{star}", style: open_style)
  }
}

fn note_rows(notes: Notes) {
  listed = notes.list()
  if listed.is_empty() { return }
  ui.column(height: :at_most(3), () => ui.text("Note: {listed.join("; ")}"))
}

fn journal_warnings(journal: Journal) {
  if journal.failure is some(e) { ui.label("Not saved: {e.reason}", style: warning_style) }
  if journal.ledger.left_out_count > 0 {
    count = journal.ledger.left_out_count.with_noun("removed frame", "removed frames")
    ui.label("Left out {count}.", style: warning_style)
  }
}

fn feed_warnings(feed: Feed) {
  if feed.state is :failed(reason) {
    ui.text("Can't read any more: {reason}", style: warning_style)
  }

  if feed.first_bad_line is some(bad) {
    count = feed.bad_line_count.with_noun("bad line", "bad lines")
    ui.label("Skipped {count}. Line {bad.number}: {bad.problem.message}", style: warning_style)
  }
}

fn removal_dialog(edit app: App) {
  ui.dialog("remove", "Remove this port?", () => {
    ui.text(app.selection?.port_name else return, style: Style { bold: true })
    port = app.port() else return
    episodes = port.timeline.size.with_noun("episode", "episodes")
    ui.text("Its {episodes} and {port.frames.size().with_noun("frame", "frames")} go with it.")
    if ui.is_pressed(:char('y'), help: "remove") {
      app.remove_port()
      app.dialog = none
    }

    if ui.is_pressed(:char('n'), help: "keep") or ui.is_pressed(:escape) { app.dialog = none }
    ui.key_help()
  })
}

fn jump_dialog(edit app: App) {
  some(:jump(search)) = edit app.dialog else return
  match jump.dialog(edit search, app.network.names) {
    :searching => return
    :canceled => {}
    :found(name) => app.select_port(app.network.position_of(name))
  }

  app.dialog = none
}

fn explain_dialog(edit app: App, subject: Subject) {
  title = match subject {
    :episode => "Explain"
    :all_open => "Explain all"
  }

  ui.dialog("explain", title, () => {
    some(:explain(draft)) = edit app.dialog else return
    if ui.text_input("note", edit draft.typed) { app.finish_draft() }
    if ui.is_pressed(:escape, help: "cancel") { app.dialog = none }
  })
}
