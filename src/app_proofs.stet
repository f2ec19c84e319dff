// The console never calls these. Each goes through a whole explanation, with any arrivals while its
// note is typed, so that its claim can say what the steps do together.
part of app

// An error that arrives after the choice is left as it came, whatever is being explained.
pub fn spares_later_frames(
  take app: App,
  is_for_port: Bool,
  meanwhile: [News],
  take typed: Text,
) -> ProofOnly<Bool> {
  require app.dialog is not some(:explain(_)) and app.selection is not none
  claim result

  name = copy app.selection?.port_name else panic("a port is selected")
  spec at_choice = app.network.ports[name]
  if is_for_port { app.start_port_draft() } else { app.start_draft() }
  app.receive(meanwhile)
  if edit app.dialog is some(:explain(draft)) { draft.typed = typed }
  spec at_enter = app.network.ports[name]
  prove history.only_gains(at_choice, at_enter)
  prove if app.dialog is some(:explain(draft)) {
    every id in draft.frames { at_choice.frames.has(id) }
  }

  app.finish_draft()
  proof_only(keeps_marks_of_later_frames(at_choice, at_enter, app.network.ports[name]))
}

// Explaining all of a port never replaces an acknowledged frame's note. Unless it's refused, it
// leaves an episode open only for a frame that arrived after the choice.
pub fn explains_earlier_frames(
  take app: App,
  meanwhile: [News],
  take typed: Text,
) -> ProofOnly<Bool> {
  require app.dialog is not some(:explain(_)) and app.port() is some(port) and port.open_count() > 0
  claim result

  name = copy app.selection?.port_name else panic("a port is selected")
  spec at_choice = app.network.ports[name]
  app.start_port_draft()
  app.receive(meanwhile)
  if edit app.dialog is some(:explain(draft)) { draft.typed = typed }
  spec at_enter = app
  prove history.only_gains(at_choice, app.network.ports[name])
  prove app.dialog is some(:explain(draft)) and every id: Id<Frame> {
    draft.frames.has(id)
      == (at_choice.frames.has(id) and not app.network.ports[name].mark_of(id).is_acknowledged)
  }

  app.finish_draft()
  spec done = app.network.ports[name]
  prove keeps_acknowledged_marks(at_enter.network.ports[name], done)
  prove is_refused(at_enter, app) or every id: Id<Frame> {
    if at_choice.frames.has(id) { done.frames.has(id) and done.mark_of(id).is_acknowledged }
  }

  proof_only(
    keeps_acknowledged_marks(at_enter.network.ports[name], done)
      and (is_open_only_for_later_frames(at_choice, done) or is_refused(at_enter, app))
  )
}

// No frame that was acknowledged has lost that, or has a different note.
spec fn keeps_acknowledged_marks(was: History, now: History) -> Bool {
  every id: Id<Frame> {
    if was.frames.has(id) and was.mark_of(id).is_acknowledged {
      now.frames.has(id) and now.mark_of(id) == was.mark_of(id)
    }
  }
}

// Each frame that was gained since `start` has the mark that it had.
spec fn keeps_marks_of_later_frames(start: History, was: History, now: History) -> Bool {
  every id: Id<Frame> {
    if was.frames.has(id) and not start.frames.has(id) {
      now.frames.has(id) and now.mark_of(id) == was.mark_of(id)
    }
  }
}

// Each episode that's open has a frame that was gained since `start`.
spec fn is_open_only_for_later_frames(start: History, now: History) -> Bool {
  every id in now.timeline.items {
    now.episodes.at(id).is_acknowledged or any member: Id<Frame> {
      now.grouping.owner_of(member) == id and not start.frames.has(member)
    }
  }
}
