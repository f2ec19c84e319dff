// What earlier runs did to which frames, and how this run recognizes them.
must only panic explicitly

import bytes { Bytes }
import ./frame { Frame, Report }
import ./mark { Change, Mark }

pub type Action = mark(Change) | remove

// One action, and every frame that it was done to. A journal is a list of these.
pub data Entry { port_name: Text, frames: List<Frame>, action: Action }
pub Entry is Bytes { is_saved = true }

pub type Fate = kept(Mark) | removed

pub fn Fate.after(self, action: Action) -> Fate {
  // Only a removal leaves a frame out.
  claim (result is :removed) == (self is :removed or action is :remove)
  claim if self is :kept(was) and action is :mark(change) { result == :kept(was.after(change)) }

  match (self, action) {
    (:kept(was), :mark(change)) => :kept(was.after(change))
    (:removed, _) | (_, :remove) => :removed
  }
}

// A run never reads the same occurrence of a frame twice, so its own actions needn't be added here.
pub type Ledger {
  pub readonly fates: Map<Report, Fate> = Map(),
  // How often each frame has been read in this run, even if it has since been removed.
  pub readonly read_counts: Map<Report, Int> = Map(),
  pub readonly left_out_count: Size = 0,
}

// A frame that no entry names is open, has no note and isn't left out.
pub spec fn fate_in(fates: Map<Report, Fate>, report: Report) -> Fate {
  fates.get(report) else :kept(Mark {})
}

pub fn Ledger.new() -> Ledger {
  claim result.fates.is_empty() and result.read_counts.is_empty() and result.left_out_count == 0

  Ledger {}
}

pub fn Ledger.replay(edit self, entry: Entry) {
  // The entry's frames get its action, and no other frame does.
  claim every report: Report {
    was = fate_in(old @fates, report)
    is_named = report.port_name == entry.port_name and entry.frames.has(report.frame)
    fate_in(@fates, report) == if is_named { was.after(entry.action) } else { was }
  }

  claim identical(@read_counts, old @read_counts) and @left_out_count == old @left_out_count

  for frame in entry.frames {
    edit fate = @fates.get_or_insert(Report { port_name: entry.port_name, frame }, :kept(Mark {}))
    fate = fate.after(entry.action)
  }
}

// Numbers a frame that has just been read, and returns its mark, or none if it's left out.
pub fn Ledger.recognize(edit self, edit report: Report) -> Mark? {
  // The first that's read is number 0, the next identical one is number 1, and so on.
  claim report == next_of(old self, old report)
  claim every other: Report {
    (@read_counts.get(other) else 0)
      == ((old @read_counts).get(other) else 0) + Int(other == old report)
  }

  claim match fate_in(old @fates, report) {
    :kept(saved) => result == saved
    :removed => result is none
  }

  claim identical(@fates, old @fates)
  claim @left_out_count == old @left_out_count + Int(result is none)

  edit count = @read_counts.get_or_insert(report, 0)
  report.frame.occurrence = count
  count += 1
  match @fates.get(report) else return Mark {} {
    :kept(saved) => saved
    :removed => {
      @left_out_count += 1
      none
    }
  }
}

// The frame, with the number that it would get if it were read now.
pub spec fn next_of(ledger: Ledger, report: Report) -> Report {
  occurrence = ledger.read_counts.get(report) else 0
  Report { ..report, frame: Frame { ..report.frame, occurrence } }
}
