// What the technician has made of one frame.
must only panic explicitly

// The frames that were explained together share one note.
pub data Mark { is_acknowledged: Bool = false, note: Frozen<Text>? = none }

pub type Change = acknowledge | take_back | explain(note: Frozen<Text>?)

pub fn Mark.after(self, change: Change) -> Mark {
  claim result.is_acknowledged == (change is not :take_back)
  claim result.note == if change is :explain(note) { note } else { @note }

  match change {
    :acknowledge => Mark { ..self, is_acknowledged: true }
    :take_back => Mark { ..self, is_acknowledged: false }
    :explain(note) => Mark { is_acknowledged: true, note }
  }
}
