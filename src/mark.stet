// What the technician has made of one frame.
must only panic explicitly

pub data Mark { is_acknowledged: Bool = false }

pub type Change = acknowledge | take_back

pub fn Mark.after(self, change: Change) -> Mark {
  claim result.is_acknowledged == (change is not :take_back)

  match change {
    :acknowledge => Mark { ..self, is_acknowledged: true }
    :take_back => Mark { ..self, is_acknowledged: false }
  }
}
