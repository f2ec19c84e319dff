// The technician's work, kept from one run to the next.
import bytes
import io
import ./journal_file { JournalFile }
import ./ledger { Entry, Ledger }

pub type Journal {
  file: JournalFile,
  pub ledger: Ledger,
  // Why the latest save failed, if it did.
  pub readonly failure: io.Error? = none,
}

pub fn open(path: Path) -> Journal {
  var saved = Ledger.new()
  file = journal_file.open(path, record => {
    saved.replay(bytes.try_decode<Entry>(record) else return false)
    true
  })

  Journal { file, ledger: saved }
}

// Returns true once the entry is on the disk, or if it has no frames. Otherwise its action mustn't
// be taken.
pub fn Journal.save(edit self, entry: Entry) -> Bool {
  claim result or @failure is not none
  claim if result and not entry.frames.is_empty() {
    JournalFile.add returned _ and @failure is none
  }

  claim before JournalFile.add(_, record) { bytes.spells(record, entry) }

  if entry.frames.is_empty() { return true }
  @failure = none
  @file.add(bytes.encode(entry)) catch e { @failure = e }
  @failure is none
}
