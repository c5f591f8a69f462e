// The file `last-entry`, by which a journal that has lost entries is noticed.
part of store

pub data Shortened { whole_entries: Int, last_entry: Int }

pub Shortened is Shown {
  fn text(self) -> Text {
    "the journal's whole entries stop at {@whole_entries}, but last-entry says that it reached "
      + "{@last_entry}. Restore a newer journal, or else remove last-entry and enter the lost "
      + "movements again with --late"
  }
}

// This file has the number of the last entry that was recorded. It may be behind the journal, but
// it's only ever ahead if the journal has lost entries.
fn last_entry_path(folder: Path) -> Path { "{folder}/last-entry" }

// This is 0 if the file is missing or garbled. One that can't be read may be intact, so that fails.
fn read_last_entry(folder: Path) -> Int {
  path = last_entry_path(folder)
  if io.stat(path)?.kind != :file { return 0 }
  io.read(path).trim().parse_digits(10) else 0
}

// The entry has been recorded, so this mustn't fail.
fn renew_last_entry(folder: Path, number: Int) {
  claim succeeds

  io.save(last_entry_path(folder), "{number}\n") catch e {
    Log.line("stocktake: #{number} is recorded, but last-entry may be behind: {e}")
  }
}

fn check_not_shortened(folder: Path, whole_entries: Int) {
  last_entry = read_last_entry(folder)
  if whole_entries < last_entry { fail Shortened { whole_entries, last_entry } }
}

// No lock is held, so the number is read first. Another command may be making the first entry.
fn check_not_lost(folder: Path) {
  last_entry = read_last_entry(folder)
  if last_entry > 0 and not io.exists(journal_path(folder)) {
    fail Shortened { whole_entries: 0, last_entry }
  }
}
