// The journal on disk. Any number of commands may run at once: each takes the kernel's lock on the
// file, replays it, and holds the lock until its own entry is synced. So the journal's order is the
// only clock that the books need.
import io
import ./books { Books, Event }
import ./journal { Damaged, Entry }

pub data NoJournal { path: Text }

pub NoJournal is Shown {
  fn text(self) -> Text {
    "there's no journal at {@path}. Use --dir, or begin one with add-shelf"
  }
}

fn journal_path(folder: Path) -> Path { "{folder}/journal" }

// Makes an empty journal if there's none. Only this does, so a mistyped folder can't start new
// books.
pub fn create(folder: Path) {
  io.make_folders(folder)
  _ = io.open_to_write(journal_path(folder))
}

fn check_exists(folder: Path) {
  path = journal_path(folder)
  if not io.exists(path) { fail NoJournal { path: path.display() } }
}

fn replay(contents: [u8], visit: fn(Entry)) -> (Books, journal.End) {
  var books = Books.new()
  end = journal.parse(contents, entry => {
    books.apply(entry.number, entry.event) catch _ { fail Damaged { entry: entry.number } }
    visit(entry)
  })

  (books, end)
}

// Returns the books as they stand, and passes `visit` each entry that led to them.
pub fn load(folder: Path, visit: fn(Entry)) -> Books {
  check_exists(folder)
  file = io.open(journal_path(folder))
  file.lock(shared: true)
  contents = file.read_all()
  file.unlock()
  (books, _) = replay(contents, visit)
  books
}

// Adds the event to the journal, unless the books refuse it. Returns its number and the new books.
pub fn record(folder: Path, event: Event) -> (Int, Books) {
  check_exists(folder)
  var log = io.open_appender(journal_path(folder))

  // A command that was killed may have left its entry unsynced. Ours mustn't reach the disk first.
  log.sync()
  (replayed, end) = replay(log.file.read_all(), _ => {})
  var books = replayed
  books.apply(end.next_number, event)
  append(edit log, journal.addition(end, Entry { number: end.next_number, at: Clock.now(), event }))
  (end.next_number, books)
}

fn append(edit log: io.Appender, line: [u8]) {
  // Nothing is reported as recorded until it's on the disk.
  claim if succeeds {
    log.added == old log.added + line and log.synced_size == log.size
  }

  log.add(line)
  log.sync()
}
