// The journal on disk. Any number of commands may run at once: each takes the kernel's lock on the
// file, replays it, and holds the lock until its own entry is synced. So the journal's order is the
// only clock that the books need.
import io
import ./books { Books, Event }
import ./journal { Damaged, Entry }

pub data NoJournal { path: Text }

pub NoJournal is Shown {
  fn text(self) -> Text {
    "there's no journal at {@path}. Use --dir, or begin one with add-shelf"
  }
}

fn journal_path(folder: Path) -> Path { "{folder}/journal" }

// Makes an empty journal if there's none. Only this does, so a mistyped folder can't start new
// books.
pub fn create(folder: Path) {
  io.make_folders(folder)
  _ = io.open_to_write(journal_path(folder))
}

fn check_exists(folder: Path) {
  path = journal_path(folder)
  if not io.exists(path) { fail NoJournal { path: path.display() } }
}

// The books, and the start of the entry that would come next, with the crashes since the last one.
data Present { books: Books, end: journal.End, next: Entry }

// The caller has to hold the journal's lock.
fn catch_up(file: io.File, visit: fn(Entry)) -> Present {
  var books = Books.new(), last_boot: Text? = none
  end = journal.parse(file.read_all(), entry => {
    for event in entry.events {
      books.apply(entry.number, event) catch _ { fail Damaged { entry: entry.number } }
    }

    last_boot = entry.boot
    visit(entry)
  })

  boot = copy io.read_text("/proc/sys/kernel/random/boot_id").trim()
  var events = List<Event>()
  if last_boot is some(earlier) and earlier != boot { events.push(:crashed(:restart)) }
  if end.is_torn {
    Log.line("stocktake: the last write was cut short, and isn't in the books. Enter it again")
    events.push(:crashed(:torn_write))
  }

  for event in events { books.apply(end.next_number, event) }
  Present { books, end, next: Entry { number: end.next_number, at: Clock.now(), boot, events } }
}

// Returns the books as they stand, and passes `visit` each entry that led to them.
pub fn load(folder: Path, visit: fn(Entry)) -> Books {
  check_exists(folder)
  file = io.open(journal_path(folder))
  file.lock(shared: true)
  catch_up(file, visit).books
}

// Adds the event to the journal, unless the books refuse it. Returns its number and the new books.
pub fn record(folder: Path, event: Event) -> (Int, Books) {
  check_exists(folder)
  var log = io.open_appender(journal_path(folder))

  // A command that was killed may have left its entry unsynced. Ours mustn't reach the disk first.
  log.sync()
  var present = catch_up(log.file, _ => {})
  present.books.apply(present.next.number, event)
  present.next.events.push(event)
  append(edit log, journal.addition(present.end, present.next))
  (present.next.number, take present.books)
}

fn append(edit log: io.Appender, line: [u8]) {
  // Nothing is reported as recorded until it's on the disk.
  claim if succeeds {
    log.added == old log.added + line and log.synced_size == log.size
  }

  log.add(line)
  log.sync()
}
