// The journal on disk. Any number of commands may run at once: each takes the kernel's lock on the
// file, replays it, and holds the lock until its own entry is synced. So the journal's order is the
// only clock that the books need.
import file_watch
import io
import ./books { Books, Event }
import ./journal { Damaged, Entry }
import ./names { Name }
import ./refusal { Refusal }

pub data NoJournal { path: Text }

pub NoJournal is Shown {
  fn text(self) -> Text {
    "there's no journal at {@path}. Use --dir, or begin one with add-shelf"
  }
}

fn journal_path(folder: Path) -> Path { "{folder}/journal" }

// Makes an empty journal if there's none. Only this does, so a mistyped folder can't start new
// books.
pub fn create(folder: Path) {
  io.make_folders(folder)
  _ = io.open_to_write(journal_path(folder))
}

fn check_exists(folder: Path) {
  path = journal_path(folder)
  if not io.exists(path) { fail NoJournal { path: path.display() } }
}

// A terminal that's counting a shelf holds a lock on this folder. Unlike a process id, that can't
// outlive it or pass to another program. It's only taken or tried under the journal's lock.
fn presence_path(folder: Path, shelf: Name) -> Path { "{folder}/terminals/{shelf.text()}/" }

fn is_terminal_open(folder: Path, shelf: Name) -> Bool {
  _probe = io.lock(presence_path(folder, shelf), 0s, shared: true) catch e {
    return match e.reason {
      :busy => true
      :missing => false
      else => fail e
    }
  }

  false
}

// The books, and the start of the entry that would come next, with the crashes since the last one.
data Present { books: Books, end: journal.End, next: Entry }

// The caller has to hold the journal's lock.
fn catch_up(folder: Path, file: io.File, visit: fn(Entry)) -> Present {
  claim if succeeds {
    last io.File.read_all(_, _) returned found and result.end.fits(found)
  }

  claim if succeeds { result.next.number == result.end.next_number }

  var books = Books.new(), last_boot: Text? = none
  end = journal.parse(file.read_all(), entry => {
    for event in entry.events {
      books.apply(entry.number, event) catch _ { fail Damaged { entry: entry.number } }
    }

    last_boot = entry.boot
    visit(entry)
  })

  boot = copy io.read_text("/proc/sys/kernel/random/boot_id").trim()
  var events = List<Event>()
  if last_boot is some(earlier) and earlier != boot { events.push(:crashed(:restart)) }
  if end.is_torn {
    Log.line("stocktake: the last write was cut short. If it was a movement, redo it with --late")
    events.push(:crashed(:torn_write))
  }

  for name, shelf in books.shelves {
    if shelf.count is some(count)
        and count.at_terminal
        and count.stage is :counting
        and not is_terminal_open(folder, name) {
      events.push(:counter_gone(name))
    }
  }

  for event in events { books.apply(end.next_number, event) }
  Present { books, end, next: Entry { number: end.next_number, at: Clock.now(), boot, events } }
}

// Returns the books as they stand, and passes `visit` each entry that led to them.
pub fn load(folder: Path, visit: fn(Entry)) -> Books {
  check_exists(folder)
  file = io.open(journal_path(folder))
  file.lock(shared: true)

  // A command that was killed may have left its entry unsynced, and whoever sees it won't enter it
  // again. A backup on a disk that can't be synced can still be read.
  file.sync() catch io.Error { reason: :read_only | :unsupported | :invalid, .. } {}
  catch_up(folder, file, visit).books
}

// Has the kernel say when the journal changes.
pub fn watch(folder: Path) -> file_watch.TreeWatch {
  check_exists(folder)
  file_watch.watch_tree(folder, ["/terminals"])
}

// Adds the event to the journal, unless the books refuse it. Returns its number and the new books.
pub fn record(folder: Path, event: Event) -> (Int, Books) {
  claim if succeeds { is_saved(result.0, event) }

  record_with(folder, event, () => {})
}

// Starts a count that's interrupted unless it's finished before the lock is released.
pub fn start_at_terminal(folder: Path, shelf: Name, again: Bool) -> (Int, io.Lock) {
  claim if succeeds { is_saved(result.0, :started(shelf, again, true)) }

  var presence: io.Lock? = none
  (number, _) = record_with(folder, :started(shelf, again, true), () => {
    io.make_folders(presence_path(folder, shelf), durable: false)
    presence = io.lock(presence_path(folder, shelf), 0s) catch io.Error { reason: :busy, .. } {
      fail Refusal.terminal_open(shelf)
    }
  })

  (number, take presence else panic("the lock is taken before the count is recorded"))
}

// Whether the journal that was last read, with the bytes that were then added and synced, has an
// entry with this number that ends in this event.
spec fn is_saved(number: Int, event: Event) -> Bool {
  last io.File.read_all(_, _) returned found
    and last append(_, added) returned _
    and any entry: Entry {
      journal.has_entry(found + added, entry)
        and entry.number == number
        and entry.events.last() == event
    }
}

// Calls `prepare` once the books have taken the event, before anyone else can see it.
fn record_with<E>(folder: Path, event: Event, prepare: fn() fails E) -> (Int, Books) {
  // What's saved reads back as the event that the books took, under the number that's returned.
  claim if succeeds {
    last Books.apply(_, number, taken) returned _ and number == result.0 and taken == event
  }

  claim if succeeds { is_saved(result.0, event) }
  claim append.calls.size <= 1

  check_exists(folder)
  var log = io.open_appender(journal_path(folder))

  // A command that was killed may have left its entry unsynced. Ours mustn't reach the disk first.
  log.sync()
  var present = catch_up(folder, log.file, _ => {})
  present.books.apply(present.next.number, event)
  present.next.events.push(event)
  prepare()
  append(edit log, journal.addition(present.end, present.next))
  (present.next.number, take present.books)
}

fn append(edit log: io.Appender, line: [u8]) {
  // Nothing is reported as recorded until it's on the disk.
  claim if succeeds {
    log.added == old log.added + line and log.synced_size == log.size
  }

  log.add(line)
  log.sync()
}
