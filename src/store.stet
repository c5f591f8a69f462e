// The journal on disk. Any number of commands may run at once: each waits for those that were
// entered before it, takes the kernel's lock on the journal's folder, replays the journal, and
// holds the lock until its own entry is synced. So the journal's order is the only clock that the
// books need.
part store/counters, store/last_entry, store/queue, store/syncing

import file_watch
import io
import tasks
import ./books { Books, Event }
import ./journal { Damaged, Entry }
import ./names { Name }
import ./promises { is_fresh }
import ./refusal { Refusal }
import ./shelf { Shelf }

pub data NoJournal { path: Text }

pub NoJournal is Shown {
  fn text(self) -> Text {
    "there's no journal at {@path}. Use --dir, or begin one with add-shelf"
  }
}

fn journal_path(folder: Path) -> Path { "{folder}/journal" }

// Makes an empty journal if there's none. Only this does, so a mistyped folder can't start new
// books.
pub fn create(folder: Path) {
  io.make_folders(folder)
  check_not_lost(folder)
  _ = io.open_to_write(journal_path(folder))
}

fn check_exists(folder: Path) {
  path = journal_path(folder)
  if io.exists(path) { return }
  check_not_lost(folder)
  fail NoJournal { path: path.display() }
}

// The books, and the start of the entry that would come next, with the crashes since the last one.
data Present { books: Books, end: journal.End, next: Entry }

// The caller has to hold the journal's lock.
fn catch_up(folder: Path, file: io.File, visit: fn(Entry)) -> Present {
  claim if succeeds {
    last io.File.read_all(_, _) returned found and result.end.fits(found)
  }

  claim if succeeds { result.next.number == result.end.next_number }

  // The books are never used without every entry up to the last that was recorded.
  claim if succeeds {
    last read_last_entry(_) returned last_entry and last_entry < result.end.next_number
  }

  var past = replay(file.read_all(), visit)
  number = past.end.next_number
  check_not_shortened(folder, number - 1)

  boot = copy io.read_text("/proc/sys/kernel/random/boot_id").trim()
  crashes = notice_crashes(folder, past, boot)
  for crash in crashes { past.books.apply(number, crash) }
  next = Entry { number, at: Clock.now(), boot, events: crashes }
  Present { books: take past.books, end: past.end, next }
}

// The books as the journal's last entry left them, and the boot id that it was written under.
data Past { books: Books, end: journal.End, boot: Text? }

fn replay(contents: [u8], visit: fn(Entry)) -> Past {
  claim if succeeds { result.end.fits(contents) }

  var books = Books.new(), boot: Text? = none
  end = journal.parse(contents, entry => {
    for event in entry.events {
      books.apply(entry.number, event) catch _ { fail Damaged { entry: entry.number } }
    }

    boot = entry.boot
    visit(entry)
  })

  Past { books, end, boot }
}

// The crashes since the last entry: a restart, a torn write, and any counters that have died.
fn notice_crashes(folder: Path, past: Past, boot: Str) -> List<Event> {
  var crashes = List<Event>()
  if past.boot is some(earlier) and earlier != boot { crashes.push(:crashed(:restart)) }
  if past.end.is_torn {
    Log.line("stocktake: the last write was cut short. If it was a movement, redo it with --late")
    crashes.push(:crashed(:torn_write))
  }

  for name, shelf in past.books.shelves {
    if is_counter_gone(folder, name, shelf) { crashes.push(:counter_gone(name)) }
  }

  crashes
}

// Returns the books as they stand, and passes `visit` each entry that led to them.
pub fn load(folder: Path, visit: fn(Entry)) -> Books {
  _lock = lock_journal(folder, is_shared: true)
  catch_up(folder, io.open(journal_path(folder)), visit).books
}

// Has the kernel say when the journal changes.
pub fn watch(folder: Path) -> file_watch.TreeWatch {
  check_exists(folder)
  file_watch.watch_tree(folder, ["/terminals"])
}

// Adds the event to the journal, unless the books refuse it. Returns its number and the new books.
// For a recheck, `after` is the movement that its counting is said to have followed.
pub fn record(folder: Path, event: Event, after: Int? = none) -> (Int, Books) {
  claim if succeeds { is_saved(result.0, event) }

  record_with(folder, event, after, () => {})
}

// Starts a count that's interrupted unless it's finished before the lock is released.
pub fn start_at_terminal(folder: Path, shelf: Name, again: Bool) -> (Int, io.Lock) {
  claim if succeeds { is_saved(result.0, :started(shelf, again, true)) }

  var presence: io.Lock? = none
  (number, _) = record_with(folder, :started(shelf, again, true), none, () => {
    io.make_folders(presence_path(folder, shelf), durable: false)
    presence = io.lock(presence_path(folder, shelf), 0s) catch io.Error { reason: :busy, .. } {
      fail Refusal.terminal_open(shelf)
    }
  })

  (number, take presence else panic("the lock is taken before the count is recorded"))
}

// Whether the journal that was last read, with the bytes that were then added and synced, has an
// entry with this number that ends in this event.
spec fn is_saved(number: Int, event: Event) -> Bool {
  last io.File.read_all(_, _) returned found
    and last append(_, _, added) returned _
    and any entry: Entry {
      journal.has_entry(found + added, entry)
        and entry.number == number
        and entry.events.last() == event
    }
}

// Calls `prepare` once the books have taken the event, before anyone else can see it.
fn record_with<E>(folder: Path, event: Event, after: Int?, prepare: fn() fails E) -> (Int, Books) {
  // What's saved reads back as the event that the books took, under the number that's returned.
  claim if succeeds {
    last Books.apply(_, number, taken) returned _ and number == result.0 and taken == event
  }

  claim if succeeds { is_saved(result.0, event) }
  claim append.calls.size <= 1

  // The number never gets ahead of what's on the disk, or a crash could make the journal look
  // short.
  claim before renew_last_entry(_, number) { is_saved(number, event) }
  claim if succeeds { renew_last_entry(_, result.0) called }

  // The crashes that were noticed are saved with it, or the next command would trust their counts.
  claim before journal.addition(_, entry) {
    last catch_up(_, _, _) returned noticed and entry.events == noticed.next.events + [event]
  }

  // No recheck is recorded on figures that a movement may have put out of date.
  claim if succeeds {
    last catch_up(_, _, _) returned found and is_fresh(found.books, event, after)
  }

  // Nothing asks for the journal out of turn.
  claim before lock_journal(_, _) { wait_for_turn(_) returned _ }

  _turn = wait_for_turn(folder)
  _lock = lock_journal(folder, is_shared: false)
  var log = io.open_appender(journal_path(folder))
  var present = catch_up(folder, log.file, _ => {})
  present.books.check_fresh(event, after)
  present.books.apply(present.next.number, event)
  present.next.events.push(event)
  prepare()
  append(folder, edit log, journal.addition(present.end, present.next))
  renew_last_entry(folder, present.next.number)
  (present.next.number, take present.books)
}
