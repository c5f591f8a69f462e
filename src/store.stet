// The journal on disk. Any number of commands may run at once: each waits for those that were
// entered before it, takes the kernel's lock on the journal's folder, replays the journal, and
// holds the lock until its own entry is synced. So the journal's order is the only clock that the
// books need.
//
// This file has what the commands call, and the steps of recording an entry. Its parts have the
// rest.
part store/counters, store/last_entry, store/queue, store/replay, store/syncing

import file_watch
import io
import tasks
import ./books { Books, Event }
import ./journal { Damaged, Entry }
import ./names { Name }
import ./promises { is_fresh }
import ./refusal { Refusal }
import ./shelf { Shelf }

pub data NoJournal { path: Text }

pub NoJournal is Shown {
  fn text(self) -> Text {
    "there's no journal at {@path}. Use --dir, or begin one with add-shelf"
  }
}

fn journal_path(folder: Path) -> Path { "{folder}/journal" }

// Makes an empty journal if there's none. Only this does, so a mistyped folder can't start new
// books.
pub fn create(folder: Path) {
  io.make_folders(folder)
  check_not_lost(folder)
  _ = io.open_to_write(journal_path(folder))
}

fn check_exists(folder: Path) {
  path = journal_path(folder)
  if io.exists(path) { return }
  check_not_lost(folder)
  fail NoJournal { path: path.display() }
}

// Returns the books as they stand, and passes `visit` each entry that led to them.
pub fn load(folder: Path, visit: fn(Entry)) -> Books {
  _lock = lock_journal(folder, is_shared: true)
  catch_up(folder, io.open(journal_path(folder)), visit).books
}

// Has the kernel say when the journal changes.
pub fn watch(folder: Path) -> file_watch.TreeWatch {
  check_exists(folder)
  file_watch.watch_tree(folder, ["/terminals"])
}

// ## Recording

// Adds the event to the journal, unless the books refuse it. Returns its number and the new books.
pub fn record(folder: Path, event: Event) -> (Int, Books) {
  proved require event is not :rechecked(_, _, _)  // That takes `record_recheck`.
  claim append.calls.size <= 1
  claim if succeeds { is_recorded(result.0, event) }

  var draft = Draft.open(folder)
  draft.add(event)
  draft.save()
}

// `after` is the movement that the recheck's counting is said to have followed.
pub fn record_recheck(folder: Path, recheck: Event, after: Int?) -> (Int, Books) {
  claim append.calls.size <= 1
  claim if succeeds { is_recorded(result.0, recheck) }

  // No recheck is recorded on figures that a movement may have put out of date.
  claim if succeeds {
    last catch_up(_, _, _) returned found and is_fresh(found.books, recheck, after)
  }

  var draft = Draft.open(folder)
  draft.present.books.check_fresh(recheck, after)
  draft.add(recheck)
  draft.save()
}

// Starts a count that's interrupted unless it's finished before the lock is released.
pub fn start_live_count(folder: Path, shelf: Name, again: Bool) -> (Int, io.Lock) {
  claim append.calls.size <= 1
  claim if succeeds { is_recorded(result.0, :started(shelf, again, true)) }

  var draft = Draft.open(folder)
  draft.add(:started(shelf, again, true))

  // This comes before the save, or another command could take the counter for dead.
  presence = show_presence(folder, shelf)
  (number, _) = draft.save()
  (number, presence)
}

// The next entry, while it's being made. Other commands wait until it's saved or dropped.
type Draft { folder: Path, present: Present, log: io.Appender, lock: io.Lock, turn: io.File }

// The entry begins with any crashes that are noticed.
fn Draft.open(folder: Path) -> Draft {
  // Nothing asks for the journal out of turn.
  claim before lock_journal(_, _) { wait_for_turn(_) returned _ }

  turn = wait_for_turn(folder)
  lock = lock_journal(folder, is_shared: false)
  log = io.open_appender(journal_path(folder))
  present = catch_up(folder, log.file, _ => {})
  Draft { folder, present, log, lock, turn }
}

// This fails if the books refuse the event.
fn Draft.add(edit self, event: Event) {
  @present.books.apply(@present.next.number, event)
  @present.next.events.push(event)
}

fn Draft.save(take self) -> (Int, Books) {
  number = @present.next.number
  append(@folder, edit @log, journal.addition(@present.end, @present.next))
  renew_last_entry(@folder, number)
  (number, take @present.books)
}

// ## What each way of recording is proved to do

// What's saved reads back as the event that the books took, under this number.
spec fn is_recorded(number: Int, event: Event) -> Bool {
  (last Books.apply(_, entry, taken) returned _ and entry == number and taken == event)
    and is_saved(number, event)
    and renew_last_entry(_, number) called
}

// Whether the journal that was last read, with the bytes that were then added and synced, has an
// entry with this number that ends in this event.
pub spec fn is_saved(number: Int, event: Event) -> Bool {
  last io.File.read_all(_, _) returned found
    and last append(_, _, added) returned _
    and any entry: Entry {
      journal.has_entry(found + added, entry)
        and entry.number == number
        and entry.events.last() == event
    }
}
