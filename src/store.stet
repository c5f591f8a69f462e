// The journal on disk. Any number of commands may run at once: each waits for those that were
// entered before it, takes the kernel's lock on the journal's folder, replays the journal, and
// holds the lock until its own entry is synced. So the journal's order is the only clock that the
// books need.
import file_watch
import io
import tasks
import ./books { Books, Event }
import ./journal { Damaged, Entry }
import ./names { Name }
import ./promises { is_fresh }
import ./refusal { Refusal }

pub data NoJournal { path: Text }

pub NoJournal is Shown {
  fn text(self) -> Text {
    "there's no journal at {@path}. Use --dir, or begin one with add-shelf"
  }
}

pub data Shortened { whole_entries: Int, last_entry: Int }

pub Shortened is Shown {
  fn text(self) -> Text {
    "the journal's whole entries stop at {@whole_entries}, but last-entry says that it reached "
      + "{@last_entry}. Restore a newer journal, or else remove last-entry and enter the lost "
      + "movements again with --late"
  }
}

fn journal_path(folder: Path) -> Path { "{folder}/journal" }

// This file has the number of the last entry that was recorded. It may be behind the journal, but
// it's only ever ahead if the journal has lost entries.
fn last_entry_path(folder: Path) -> Path { "{folder}/last-entry" }

// This is 0 if the file is missing or garbled. One that can't be read may be intact, so that fails.
fn read_last_entry(folder: Path) -> Int {
  path = last_entry_path(folder)
  if io.stat(path)?.kind != :file { return 0 }
  io.read(path).trim().parse_digits(10) else 0
}

// The entry has been recorded, so this mustn't fail.
fn renew_last_entry(folder: Path, number: Int) {
  claim succeeds

  io.save(last_entry_path(folder), "{number}\n") catch e {
    Log.line("stocktake: #{number} is recorded, but last-entry may be behind: {e}")
  }
}

// Makes an empty journal if there's none. Only this does, so a mistyped folder can't start new
// books.
pub fn create(folder: Path) {
  io.make_folders(folder)
  check_not_lost(folder)
  _ = io.open_to_write(journal_path(folder))
}

fn check_exists(folder: Path) {
  path = journal_path(folder)
  if io.exists(path) { return }
  check_not_lost(folder)
  fail NoJournal { path: path.display() }
}

// No lock is held, so the number is read first. Another command may be making the first entry.
fn check_not_lost(folder: Path) {
  last_entry = read_last_entry(folder)
  if last_entry > 0 and not io.exists(journal_path(folder)) {
    fail Shortened { whole_entries: 0, last_entry }
  }
}

// This file is there while the journal may read differently from what's on the disk. It needn't
// survive a power cut, since all that's read after one comes from the disk.
fn unsynced_path(folder: Path) -> Path { "{folder}/unsynced" }

// Takes the journal's lock, and makes sure that all that can be read in it is on the disk.
fn lock_journal(folder: Path, is_shared: Bool) -> io.Lock {
  // The journal is only ever replaced by what it holds.
  claim before io.save(_, saved, _) { last io.read(_, _) returned found and saved == found }

  check_exists(folder)
  var lock = io.lock("{folder}/", shared: is_shared)
  if not io.exists(unsynced_path(folder)) { return lock }
  if is_shared {
    _ = take lock
    lock = io.lock("{folder}/")
  }

  // Syncing again wouldn't do. After a sync has failed, the next succeeds and saves nothing.
  io.save(journal_path(folder), io.read(journal_path(folder)))
  io.remove(unsynced_path(folder), durable: false)
  lock
}

// This file stays empty. It's only there to be locked, so it's enough to be able to read it.
fn open_queue(folder: Path) -> io.File {
  check_exists(folder)
  path: Path = "{folder}/queue"
  if not io.exists(path) { _ = io.open_to_write(path, durable: false) }
  io.open(path)
}

// Waits until every command that came earlier has finished or died, since the journal's lock goes
// to its waiters in any order. Later commands wait in turn until the result is dropped.
//
// A command's place is a lock on the byte of the queue whose offset is the time of its arrival, by
// a clock that's never set back. So there's nothing to wait for before it has one, and nothing to
// clean up if it's killed.
fn wait_for_turn(folder: Path) -> io.File {
  queue = open_queue(folder)
  place = Clock.monotonic_micros() + 1
  if Disk.lock(queue.handle, place, 1, :shared) is :failed(reason) { fail queue.error(reason) }

  var warn_at: MonotonicTime? = Clock.monotonic() + 10s
  loop {
    match Disk.is_locked(queue.handle, 0, place) {
      :unlocked => return queue
      :locked => if tasks.sleep(2ms) != :woke { fail queue.error(:canceled) }
      :failed(reason) => fail queue.error(reason)
    }

    if warn_at is some(time) and Clock.monotonic() > time {
      Log.line("stocktake: waiting for an earlier command, which may have been suspended")
      warn_at = none
    }
  }
}

// A terminal that's counting a shelf holds a lock on this folder. Unlike a process id, that can't
// outlive it or pass to another program. It's only taken or tried under the journal's lock.
fn presence_path(folder: Path, shelf: Name) -> Path { "{folder}/terminals/{shelf.text()}/" }

fn is_terminal_open(folder: Path, shelf: Name) -> Bool {
  _probe = io.lock(presence_path(folder, shelf), 0s, shared: true) catch e {
    return match e.reason {
      :busy => true
      :missing => false
      else => fail e
    }
  }

  false
}

// The books, and the start of the entry that would come next, with the crashes since the last one.
data Present { books: Books, end: journal.End, next: Entry }

// The caller has to hold the journal's lock.
fn catch_up(folder: Path, file: io.File, visit: fn(Entry)) -> Present {
  claim if succeeds {
    last io.File.read_all(_, _) returned found and result.end.fits(found)
  }

  claim if succeeds { result.next.number == result.end.next_number }

  // The books are never used without every entry up to the last that was recorded.
  claim if succeeds {
    last read_last_entry(_) returned last_entry and last_entry < result.end.next_number
  }

  var books = Books.new(), last_boot: Text? = none
  contents = file.read_all()
  end = journal.parse(contents, entry => {
    for event in entry.events {
      books.apply(entry.number, event) catch _ { fail Damaged { entry: entry.number } }
    }

    last_boot = entry.boot
    visit(entry)
  })

  prove end.fits(contents)
  (whole_entries, last_entry) = (end.next_number - 1, read_last_entry(folder))
  if whole_entries < last_entry { fail Shortened { whole_entries, last_entry } }

  boot = copy io.read_text("/proc/sys/kernel/random/boot_id").trim()
  var events = List<Event>()
  if last_boot is some(earlier) and earlier != boot { events.push(:crashed(:restart)) }
  if end.is_torn {
    Log.line("stocktake: the last write was cut short. If it was a movement, redo it with --late")
    events.push(:crashed(:torn_write))
  }

  for name, shelf in books.shelves {
    if shelf.count is some(count)
        and count.at_terminal
        and count.stage is :counting
        and not is_terminal_open(folder, name) {
      events.push(:counter_gone(name))
    }
  }

  for event in events { books.apply(end.next_number, event) }
  Present { books, end, next: Entry { number: end.next_number, at: Clock.now(), boot, events } }
}

// Returns the books as they stand, and passes `visit` each entry that led to them.
pub fn load(folder: Path, visit: fn(Entry)) -> Books {
  _lock = lock_journal(folder, is_shared: true)
  catch_up(folder, io.open(journal_path(folder)), visit).books
}

// Has the kernel say when the journal changes.
pub fn watch(folder: Path) -> file_watch.TreeWatch {
  check_exists(folder)
  file_watch.watch_tree(folder, ["/terminals"])
}

// Adds the event to the journal, unless the books refuse it. Returns its number and the new books.
// For a recheck, `after` is the movement that its counting is said to have followed.
pub fn record(folder: Path, event: Event, after: Int? = none) -> (Int, Books) {
  claim if succeeds { is_saved(result.0, event) }

  record_with(folder, event, after, () => {})
}

// Starts a count that's interrupted unless it's finished before the lock is released.
pub fn start_at_terminal(folder: Path, shelf: Name, again: Bool) -> (Int, io.Lock) {
  claim if succeeds { is_saved(result.0, :started(shelf, again, true)) }

  var presence: io.Lock? = none
  (number, _) = record_with(folder, :started(shelf, again, true), none, () => {
    io.make_folders(presence_path(folder, shelf), durable: false)
    presence = io.lock(presence_path(folder, shelf), 0s) catch io.Error { reason: :busy, .. } {
      fail Refusal.terminal_open(shelf)
    }
  })

  (number, take presence else panic("the lock is taken before the count is recorded"))
}

// Whether the journal that was last read, with the bytes that were then added and synced, has an
// entry with this number that ends in this event.
spec fn is_saved(number: Int, event: Event) -> Bool {
  last io.File.read_all(_, _) returned found
    and last append(_, _, added) returned _
    and any entry: Entry {
      journal.has_entry(found + added, entry)
        and entry.number == number
        and entry.events.last() == event
    }
}

// Calls `prepare` once the books have taken the event, before anyone else can see it.
fn record_with<E>(folder: Path, event: Event, after: Int?, prepare: fn() fails E) -> (Int, Books) {
  // What's saved reads back as the event that the books took, under the number that's returned.
  claim if succeeds {
    last Books.apply(_, number, taken) returned _ and number == result.0 and taken == event
  }

  claim if succeeds { is_saved(result.0, event) }
  claim append.calls.size <= 1

  // The number never gets ahead of what's on the disk, or a crash could make the journal look
  // short.
  claim before renew_last_entry(_, number) { is_saved(number, event) }
  claim if succeeds { renew_last_entry(_, result.0) called }

  // The crashes that were noticed are saved with it, or the next command would trust their counts.
  claim before journal.addition(_, entry) {
    last catch_up(_, _, _) returned noticed and entry.events == noticed.next.events + [event]
  }

  // No recheck is recorded on figures that a movement may have put out of date.
  claim if succeeds {
    last catch_up(_, _, _) returned found and is_fresh(found.books, event, after)
  }

  // Nothing asks for the journal out of turn.
  claim before lock_journal(_, _) { wait_for_turn(_) returned _ }

  _turn = wait_for_turn(folder)
  _lock = lock_journal(folder, is_shared: false)
  var log = io.open_appender(journal_path(folder))
  var present = catch_up(folder, log.file, _ => {})
  present.books.check_fresh(event, after)
  present.books.apply(present.next.number, event)
  present.next.events.push(event)
  prepare()
  append(folder, edit log, journal.addition(present.end, present.next))
  renew_last_entry(folder, present.next.number)
  (present.next.number, take present.books)
}

fn append(folder: Path, edit log: io.Appender, line: [u8]) {
  // Nothing is reported as recorded until it's on the disk.
  claim if succeeds {
    log.added == old log.added + line and log.synced_size == log.size
  }

  size = log.size
  _ = io.open_to_write(unsynced_path(folder), durable: false)
  {
    log.add(line)
    log.sync()
  } catch e {
    // Once the entry is gone for good there's nothing to save, and a full disk has no room for a
    // copy.
    if is_cut_back(folder, size) { clear_unsynced(folder) }
    fail e
  }

  clear_unsynced(folder)
}

// Whether the journal has this size on the disk too. Until then a power cut could undo the cut.
fn is_cut_back(folder: Path, size: Int) -> Bool {
  path = journal_path(folder)
  {
    io.sync(path)
    io.stat(path)?.size == size
  } catch _ {
    false
  }
}

// If this fails, the next command only makes a copy that wasn't needed.
fn clear_unsynced(folder: Path) {
  io.remove(unsynced_path(folder), durable: false) catch _ {}
}
