// Drives the books without a disk, for the tests. It only numbers the entries, and leaves each test
// to work out the right answer for itself.
import ./books { Books, Event }
import ./names { Name }
import ./samples { name }
import ./views

pub data Bank {
  books: Books = Books.new(),
  journal: Map<Int, Event> = Map(),  // The events that the books took, by entry.
}

// Its first entry adds these shelves.
pub fn Bank.new(shelves: [Str]) -> Bank {
  var bank = Bank {}
  bank.record(:shelves_added(shelves.map(shelf => name(shelf))))
  bank
}

pub fn Bank.last_entry(self) -> Int { @journal.size }

// Takes an event as if it were in the journal already, so a recheck needs no --after. If the books
// refuse it, this fails and uses up no entry.
pub fn Bank.record(edit self, event: Event) {
  entry = @last_entry() + 1
  @books.apply(entry, event)
  @journal[entry] = event
}

// Records the event, or returns false if it's refused.
pub fn Bank.try_record(edit self, event: Event) -> Bool {
  @record(event) catch _ { return false }
  true
}

// Records an event that's being entered now, so a recheck's --after is checked first.
pub fn Bank.record_new(edit self, event: Event, after: Int? = none) {
  @books.check_fresh(event, after)
  @record(event)
}

// Takes a crash that the next command notices, which uses up no entry.
pub fn Bank.notice(edit self, crash: Event) { @books.apply(@last_entry() + 1, crash) }

// What a volunteer would have been told of the last entry.
pub fn Bank.receipt(self) -> Text {
  views.receipt(@last_entry(), @journal[@last_entry()], @books)
}

// Starts a count, in place of any that the shelf has. Returns its number.
pub fn Bank.recount(edit self, shelf: Name) -> Int {
  @record(:started(shelf, true, false))
  @last_entry()
}

// Answers for each movement that overlaps the shelf's count, if there are any. Returns the entries
// that it said came before.
pub fn Bank.confirm_all(edit self, shelf: Name, came_before: fn(Int) -> Bool) -> List<Int> {
  count = @books.shelves[shelf].count else panic("the shelf has no count")
  entries = count.overlaps.map(change => change.entry)
  if entries.is_empty() { return [] }
  before = entries.filter(entry => came_before(entry))
  @record(:confirmed(shelf, count.number(), before, entries.filter(entry => not before.has(entry))))
  before
}

// Closes the stocktake with whatever counts are accepted, and begins the next. Returns the close's
// entry.
pub fn Bank.close_and_begin(edit self) -> Int {
  @record(:closed(true))
  close = @last_entry()
  @record(:begun)
  close
}
