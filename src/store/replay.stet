// How a command learns the state of the books, and of any crashes since the last entry.
part of store

// The books, and the start of the entry that would come next, with the crashes since the last one.
data Present { books: Books, end: journal.End, next: Entry }

// The caller has to hold the journal's lock.
fn catch_up(folder: Path, file: io.File, visit: fn(Entry)) -> Present {
  claim if succeeds {
    last io.File.read_all(_, _) returned found and result.end.fits(found)
  }

  claim if succeeds { result.next.number == result.end.next_number }

  // The books are never used without every entry up to the last that was recorded.
  claim if succeeds {
    last read_last_entry(_) returned last_entry and last_entry < result.end.next_number
  }

  var past = replay(file.read_all(), visit)
  number = past.end.next_number
  check_not_shortened(folder, number - 1)

  boot = copy io.read_text("/proc/sys/kernel/random/boot_id").trim()
  crashes = notice_crashes(folder, past, boot)
  for crash in crashes { past.books.apply(number, crash) }
  next = Entry { number, at: Clock.now(), boot, events: crashes }
  Present { books: take past.books, end: past.end, next }
}

// The books as the journal's last entry left them, and the boot id that it was written under.
data Past { books: Books, end: journal.End, boot: Text? }

fn replay(contents: [u8], visit: fn(Entry)) -> Past {
  claim if succeeds { result.end.fits(contents) }

  var books = Books.new(), boot: Text? = none
  end = journal.parse(contents, entry => {
    for event in entry.events {
      books.apply(entry.number, event) catch _ { fail Damaged { entry: entry.number } }
    }

    boot = entry.boot
    visit(entry)
  })

  Past { books, end, boot }
}

// The crashes since the last entry: a restart, a torn write, and any counters that have died.
fn notice_crashes(folder: Path, past: Past, boot: Str) -> List<Event> {
  var crashes = List<Event>()
  if past.boot is some(earlier) and earlier != boot { crashes.push(:crashed(:restart)) }
  if past.end.is_torn {
    Log.line("stocktake: the last write was cut short. If it was a movement, redo it with --late")
    crashes.push(:crashed(:torn_write))
  }

  for name, shelf in past.books.shelves {
    if is_counter_gone(folder, name, shelf) { crashes.push(:counter_gone(name)) }
  }

  crashes
}
