// The file `unsynced`, by which nothing is shown or built on that a power cut could take away.
part of store

// This file is there while the journal may read differently from what's on the disk. It needn't
// survive a power cut, since all that's read after one comes from the disk.
fn unsynced_path(folder: Path) -> Path { "{folder}/unsynced" }

// Takes the journal's lock, and makes sure that all that can be read in it is on the disk.
fn lock_journal(folder: Path, is_shared: Bool) -> io.Lock {
  // The journal is only ever replaced by what it holds.
  claim before io.save(_, saved, _) { last io.read(_, _) returned found and saved == found }

  check_exists(folder)
  var lock = io.lock("{folder}/", shared: is_shared)
  if not io.exists(unsynced_path(folder)) { return lock }
  if is_shared {
    _ = take lock
    lock = io.lock("{folder}/")
  }

  // Syncing again wouldn't do. After a sync has failed, the next succeeds and saves nothing.
  io.save(journal_path(folder), io.read(journal_path(folder)))
  io.remove(unsynced_path(folder), durable: false)
  lock
}

fn append(folder: Path, edit log: io.Appender, line: [u8]) {
  // Nothing is reported as recorded until it's on the disk.
  claim if succeeds {
    log.added == old log.added + line and log.synced_size == log.size
  }

  size = log.size
  _ = io.open_to_write(unsynced_path(folder), durable: false)
  {
    log.add(line)
    log.sync()
  } catch e {
    // Once the entry is gone for good there's nothing to save, and a full disk has no room for a
    // copy.
    if is_cut_back(folder, size) { clear_unsynced(folder) }
    fail e
  }

  clear_unsynced(folder)
}

// Whether the journal has this size on the disk too. Until then a power cut could undo the cut.
fn is_cut_back(folder: Path, size: Int) -> Bool {
  path = journal_path(folder)
  {
    io.sync(path)
    io.stat(path)?.size == size
  } catch _ {
    false
  }
}

// If this fails, the next command only makes a copy that wasn't needed.
fn clear_unsynced(folder: Path) {
  io.remove(unsynced_path(folder), durable: false) catch _ {}
}
