// The file `queue`, by which commands record their entries in the order in which they were entered.
part of store

// This file stays empty. It's only there to be locked, so it's enough to be able to read it.
fn open_queue(folder: Path) -> io.File {
  check_exists(folder)
  path: Path = "{folder}/queue"
  if not io.exists(path) { _ = io.open_to_write(path, durable: false) }
  io.open(path)
}

// Waits until every command that came earlier has finished or died, since the journal's lock goes
// to its waiters in any order. Later commands wait in turn until the result is dropped.
//
// A command's place is a lock on the byte of the queue whose offset is the time of its arrival, by
// a clock that's never set back. So there's nothing to wait for before it has one, and nothing to
// clean up if it's killed.
fn wait_for_turn(folder: Path) -> io.File {
  queue = open_queue(folder)

  // The earlier places are the `place` bytes before this one. The clock may read 0, and an empty
  // range can't be asked about, so places begin at 1.
  place = Clock.monotonic_micros() + 1
  if Disk.lock(queue.handle, place, 1, :shared) is :failed(reason) { fail queue.error(reason) }

  var warn_at: MonotonicTime? = Clock.monotonic() + 10s
  loop {
    match Disk.is_locked(queue.handle, 0, place) {
      :unlocked => return queue
      :locked => if tasks.sleep(2ms) != :woke { fail queue.error(:canceled) }
      :failed(reason) => fail queue.error(reason)
    }

    if warn_at is some(time) and Clock.monotonic() > time {
      Log.line("stocktake: waiting for an earlier command, which may have been suspended")
      warn_at = none
    }
  }
}
