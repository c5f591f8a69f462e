// The folder `terminals`, by which a `count` command that has died is noticed.
part of store

// A `count` command holds a lock on this folder, even if it reads a pipe. Unlike a process id, that
// can't outlive it or pass to another program. It's only taken or tried under the journal's lock.
fn presence_path(folder: Path, shelf: Name) -> Path { "{folder}/terminals/{shelf.text()}/" }

fn show_presence(folder: Path, shelf: Name) -> io.Lock {
  io.make_folders(presence_path(folder, shelf), durable: false)
  io.lock(presence_path(folder, shelf), 0s) catch io.Error { reason: :busy, .. } {
    fail Refusal.terminal_open(shelf)
  }
}

fn is_present(folder: Path, shelf: Name) -> Bool {
  _probe = io.lock(presence_path(folder, shelf), 0s, shared: true) catch e {
    return match e.reason {
      :busy => true
      :missing => false
      else => fail e
    }
  }

  false
}

fn is_counter_gone(folder: Path, name: Name, shelf: Shelf) -> Bool {
  count = shelf.count else return false
  count.is_live and count.stage is :counting and not is_present(folder, name)
}
