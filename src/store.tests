import system { FakeDisk }
import ./samples { name }

fn new_disk() -> FakeDisk {
  var disk = FakeDisk.new()
  disk.write_file("/proc/sys/kernel/random/boot_id", "first\n")
  disk
}

with Fs, Disk, FileInfo, FileControl = new_disk()

fn add_shelf(shelf: Str) { _ = record("books", :shelves_added([name(shelf)])) }

fn shelves() -> Text {
  names.join(load("books", _ => {}).names())
}

test "reading the books changes nothing, even after a write to a full disk" {
  create("books")
  add_shelf("A")
  Fs.free_bytes = each(0, 20)
  expect add_shelf("B") fails io.Error { reason: :full, .. }

  changes = Fs.changes_tried
  expect shelves() == "A" and Fs.changes_tried == changes
}

test "an entry that a failed sync left in the journal is saved before it's shown or built on" {
  create("books")
  add_shelf("A")
  Fs.failing_syncs = 1
  Disk.truncate_and_reopen.answer_next(:failed(:other))
  expect add_shelf("B") fails io.Error { reason: :other, .. }
  expect Fs.has_lost_writes()

  is_built_on = each(false, true)
  if is_built_on { add_shelf("C") } else { expect shelves() == "A B" }
  Disk.restart(each(0..4))
  expect shelves() == if is_built_on { "A B C" } else { "A B" }
  expect not Fs.files.has("books/unsynced")
}

test "an entry that was cut back out doesn't come back, even if the cut's own sync failed" {
  create("books")
  add_shelf("A")
  Fs.failing_syncs = 2
  expect add_shelf("B") fails io.Error { reason: :other, .. }
  expect shelves() == "A"
  Disk.restart(each(0..50))
  expect shelves() == "A"
}

type Few = Int where 0 <= it <= 3

// How the disk treats one command. Each of `changes` lets that many through, and then fails one.
data Faults { syncs: Few, changes: List<Few> }

test "however the disk fails, a power cut doesn't change the books that were last shown" (
  commands: List<Faults>,
  seed: u8,
) {
  create("books")
  var confirmed = List<Name>()
  for at, faults in commands {
    (Fs.failing_syncs, Fs.failing_changes) = (faults.syncs, faults.changes.map(count => Int(count)))
    add_shelf("S{at}") catch io.Error(_) { continue }
    confirmed.push(name("S{at}"))
  }

  (Fs.failing_syncs, Fs.failing_changes) = (0, [])
  shown = load("books", _ => {})
  expect confirmed.all(shelf => shown.shelves.has(shelf))
  Disk.restart(Int(seed))
  expect load("books", _ => {}) == shown
}
