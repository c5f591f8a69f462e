import system { FakeDisk }
import ./samples { name }

fn new_disk() -> FakeDisk {
  var disk = FakeDisk.new()
  disk.write_file("/proc/sys/kernel/random/boot_id", "first\n")
  disk
}

with Fs, Disk, FileInfo, FileControl = new_disk()

fn add_shelf(shelf: Str) { _ = record("books", :shelves_added([name(shelf)])) }

fn shelves() -> Text {
  names.join(load("books", _ => {}).names())
}

test "reading the books changes nothing, even after a write to a full disk" {
  create("books")
  add_shelf("A")
  Fs.free_bytes = each(0, 20)
  expect add_shelf("B") fails io.Error { reason: :full, .. }

  changes = Fs.changes_tried
  expect shelves() == "A" and Fs.changes_tried == changes
}

test "an entry that a failed sync left in the journal is saved before it's shown or built on" {
  create("books")
  add_shelf("A")
  Fs.failing_syncs = 1
  Disk.truncate_and_reopen.answer_next(:failed(:other))
  expect add_shelf("B") fails io.Error { reason: :other, .. }
  expect Fs.has_lost_writes()

  is_built_on = each(false, true)
  if is_built_on { add_shelf("C") } else { expect shelves() == "A B" }
  Disk.restart(each(0..4))
  expect shelves() == if is_built_on { "A B C" } else { "A B" }
  expect not Fs.files.has("books/unsynced")
}

test "an entry that was cut back out doesn't come back, even if the cut's own sync failed" {
  create("books")
  add_shelf("A")
  Fs.failing_syncs = 2
  expect add_shelf("B") fails io.Error { reason: :other, .. }
  expect shelves() == "A"
  Disk.restart(each(0..50))
  expect shelves() == "A"
}

type UpToThree = Int where 0 <= it <= 3

// How the disk treats one command. Each of `changes` lets that many through, and then fails one.
data Faults { syncs: UpToThree, changes: List<UpToThree> }

test "however the disk fails, a power cut doesn't change the books that were last shown" (
  commands: List<Faults>,
  seed: u8,
) {
  create("books")
  var confirmed = List<Name>()
  for at, faults in commands {
    (Fs.failing_syncs, Fs.failing_changes) = (faults.syncs, faults.changes.map(count => Int(count)))
    add_shelf("S{at}") catch io.Error(_) { continue }
    confirmed.push(name("S{at}"))
  }

  (Fs.failing_syncs, Fs.failing_changes) = (0, [])
  shown = load("books", _ => {})
  expect confirmed.all(shelf => shown.shelves.has(shelf))
  Disk.restart(Int(seed))
  expect load("books", _ => {}) == shown
}

// The journal loses some whole lines and then some bytes from its end, which is cut off or wiped.
data Loss { lines: UpToThree, bytes: u8, is_wiped: Bool }

fn lose(loss: Loss) {
  whole = io.read("books/journal")
  lines = whole.split('\n').map(line => line.size + 1)
  size = lines.first_items(max(lines.size - 1 - loss.lines, 0)).sum()
  var left = copy whole[..max(size - Int(loss.bytes), 0)]
  if loss.is_wiped { left.grow_to(whole.size, 0) }
  io.save("books/journal", left)
}

type Incident = entry | torn_write | power_cut(seed: u8)

test "the books never open without an entry that was recorded, whatever the journal loses" (
  history: List<Incident>,
  loss: Loss,
) {
  create("books")
  var recorded_size = 0
  for at, incident in history {
    match incident {
      :entry => {
        add_shelf("S{at}")
        recorded_size = io.read("books/journal").size
      }
      :torn_write => io.save("books/journal", concat([io.read("books/journal"), "0bad"]))
      :power_cut(seed) => Disk.restart(Int(seed))
    }
  }

  before = shelves()
  whole = io.read("books/journal")
  lose(loss)
  left = io.read("books/journal")
  if left.starts_with(whole[..recorded_size]) {
    expect shelves() == before
  } else {
    expect shelves() fails Shortened(_)
    expect add_shelf("A") fails Shortened(_)
    expect io.read("books/journal") == left
  }
}

test "wherever the disk fills up, the books open, with just the entries that were confirmed" {
  create("books")
  for at in 1..=9 { add_shelf("S{at}") }  // The next number is a digit longer.
  Fs.free_bytes = each(0..130)
  var is_confirmed = true
  add_shelf("A") catch io.Error { reason: :full, .. } { is_confirmed = false }
  expect shelves().starts_with("A ") == is_confirmed

  // A power cut can bring the unsynced file back, and then there has to be room for a copy.
  Disk.restart(each(0..3))
  Fs.free_bytes = 100_000
  expect shelves().starts_with("A ") == is_confirmed
}

test "a last-entry that can't be read isn't passed over, or written over" {
  create("books")
  add_shelf("A")
  add_shelf("B")
  io.save("books/journal", "")
  Fs.denied = ["books/last-entry"]
  expect add_shelf("C") fails io.Error { reason: :denied, .. }
  Fs.denied = []
  expect shelves() fails Shortened { whole_entries: 0, last_entry: 2 }
}
