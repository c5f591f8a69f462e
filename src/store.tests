import system { FakeDisk }
import ./samples { name }

fn new_disk() -> FakeDisk {
  var disk = FakeDisk.new()
  disk.write_file("/proc/sys/kernel/random/boot_id", "first\n")
  disk
}

with Fs, Disk, FileInfo, FileControl = new_disk()

fn add_shelf(shelf: Str) { _ = record("books", :shelves_added([name(shelf)])) }

fn shelves() -> Text {
  names.join(load("books", _ => {}).names())
}

test "reading the books changes nothing, even after a write to a full disk" {
  create("books")
  add_shelf("A")
  Fs.free_bytes = each(0, 20)
  expect add_shelf("B") fails io.Error { reason: :full, .. }

  changes = Fs.changes_tried
  expect shelves() == "A" and Fs.changes_tried == changes
}

test "an entry that a failed sync left in the journal is saved before it's shown or built on" {
  create("books")
  add_shelf("A")
  Fs.failing_syncs = 1
  Disk.truncate_and_reopen.answer_next(:failed(:other))
  expect add_shelf("B") fails io.Error { reason: :other, .. }
  expect Fs.has_lost_writes()

  is_built_on = each(false, true)
  if is_built_on { add_shelf("C") } else { expect shelves() == "A B" }
  Disk.restart(each(0..4))
  expect shelves() == if is_built_on { "A B C" } else { "A B" }
  expect not Fs.files.has("books/unsynced")
}

test "an entry that was cut back out doesn't come back, even if the cut's own sync failed" {
  create("books")
  add_shelf("A")
  Fs.failing_syncs = 2
  expect add_shelf("B") fails io.Error { reason: :other, .. }
  expect shelves() == "A"
  Disk.restart(each(0..50))
  expect shelves() == "A"
}
