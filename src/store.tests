import system { FakeDisk }
import ./samples { name }

fn new_disk() -> FakeDisk {
  var disk = FakeDisk.new()
  disk.write_file("/proc/sys/kernel/random/boot_id", "first\n")
  disk
}

with Fs, Disk, FileInfo, FileControl = new_disk()

test "the books can be read from a disk that has no sync, but not from one whose sync fails" {
  create("books")
  _ = record("books", :shelves_added([name("A")]))
  Disk.sync_yielding.answer_next(:failed(each(:read_only, :unsupported, :invalid)))
  expect load("books", _ => {}).names() == [name("A")]

  Disk.sync_yielding.answer_next(:failed(:other))
  expect load("books", _ => {}) fails io.Error { reason: :other, .. }
}
