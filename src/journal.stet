// The journal's format. Each entry is a line: a CRC-32C in hex, a space, and the entry as JSON.
//
// Nothing is ever cut out of it. What a crash leaves of a line stays where it is, and the next
// entry takes the number that the torn one would have had. So a bad line is a torn write if the
// numbers carry on after it, and it's damage if they skip. At the journal's end no number follows,
// so there it's damage unless tries at one entry could have left it.
import crc
import json { Json }
import ./books { Event }

// An entry is all that one command did: the crashes that it noticed, and then its own event.
pub data Entry {
  number: Int,
  at: Moment,  // This is only for people to read, so a clock that's set back does no harm.
  boot: Text,  // The kernel's id for the time between two restarts.
  events: List<Event>,
}

Entry is Json { is_saved = true }

// What a writer needs to know about the end of the journal.
pub data End { next_number: Int, is_torn: Bool }

pub data Damaged { entry: Int }

pub Damaged is Shown {
  fn text(self) -> Text {
    "the journal's entry {@entry} is damaged, missing or from a later version of this program"
  }
}

// This ends a torn line. A newline alone could complete one that lacks only that.
const torn_mark = "!\n"

const checksum_size = 9
const digits = ascii_set("0123456789")

fn label(sum: u32) -> Text {
  claim never panics
  claim result.size == checksum_size and not result.has('\n')

  "{sum.hex(8)} "
}

fn checksum(body: [u8]) -> Text { label(crc.crc32c(0, body)) }

// Whether a whole line of the journal is this entry.
pub spec fn has_entry(contents: [u8], entry: Entry) -> Bool {
  any at in 0..contents.size { is_entry_at(contents, at, entry) }
}

spec fn is_entry_at(contents: [u8], at: Int, entry: Entry) -> Bool {
  0 <= at < contents.size
    and (at == 0 or contents[at - 1] == '\n')
    and contents[at..].cut('\n') is (line, some(_))
    and is_line_of(line, entry)
}

spec fn is_line_of(line: [u8], entry: Entry) -> Bool {
  line.size >= checksum_size
    and line[..checksum_size] == label(crc.crc32c_of(0, line[checksum_size..])).bytes
    and json.spells(line[checksum_size..], entry)
}

// Whether a writer that goes by `end` will begin its entry on a new line.
pub spec fn End.fits(self, contents: [u8]) -> Bool {
  @is_torn or contents.size == 0 or contents[contents.size - 1] == '\n'
}

// Nothing that's added later, whole or torn, takes an entry away.
pub proof fn entries_stay(contents: [u8], added: [u8], entry: Entry) {
  claim if has_entry(contents, entry) { has_entry(contents + added, entry) }
}

// The bytes to add to a journal that ends so.
pub fn addition(end: End, entry: Entry) -> List<u8> {
  claim every contents: List<u8> {
    if end.fits(contents) { has_entry(contents + result, entry) }
  }

  body = json.encode(entry)
  bytes = concat([if end.is_torn { torn_mark } else { "" }, checksum(body), body, "\n"])
  spec start = if end.is_torn { torn_mark.size } else { 0 }
  prove every contents: List<u8> {
    if end.fits(contents) { is_entry_at(contents + bytes, contents.size + start, entry) }
  }

  bytes
}

// Passes each whole entry to `visit`, in order.
pub fn parse<E>(contents: [u8], visit: fn(Entry) fails E | Damaged) -> End {
  // Each entry that's in the journal is read back as it was written, or else this fails.
  claim every entry: Entry {
    if succeeds and has_entry(contents, entry) {
      any pass_on(passed, _) returned _ { passed == entry }
    }
  }

  // None is skipped or read twice.
  claim before pass_on(entry, _) { entry.number == pass_on.calls.size + 1 }
  claim if succeeds {
    result.next_number == pass_on.calls.size + 1 and result.fits(contents)
  }

  var next_number = 1, rest = contents, tail = contents
  while rest.cut('\n') is (line, some(after)) {
    spec done = contents.size - rest.size

    invariant 0 <= done and rest == contents[done..] and (done == 0 or contents[done - 1] == '\n')
    invariant every entry: Entry {
      every at in 0..done {
        if is_entry_at(contents, at, entry) {
          any pass_on(passed, _) returned _ { passed == entry }
        }
      }
    }

    rest = after
    entry = (read_line(line) catch _ { fail Damaged { entry: next_number } }) else continue
    if entry.number != next_number { fail Damaged { entry: next_number } }
    pass_on(entry, visit)
    next_number += 1
    tail = rest
  }

  if not could_be_torn(tail, next_number) { fail Damaged { entry: next_number } }
  End { next_number, is_torn: not tail.is_empty() }
}

// A claim can name the calls of this, but not those of `visit`.
fn pass_on<E>(entry: Entry, visit: fn(Entry) fails E) { visit(entry) }

// This is none if the line's checksum doesn't fit.
fn read_line(line: [u8]) -> Entry? {
  claim every entry: Entry {
    if is_line_of(line, entry) { succeeds and result == entry }
  }

  if fits_checksum(line) { json.decode_saved<Entry>(line[checksum_size..]) } else { none }
}

fn fits_checksum(line: [u8]) -> Bool {
  line.size >= checksum_size and line.starts_with(checksum(line[checksum_size..]))
}

// Whether the bytes after the last whole entry could be what's left of tries at the entry with this
// number. There may have been several, if one crash followed another.
fn could_be_torn(tail: [u8], number: Int) -> Bool {
  for at in 0..tail.size {
    if number_at(tail[at..]) is some(shown) and shown > number { return false }
  }

  var rest = tail
  while rest.cut('\n') is (line, some(after)) {
    // A try that reached its own line break would be whole, unless it has a hole.
    is_holed_try = line.has(0) and (after.is_empty() or is_mark(after.first()))
    if not is_holed_try and not is_mark(line.last()) { return false }
    rest = after
  }

  // A crash puts no other byte in place of a whole entry's line break.
  rest.is_empty() or is_mark(rest.last()) or not fits_checksum(rest[..rest.size - 1])
}

// Each try after the first begins with the mark, though a power cut may leave zeros in its place.
fn is_mark(byte: u8?) -> Bool { byte is some('!' | 0) }

// The number of the entry whose JSON begins here, if that much of it is left.
fn number_at(bytes: [u8]) -> Int? {
  rest = try bytes.strip_prefix(`{"number":`)
  rest[..rest.skip(0, digits)].parse_digits(10)
}
