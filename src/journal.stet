// The journal's format. Each entry is a line: a CRC-32C in hex, a space, and the entry as JSON.
//
// Nothing is ever cut out of it. What a crash leaves of a line stays where it is, and the next
// entry takes the number that the torn one would have had. So a bad line is a torn write if the
// numbers carry on after it, and it's damage if they skip. At the journal's end no number follows,
// so there it's damage unless tries at one entry could have left it.
import crc
import json { Json }
import ./books { Event }

// An entry is all that one command did: the crashes that it noticed, and then its own event.
pub data Entry {
  number: Int,
  at: Moment,  // This is only for people to read, so a clock that's set back does no harm.
  boot: Text,  // The kernel's id for the time between two restarts.
  events: List<Event>,
}

Entry is Json { is_saved = true }

// What a writer needs to know about the end of the journal.
pub data End { next_number: Int, is_torn: Bool }

pub data Damaged { entry: Int }

pub Damaged is Shown {
  fn text(self) -> Text {
    "the journal's entry {@entry} is damaged, missing or from a later version of this program"
  }
}

// This ends a torn line. A newline alone could complete one that lacks only that.
const torn_mark = "!\n"

const checksum_size = 9
const digits = ascii_set("0123456789")

fn checksum(body: [u8]) -> Text { "{crc.crc32c(0, body).hex(8)} " }

// The bytes to add to a journal that ends so.
pub fn addition(end: End, entry: Entry) -> List<u8> {
  body = json.encode(entry)
  concat([if end.is_torn { torn_mark } else { "" }, checksum(body), body, "\n"])
}

// Passes each whole entry to `visit`, in order.
pub fn parse<E>(contents: [u8], visit: fn(Entry) fails E | Damaged) -> End {
  var next_number = 1, rest = contents, tail = contents
  while rest.cut('\n') is (line, some(after)) {
    rest = after
    body = checked_body(line) else continue
    entry = json.decode_saved<Entry>(body) catch _ { fail Damaged { entry: next_number } }
    if entry.number != next_number { fail Damaged { entry: next_number } }
    visit(entry)
    next_number += 1
    tail = rest
  }

  if not could_be_torn(tail, next_number) { fail Damaged { entry: next_number } }
  End { next_number, is_torn: not tail.is_empty() }
}

fn checked_body(line: [u8]) -> [u8]? {
  body = try line.slice(checksum_size, line.size)
  if line.starts_with(checksum(body)) { body } else { none }
}

// Whether the bytes after the last whole entry could be what's left of tries at the entry with this
// number. There may have been several, if one crash followed another.
fn could_be_torn(tail: [u8], number: Int) -> Bool {
  for at, byte in tail {
    if byte == '\n' and not is_break_between_tries(tail, at) { return false }
    if number_at(tail[at..]) is some(shown) and shown > number { return false }
  }

  // Something has converted the line endings, since a carriage return is never written.
  not tail.ends_with("\r\n")
}

// Each try after the first begins with the mark, though a power cut may leave zeros in its place.
fn is_break_between_tries(tail: [u8], at: Int) -> Bool {
  tail.get(at - 1) is some('!' | 0) or tail.get(at + 1) is none | some('!' | 0)
}

// The number of the entry whose JSON begins here, if that much of it is left.
fn number_at(bytes: [u8]) -> Int? {
  rest = try bytes.strip_prefix(`{"number":`)
  rest[..rest.skip(0, digits)].parse_digits(10)
}
