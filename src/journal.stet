// The journal's format. Each entry is a line: a CRC-32C in hex, a space, and the entry as JSON.
//
// Nothing is ever cut out of it. What a crash leaves of a line stays where it is, and the next
// entry takes the number that the torn one would have had. So a bad line is a torn write if the
// numbers carry on after it, and it's damage if they skip.
import crc
import json { Json }
import ./books { Event }

// An entry is all that one command did: the crashes that it noticed, and then its own event.
pub data Entry {
  number: Int,
  at: Moment,  // This is only for people to read, so a clock that's set back does no harm.
  boot: Text,  // The kernel's id for the time between two restarts.
  events: List<Event>,
}

Entry is Json { is_saved = true }

// What a writer needs to know about the end of the journal.
pub data End { next_number: Int, is_torn: Bool }

pub data Damaged { entry: Int }

pub Damaged is Shown {
  fn text(self) -> Text {
    "the journal's entry {@entry} is damaged, missing or from a later version of this program"
  }
}

// This ends a torn line. A newline alone could complete one that lacks only that.
const torn_mark = "!\n"

const checksum_size = 9

fn checksum(body: [u8]) -> Text { "{crc.crc32c(0, body).hex(8)} " }

// The bytes to add to a journal that ends so.
pub fn addition(end: End, entry: Entry) -> List<u8> {
  body = json.encode(entry)
  concat([if end.is_torn { torn_mark } else { "" }, checksum(body), body, "\n"])
}

// Passes each whole entry to `visit`, in order.
pub fn parse<E>(contents: [u8], visit: fn(Entry) fails E | Damaged) -> End {
  var end = End { next_number: 1, is_torn: false }, rest = contents
  while not rest.is_empty() {
    (line, some(after)) = rest.cut('\n') else return End { ..end, is_torn: true }
    rest = after
    if checked_body(line) is some(body) {
      entry = json.decode_saved<Entry>(body) catch _ { fail Damaged { entry: end.next_number } }
      if entry.number != end.next_number { fail Damaged { entry: end.next_number } }
      visit(entry)
      end = End { next_number: entry.number + 1, is_torn: false }
    } else {
      end.is_torn = true
    }
  }

  end
}

fn checked_body(line: [u8]) -> [u8]? {
  body = try line.slice(checksum_size, line.size)
  if line.starts_with(checksum(body)) { body } else { none }
}
