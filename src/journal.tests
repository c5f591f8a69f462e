import ./movement { Action, Movement }
import ./names { Name }
import ./samples { lots, name }

fn moved(action: Action, is_late: Bool = false, slip: Name? = none) -> Event {
  :moved(Movement { action, shelf: name("A"), lots: lots("4:2x120 N:7"), is_late, slip })
}

fn entry(number: Int) -> Entry {
  Entry { number, at: Moment.epoch(), boot: "first", events: [moved(:move(name("B")))] }
}

fn line(number: Int) -> List<u8> {
  addition(End { next_number: number, is_torn: false }, entry(number))
}

fn entries_in(contents: [u8]) -> (List<Entry>, End) {
  var entries = List<Entry>()
  end = parse(contents, found => entries.push(found))
  (entries, end)
}

test "entries read back in order" {
  expect entries_in([]) == ([], End { next_number: 1, is_torn: false })
  expect entries_in(line(1) + line(2))
    == ([entry(1), entry(2)], End { next_number: 3, is_torn: false })
}

test "any events read back as they were written" (events: List<Event>, at: Moment, boot: Text) {
  written = Entry { number: 1, at, boot, events }
  expect entries_in(addition(End { next_number: 1, is_torn: false }, written)).0 == [written]
}

// Journals are kept for years, so these spellings have to go on meaning the same.
const spellings: List<(Text, Event)> = [
  (`{"shelves_added":["A","B"]}`, :shelves_added([name("A"), name("B")])),
  (`{"moved":{"action":"deliver","shelf":"A","lots":["4:2x120","N:7"]}}`, moved(:deliver)),
  (`{"moved":{"action":"handout","shelf":"A","lots":["4:2x120","N:7"]}}`, moved(:handout)),
  (`{"moved":{"action":"open","shelf":"A","lots":["4:2x120","N:7"]}}`, moved(:open)),
  (
    `{"moved":{"action":{"move":"B"},"shelf":"A","lots":["4:2x120","N:7"],"is_late":true,"slip":"7"}}`,
    moved(:move(name("B")), is_late: true, slip: name("7")),
  ),
  (`"begun"`, :begun),
  (`{"started":["A",true,false]}`, :started(name("A"), true, false)),
  (`{"finished":["A",4,["4:9"]]}`, :finished(name("A"), 4, lots("4:9"))),
  (`{"confirmed":["A",4,[5],[6,7]]}`, :confirmed(name("A"), 4, [5], [6, 7])),
  (`{"crashed":"restart"}`, :crashed(:restart)),
  (`{"crashed":"torn_write"}`, :crashed(:torn_write)),
  (`{"counter_gone":"A"}`, :counter_gone(name("A"))),
  (`{"closed":true}`, :closed(true)),
  (`{"voided":2}`, :voided(2)),
  (`{"corrected":[2,["4:2x120","N:7"]]}`, :corrected(2, lots("4:2x120 N:7"))),
  (`{"rechecked":["A",4,["4:9"]]}`, :rechecked(name("A"), 4, lots("4:9"))),
]

test "each kind of event is written and read as it is in old journals" {
  (text, event) = spellings[each(0..spellings.size)]
  body =
    concat([`{"number":1,"at":"1970-01-01T00:00:00.000Z","boot":"first","events":[`, text, "]}"])
  old_line = concat([checksum(body), body, "\n"])
  written = Entry { ..entry(1), events: [event] }
  expect entries_in(old_line).0 == [written]
  expect addition(End { next_number: 1, is_torn: false }, written) == old_line
}

test "a write that's torn at any byte is left out, and the journal carries on" {
  torn = concat([line(1), line(2)[..each(1..line(2).size)]])
  (entries, end) = entries_in(torn)
  expect entries == [entry(1)] and end == End { next_number: 2, is_torn: true }

  next = Entry { ..entry(2), events: [:begun] }
  expect entries_in(torn + addition(end, next))
    == ([entry(1), next], End { next_number: 3, is_torn: false })
}

test "a changed byte in an earlier entry is reported as damage" (position: u16, byte: u8) {
  var contents = line(1) + line(2) + line(3)
  at = Int(position) % line(1).size
  if contents[at] == byte { return }
  contents[at] = byte
  expect entries_in(contents) fails Damaged { entry: 1 }
}

test "an entry that's missing, repeated or of an unknown kind is reported as damage" {
  expect entries_in(line(1) + line(3)) fails Damaged { entry: 2 }
  expect entries_in(line(1) + line(1)) fails Damaged { entry: 2 }

  body = `{"number":2,"at":"2027-01-08T10:00:00Z","boot":"first","events":["flooded"]}`
  expect entries_in(concat([line(1), checksum(body), body, "\n"])) fails Damaged { entry: 2 }
}

// A change to one byte of a line.
data Flaw { position: u16, flipped_bits: NotZero }
type NotZero = u8 where it != 0

// Leaves alone that many bytes at the start and the end.
fn flawed(take bytes: List<u8>, flaw: Flaw, start: Int = 0, end: Int = 0) -> List<u8> {
  bytes[start + Int(flaw.position) % (bytes.size - start - end)] ^= flaw.flipped_bits
  bytes
}

test "damage to the last few entries isn't taken for a torn write, if a number is left" (
  first: Flaw,
  others: List<Flaw>,
  last: Flaw,
) {
  var contents = line(1) + flawed(line(2), first)
  for at, flaw in others { contents.append(flawed(line(3 + at), flaw)) }
  contents.append(flawed(line(3 + others.size), last, start: checksum_size + `{"number":999,`.size))
  expect entries_in(contents) fails Damaged { entry: 2 }
}

test "damage to the last two entries isn't taken for a torn write, if their line break is left" (
  first: Flaw,
  second: Flaw,
) {
  contents = line(1) + flawed(line(2), first, end: 2) + flawed(line(3), second, start: 1)
  expect entries_in(contents) fails Damaged { entry: 2 }
}

test "last entries that have lost their numbers, or run together, aren't taken for a torn write" {
  expect entries_in(line(1) + (line(2) + line(3)).replace("number", "Number")) fails Damaged {
    entry: 2,
  }

  expect entries_in(concat([
    line(1),
    line(2).replace("\n", each("", " ", "!")),
    line(3),
  ])) fails Damaged { entry: 2 }
}

test "other line endings aren't taken for a torn write" {
  ending = each("\r\n", "\r", " \n")
  expect entries_in((line(1) + line(2)).replace("\n", ending)) fails Damaged { entry: 1 }
  expect entries_in(line(1).replace("\n", "\r\n")) fails Damaged { entry: 1 }
}

// A crash can leave zeros, or the mark that ends a torn line, but it makes up no other byte.
type Stray = u8 where it != 0 and it != '!'

// Some bytes of a line are replaced by others.
data Splice { position: u16, removed: u8, inserted: List<Stray> }

test "the last entry is never left out for a change that no crash could have made" (
  splice: Splice,
  is_after_tear: Bool,
) {
  earlier = if is_after_tear { concat([line(1), line(2)[..20], torn_mark]) } else { line(1) }
  last = line(2)
  from = Int(splice.position) % last.size
  to = min(from + Int(splice.removed), last.size - 1)
  changed = concat([earlier, last[..from], splice.inserted, last[to..]])
  (entries, _) = entries_in(changed) catch Damaged(_) { return }
  expect entries == [entry(1), entry(2)]
}

test "the last entry isn't left out for a change to its line break" (byte: Stray) {
  if byte == '\n' { return }
  expect entries_in(line(1) + line(2).replace("\n", [byte])) fails Damaged { entry: 2 }
}

// What a crash does to a write. It's cut short, or a stretch of it never reaches the disk, or both.
data Tear { lost_at_end: u8, zeros_from: u8, zeros: u8 }

fn torn(take bytes: List<u8>, tear: Tear) -> List<u8> {
  from = Int(tear.zeros_from) % bytes.size
  for at in from..min(from + Int(tear.zeros), bytes.size) { bytes[at] = 0 }
  bytes.truncate(bytes.size - Int(tear.lost_at_end) % bytes.size)
  bytes
}

test "one crash after another is never taken for damage, and loses no whole entry" (
  writes: List<Tear?>,
) {
  var contents = List<u8>(), entries = List<Entry>(), end = End { next_number: 1, is_torn: false }
  for tear in writes {
    next = entry(entries.size + 1)
    bytes = addition(end, next)
    contents.append(if tear is some(how) { torn(bytes, how) } else { bytes })

    (found, new_end) = entries_in(contents)
    expect found == entries + [next] or (tear is not none and found == entries)
    (entries, end) = (found, new_end)
  }
}

test "a second torn write isn't taken for damage if a power cut left zeros in place of its mark" {
  holed = torn(line(2), Tear { lost_at_end: 0, zeros_from: 30, zeros: 9 })
  mark = each("!\n", "\0\0", "\0\n", "!\0")
  expect entries_in(concat([line(1), holed, mark, holed]))
    == ([entry(1)], End { next_number: 2, is_torn: true })
}
