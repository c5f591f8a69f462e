import ./movement { Movement }
import ./samples { lots, name }

fn entry(number: Int) -> Entry {
  movement = Movement { action: :move(name("B")), shelf: name("A"), lots: lots("4:2x120 N:7") }
  Entry { number, at: Moment.epoch(), boot: "first", events: [:moved(movement)] }
}

fn line(number: Int) -> List<u8> {
  addition(End { next_number: number, is_torn: false }, entry(number))
}

fn entries_in(contents: [u8]) -> (List<Entry>, End) {
  var entries = List<Entry>()
  end = parse(contents, found => entries.push(found))
  (entries, end)
}

test "entries read back in order" {
  expect entries_in([]) == ([], End { next_number: 1, is_torn: false })
  expect entries_in(line(1) + line(2))
    == ([entry(1), entry(2)], End { next_number: 3, is_torn: false })
}

test "a write that's torn at any byte is left out, and the journal carries on" {
  torn = concat([line(1), line(2)[..each(1..line(2).size)]])
  (entries, end) = entries_in(torn)
  expect entries == [entry(1)] and end == End { next_number: 2, is_torn: true }

  next = Entry { ..entry(2), events: [:begun] }
  expect entries_in(torn + addition(end, next))
    == ([entry(1), next], End { next_number: 3, is_torn: false })
}

test "a changed byte in an earlier entry is reported as damage" (position: u16, byte: u8) {
  var contents = line(1) + line(2) + line(3)
  at = Int(position) % line(1).size
  if contents[at] == byte { return }
  contents[at] = byte
  expect entries_in(contents) fails Damaged { entry: 1 }
}

test "so is an entry that's missing, repeated or of an unknown kind" {
  expect entries_in(line(1) + line(3)) fails Damaged { entry: 2 }
  expect entries_in(line(1) + line(1)) fails Damaged { entry: 2 }

  body = `{"number":2,"at":"2027-01-08T10:00:00Z","boot":"first","events":["flooded"]}`
  expect entries_in(concat([line(1), checksum(body), body, "\n"])) fails Damaged { entry: 2 }
}
