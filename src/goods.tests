import ./samples { name }

test "cases and loose diapers are read as people write them" {
  expect Lot.read("4:3x120") == Lot { item: Item { size: name("4"), pack: 120 }, units: 3 }
  expect Lot.read("n:37") == Lot { item: Item { size: name("N"), pack: 1 }, units: 37 }
  expect Lot.read("2t-3t:2X60")?.text() == "2T-3T:2x60"
}

test "goods that are misspelled or out of range are refused" {
  expect Lot.read(each("", "4", "4:", ":3", "4:x9", "4:3x", "4:-3", "4:+3", "4:3x4x5")) is none
  expect Lot.read(each("4:0", "4:1x0", "4:1000001", "4:1x10001", "4:99999999999999999999")) is none
}

test "a lot reads back as it was written" (pack: Pack, units: Units) {
  lot = Lot { item: Item { size: name("4"), pack }, units }
  expect Lot.read(lot.text()) == lot
}
