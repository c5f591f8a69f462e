import ./samples { lots }

test "lots of the same item add up, and different packs stay apart" {
  expect Tally.of(lots("4:2x120 3:5 4:1x100 4:1x120 4:7")).text() == "3:5 4:7 4:1x100 4:3x120"
}

test "a difference leaves out what's equal, and may be negative" {
  held = Tally.of(lots("4:2x120 3:5"))
  expect held.minus(Tally.of(lots("4:3x120 3:5"))).text() == "4:-1x120"
  expect held.minus(held).text() == "nothing"
}
