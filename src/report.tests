import ./bank { Bank }
import ./building { squeezed }
import ./names { Name }
import ./outcome { Misplaced }
import ./samples { Few, lots, movement_of, name }
import ./tally { Tally }

// Each count finds these gaps, so a shelf can be in several rows, and so can a pair of shelves.
table Place | lacks: Str      | has_extra: Str {
  a         | "4:3x10 4:2x12" | ""
  b         | "4:1x10"        | "3:2x10"
  c         | "3:2x10"        | "4:4x10 4:2x12"
}

table Case   | size: Int | pack: Int {
  usual      | 4         | 10
  other_pack | 4         | 12
  other_size | 3         | 10
}

// If it overlaps a count, `came_before` is what that count's confirmation says.
data Carry {
  from: Place,
  to: Place,
  case: Case,
  units: Few,
  is_late: Bool,
  came_before: List<Place>,
}

type Deed =
  | carry(Carry)
  | void(back: Few)  // 1 is the latest move that's left.
  | correct(back: Few, Case, units: Few)
  | start(Place)
  | settle(Place)
  | close

// Keeps a list of its own of the moves, the starts and the answers that it gives the bank.
type Ledger {
  bank: Bank,
  carries: Map<Int, Carry> = Map(),
  starts: Map<Name, Int> = Map(),
  confirmed_before: List<(Name, Int)> = [],
}

fn Carry.goods(self) -> Text { "{@case.size}:{@units}x{@case.pack}" }

fn Ledger.carry(edit self, carry: Carry) {
  if carry.from == carry.to { return }
  move = movement_of(:move(name(carry.to.name)), carry.from.name, carry.goods(), carry.is_late)
  @bank.record(:moved(move))
  @carries[@bank.last_entry()] = carry
}

fn Ledger.void(edit self, back: Few) {
  entry = @carries.keys().get(@carries.size - back) else return
  @bank.record(:voided(entry))
  @carries.retain((other, _) => other != entry)
}

fn Ledger.correct(edit self, back: Few, case: Case, units: Few) {
  entry = @carries.keys().get(@carries.size - back) else return
  carry = Carry { ..@carries[entry], case, units }
  if carry == @carries[entry] { return }
  @bank.record(:corrected(entry, lots(carry.goods())))
  @carries[entry] = carry
}

fn Ledger.start(edit self, place: Place) {
  number = @bank.recount(name(place.name))
  @starts[name(place.name)] = number
}

fn Ledger.begin(edit self) {
  @bank.record(:begun)
  for place in Place.all { @start(place) }
}

// Gets the shelf's count accepted.
fn Ledger.settle(edit self, place: Place) {
  shelf = name(place.name)
  count = @bank.books.shelves[shelf].count else panic("each stocktake starts every count")
  if count.stage is :counting {
    var found = count.expected.minus(Tally.of(lots(place.lacks)))
    found.add_all(Tally.of(lots(place.has_extra)))
    @bank.record(:finished(shelf, count.number(), lots("{found}")))
  }

  before = @bank.confirm_all(shelf, entry => @carries[entry].came_before.has(place))
  for entry in before { @confirmed_before.push((shelf, entry)) }
}

// Goes through every move that was ever entered.
fn Ledger.carried_back(self, pair: Misplaced) -> Int {
  var net = 0
  for entry, carry in @carries {
    if entry < @starts[pair.found_on] or @confirmed_before.has((pair.found_on, entry)) { continue }
    (from, to) = (name(carry.from.name), name(carry.to.name))
    diapers = Tally.of(lots(carry.goods())).get(pair.item)
    if from == pair.found_on and to == pair.missing_from { net += diapers }
    if from == pair.missing_from and to == pair.found_on { net -= diapers }
  }

  min(max(net, 0), pair.diapers)
}

fn table_of(title: Str, pairs: [Misplaced], diapers: fn(Misplaced) -> Int) -> Text {
  rows = pairs
    .filter(pair => diapers(pair) > 0)
    .map(pair => "{pair.item.describe(diapers(pair))} {pair.missing_from} {pair.found_on}\n")
  if rows.is_empty() {
    ""
  } else {
    "Likely misplaced{title}:\nCases Missing from Found on\n{rows.join("")}"
  }
}

fn Ledger.close(edit self) {
  for place in Place.all { @settle(place) }
  @bank.record(:closed(false))
  pairs = @bank.books.closed[@bank.last_entry()].misplaced()
  report = squeezed(choose(@bank.books, none))
  expect report[report.find_bytes("Likely") else report.size..]
    == table_of(
      " (if you carry them back, record a move)",
      pairs,
      pair => pair.diapers - @carried_back(pair),
    ) + table_of(", and carried back since", pairs, pair => @carried_back(pair))
}

test "each misplaced case is in one table, by the moves that its finder didn't see" (
  deeds: List<Deed>,
) {
  var ledger = Ledger { bank: Bank(["A", "B", "C"]) }
  plenty = "3:90000x10 4:90000x10 4:90000x12"
  for place in Place.all {
    ledger.bank.record(:moved(movement_of(:deliver, place.name, plenty)))
  }

  ledger.begin()
  for deed in deeds + [:close] {
    match deed {
      :carry(carry) => ledger.carry(carry)
      :void(back) => ledger.void(back)
      :correct(back, case, units) => ledger.correct(back, case, units)
      :start(place) => ledger.start(place)
      :settle(place) => ledger.settle(place)
      :close => {
        ledger.close()
        ledger.begin()
      }
    }
  }
}
