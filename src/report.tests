import ./books { Event }
import ./building { Few, squeezed }
import ./movement { Movement }
import ./names { Name }
import ./outcome { Misplaced }
import ./samples { lots, name }
import ./tally { Tally }

// Each count finds these gaps, so a shelf can be in several rows, and so can a pair of shelves.
table Place | lacks: Str      | has_extra: Str {
  a         | "4:3x10 4:2x12" | ""
  b         | "4:1x10"        | "3:2x10"
  c         | "3:2x10"        | "4:4x10 4:2x12"
}

table Case   | size: Int | pack: Int {
  usual      | 4         | 10
  other_pack | 4         | 12
  other_size | 3         | 10
}

// If it overlaps a count, `came_before` is what that count's confirmation says.
data Carry {
  from: Place,
  to: Place,
  case: Case,
  units: Few,
  is_late: Bool,
  came_before: List<Place>,
}

type Deed =
  | carry(Carry)
  | void(back: Few)  // 1 is the latest move that's left.
  | correct(back: Few, Case, units: Few)
  | start(Place)
  | settle(Place)
  | close

type Bank {
  books: Books = Books.new(),
  entries: Int = 0,
  carries: Map<Int, Carry> = Map(),
  starts: Map<Name, Int> = Map(),
  confirmed_before: List<(Name, Int)> = [],
}

fn Carry.goods(self) -> Text { "{@case.size}:{@units}x{@case.pack}" }

fn Bank.record(edit self, event: Event) {
  @entries += 1
  @books.apply(@entries, event)
}

fn Bank.carry(edit self, carry: Carry) {
  if carry.from == carry.to { return }
  (shelf, to) = (name(carry.from.name), name(carry.to.name))
  @record(:moved(Movement {
    action: :move(to),
    shelf,
    lots: lots(carry.goods()),
    is_late: carry.is_late,
  }))

  @carries[@entries] = carry
}

fn Bank.void(edit self, back: Few) {
  entry = @carries.keys().get(@carries.size - back) else return
  @record(:voided(entry))
  @carries.retain((other, _) => other != entry)
}

fn Bank.correct(edit self, back: Few, case: Case, units: Few) {
  entry = @carries.keys().get(@carries.size - back) else return
  carry = Carry { ..@carries[entry], case, units }
  if carry == @carries[entry] { return }
  @record(:corrected(entry, lots(carry.goods())))
  @carries[entry] = carry
}

fn Bank.start(edit self, place: Place) {
  @record(:started(name(place.name), true, false))
  @starts[name(place.name)] = @entries
}

fn Bank.begin(edit self) {
  @record(:begun)
  for place in Place.all { @start(place) }
}

// Gets the shelf's count accepted.
fn Bank.settle(edit self, place: Place) {
  shelf = name(place.name)
  count = @books.shelves[shelf].count else panic("each stocktake starts every count")
  if count.stage is :counting {
    var found = count.expected.minus(Tally.of(lots(place.lacks)))
    found.add_all(Tally.of(lots(place.has_extra)))
    @record(:finished(shelf, count.number, lots("{found}")))
  }

  entries = count.overlaps.map(change => change.entry)
  if entries.is_empty() { return }
  before = entries.filter(entry => @carries[entry].came_before.has(place))
  @record(:confirmed(shelf, count.number, before, entries.filter(entry => not before.has(entry))))
  for entry in before { @confirmed_before.push((shelf, entry)) }
}

// Goes through every move that was ever entered.
fn Bank.carried_back(self, pair: Misplaced) -> Int {
  var net = 0
  for entry, carry in @carries {
    if entry < @starts[pair.found_on] or @confirmed_before.has((pair.found_on, entry)) { continue }
    (from, to) = (name(carry.from.name), name(carry.to.name))
    diapers = Tally.of(lots(carry.goods())).get(pair.item)
    if from == pair.found_on and to == pair.missing_from { net += diapers }
    if from == pair.missing_from and to == pair.found_on { net -= diapers }
  }

  min(max(net, 0), pair.diapers)
}

fn table_of(title: Str, pairs: [Misplaced], diapers: fn(Misplaced) -> Int) -> Text {
  rows = pairs
    .filter(pair => diapers(pair) > 0)
    .map(pair => "{pair.item.describe(diapers(pair))} {pair.missing_from} {pair.found_on}\n")
  if rows.is_empty() {
    ""
  } else {
    "Likely misplaced{title}:\nCases Missing from Found on\n{rows.join("")}"
  }
}

fn Bank.close(edit self) {
  for place in Place.all { @settle(place) }
  @record(:closed(false))
  pairs = @books.closed[@entries].misplaced()
  report = squeezed(choose(@books, none))
  expect report[report.find_bytes("Likely") else report.size..]
    == table_of(
      " (if you carry them back, record a move)",
      pairs,
      pair => pair.diapers - @carried_back(pair),
    ) + table_of(", and carried back since", pairs, pair => @carried_back(pair))
}

test "each misplaced case is in one table, by the moves that its finder didn't see" (
  deeds: List<Deed>,
) {
  var bank = Bank {}
  for shelf in Place.all.map(place => name(place.name)) {
    bank.record(:shelves_added([shelf]))
    plenty = lots("3:90000x10 4:90000x10 4:90000x12")
    bank.record(:moved(Movement { action: :deliver, shelf, lots: plenty }))
  }

  bank.begin()
  for deed in deeds + [:close] {
    match deed {
      :carry(carry) => bank.carry(carry)
      :void(back) => bank.void(back)
      :correct(back, case, units) => bank.correct(back, case, units)
      :start(place) => bank.start(place)
      :settle(place) => bank.settle(place)
      :close => {
        bank.close()
        bank.begin()
      }
    }
  }
}
