// Follows README.md's advice for a movement that was entered for a wrong shelf.
import ./bank { Bank }
import ./books { Books, Event }
import ./movement { Action, Movement }
import ./names { Name }
import ./report
import ./samples { lots, movement_of, name }
import ./views

// When a shelf was counted. One that's `rechecked` was counted before the diapers moved, and its
// size 3 afterward. One that's `still_open` was counted afterward, in a stocktake that isn't
// closed.
type Counted = not_at_all | before | rechecked | since | still_open

// Does just what README.md says to. Keep the two in step.
fn mend(edit bank: Bank, entry: Int, right: Movement, counted: Map<Name, Counted>) {
  wrong = copy bank.books.movements[entry]
  var mistaken = List<Name>()
  for end, entered in wrong.shelves() {
    real = right.shelves()[end]
    if entered != real { mistaken.append([entered, real]) }
  }

  if not wrong.is_late and mistaken.all(shelf => counted[shelf] == :since) { return }

  bank.record(:voided(entry))
  for lot in right.lots {
    uncounted = right.shelves().filter(shelf => {
      counted[shelf] != :since and not (counted[shelf] == :rechecked and lot.item.size == name("3"))
    })

    shelf = uncounted.first() else continue
    action: Action = if uncounted == right.shelves() {
      right.action
    } else if shelf == right.shelf {
      :handout
    } else {
      :deliver
    }

    bank.record(:moved(Movement { action, shelf, lots: [lot], is_late: true }))
  }
}

const four_shelves: List<Text> = ["A", "B", "C", "D"]

// Counts what's really there.
fn count_shelf(edit bank: Bank, shelf: Name, building: Books) {
  number = bank.recount(shelf)
  bank.record(:finished(shelf, number, lots("{building.shelves[shelf].stock}")))
}

test "the advice for a wrong shelf leaves the stock right, whichever shelves have been counted" {
  set_time_limit(120s)
  goods = "3:1x12 4:2x10"
  (from, to) = (each(four_shelves), each(four_shelves))
  (wrong, right) = if from == to {
    action = each(Action.deliver, Action.handout, Action.open)
    (movement_of(action, "A", goods), movement_of(action, from, goods))
  } else {
    (movement_of(:move(name("B")), "A", goods), movement_of(:move(name(to)), from, goods))
  }

  if wrong == right { return }
  shelves = Set.of(wrong.shelves() + right.shelves()).keys()
  counted = Map.of(shelves, shelf => (shelf, each(Counted.all)))
  is_late = each(false, true)  // It's only entered after the close.

  var bank = Bank {}
  bank.record(:shelves_added(shelves))
  bank.record(:begun)
  for shelf in shelves {
    bank.record(:moved(movement_of(:deliver, "{shelf}", "3:9x12 4:9x10")))
  }

  var building = copy bank.books
  for shelf, when in counted {
    if when is :before | :rechecked { count_shelf(edit bank, shelf, building) }
  }

  building.apply(0, :moved(right))
  var entry = bank.last_entry() + 1
  if not is_late { bank.record(:moved(wrong)) }
  for shelf, when in counted {
    if when == :since { count_shelf(edit bank, shelf, building) }
    if when == :rechecked and bank.books.shelves[shelf].count is some(count) {
      found = building.shelves[shelf].stock.only(size => size == name("3"))
      bank.record(:rechecked(shelf, count.number(), lots("{found}")))
    }
  }

  _ = bank.close_and_begin()
  if is_late {
    entry = bank.last_entry() + 1
    bank.record(:moved(Movement { ..wrong, is_late }))
  }

  for shelf, when in counted {
    if when == :still_open { count_shelf(edit bank, shelf, building) }
  }

  mend(edit bank, entry, right, counted)
  for shelf, when in counted {
    if when == :still_open { _ = bank.confirm_all(shelf, _ => true) }
  }

  _ = bank.close_and_begin()
  expect views.stock(bank.books) == views.stock(building)
}

test "the advice for a wrong shelf doesn't spoil books that a close has put right" {
  var bank = Bank(["A", "B"])
  for event in [
    Event.moved(movement_of(:deliver, "A", "3:50")),
    :moved(movement_of(:deliver, "B", "3:50")),
    :moved(movement_of(:handout, "A", "3:10")),
    :begun,
    :started(name("A"), false, false),
    :finished(name("A"), 6, lots("3:50")),
    :started(name("B"), false, false),
    :finished(name("B"), 8, lots("3:40")),
    :closed(false),
  ] {
    bank.record(event)
  }

  counted = Map.of(bank.books.names(), shelf => (shelf, Counted.since))
  mend(edit bank, 4, movement_of(:handout, "B", "3:10"), counted)
  expect views.stock(bank.books).contains("A      3:50\nB      3:40\n")
  expect not report.choose(bank.books, none).contains("short")
}
