// Small cases, worked by hand. model.tests plays whole days against the books.
import ./bank { Bank }
import ./movement { Action }
import ./samples { lots, movement_of, name }

// There are two entries.
fn two_shelves() -> Bank {
  var bank = Bank(["A", "B"])
  bank.record(moved(:deliver, "A", "4:3x120 4:10"))
  bank
}

// There are three entries.
fn in_stocktake() -> Bank {
  var bank = two_shelves()
  bank.record(:begun)
  bank
}

fn moved(action: Action, shelf: Str, goods: Str) -> Event {
  :moved(movement_of(action, shelf, goods))
}

fn started(shelf: Str, again: Bool = false) -> Event { :started(name(shelf), again, false) }

fn finished(shelf: Str, count: Int, found: Str) -> Event {
  :finished(name(shelf), count, lots(found))
}

fn confirmed(shelf: Str, count: Int, before: List<Int>, after: List<Int>) -> Event {
  :confirmed(name(shelf), count, before, after)
}

fn Bank.on(self, shelf: Str) -> Text { "{@books.shelves[name(shelf)].stock}" }

test "each kind of movement changes its shelves" {
  var bank = two_shelves()
  bank.record(moved(:open, "A", "4:1x120"))
  expect bank.on("A") == "4:130 4:2x120"
  bank.record(moved(:move(name("B")), "A", "4:1x120 4:5"))
  expect bank.on("A") == "4:125 4:1x120" and bank.on("B") == "4:5 4:1x120"
  bank.record(moved(:handout, "B", "4:50"))
  expect bank.on("B") == "4:-45 4:1x120"
}

test "a movement that makes no sense is refused" {
  var bank = two_shelves()
  expect bank.record(moved(:handout, "C", "4:1")) fails :unknown_shelf(_)
  expect bank.record(moved(:move(name("C")), "A", "4:1")) fails :unknown_shelf(_)
  expect bank.record(moved(:move(name("A")), "A", "4:1")) fails :same_shelf
  expect bank.record(moved(:open, "A", "4:1x120 4:5")) fails :not_a_case
  expect bank == two_shelves()
}

test "adding a shelf again doesn't empty it" {
  var bank = two_shelves()
  expect bank.record(:shelves_added([name("C"), name("a")])) fails :shelf_exists(_)
  expect bank == two_shelves()
}

test "a count adjusts the stock at the close, once, and keeps what moved after it" {
  var bank = in_stocktake()
  bank.record(moved(:handout, "A", "4:1"))
  bank.record(started("A"))
  bank.record(moved(:deliver, "B", "3:5"))
  bank.record(finished("A", 5, "4:2x120 4:12"))
  bank.record(moved(:handout, "A", "4:1x120"))
  expect bank.on("A") == "4:9 4:2x120"

  expect bank.record(:closed(false)) fails Refusal.unsettled([name("B")])
  bank.record(:closed(true))
  expect bank.on("A") == "4:12 4:1x120" and bank.on("B") == "3:5"

  expect bank.record(:closed(true)) fails :no_stocktake
  bank.record(:begun)
  bank.record(:closed(true))
  expect bank.on("A") == "4:12 4:1x120"
}

test "a count isn't accepted if anything moved during it, even if it was put back" {
  var bank = in_stocktake()
  bank.record(started("A"))
  bank.record(started("B"))
  bank.record(moved(:move(name("B")), "A", "4:1x120"))
  bank.record(moved(:move(name("A")), "B", "4:1x120"))
  bank.record(finished("A", 4, ""))
  bank.record(finished("B", 5, "4:7"))
  bank.record(:closed(true))
  expect bank.on("A") == "4:10 4:3x120" and bank.on("B") == "nothing"
}

test "a recount replaces the count before it, whose figures can't be used any more" {
  var bank = in_stocktake()
  bank.record(started("A"))
  expect bank.record(started("A")) fails :being_counted(4)
  bank.record(started("A", again: true))
  expect bank.record(finished("A", 4, "4:1")) fails :no_such_count(4)
  bank.record(finished("A", 5, "4:2"))
  expect bank.record(finished("A", 5, "4:2")) fails :already_finished(5)
  expect bank.record(started("A")) fails :already_counted(5)
  bank.record(started("A", again: true))
  bank.record(finished("A", 7, "4:3"))
  bank.record(:closed(true))
  expect bank.on("A") == "4:3"
}

test "counting needs an open stocktake" {
  var bank = two_shelves()
  expect bank.record(started("A")) fails :no_stocktake
  bank.record(:begun)
  expect bank.record(:begun) fails :stocktake_open
  expect bank.record(started("C")) fails :unknown_shelf(_)
}

test "a confirmation has to answer for each overlap once, and is taken only once" {
  var bank = in_stocktake()
  bank.record(started("A"))
  bank.record(moved(:handout, "A", "4:4"))
  expect bank.record(confirmed("A", 4, [5], [])) fails :nothing_to_confirm(4)
  bank.record(finished("A", 4, "4:6 4:3x120"))

  expect bank.record(confirmed("A", 4, [], [])) fails Refusal.wrong_overlaps([5])
  expect bank.record(confirmed("A", 4, [5], [5])) fails :wrong_overlaps(_)
  expect bank.record(confirmed("A", 4, [5], [6])) fails :wrong_overlaps(_)
  expect bank.record(confirmed("A", 9, [5], [])) fails :no_such_count(9)
  bank.record(confirmed("A", 4, [5, 5], []))
  expect bank.record(confirmed("A", 4, [5], [])) fails :nothing_to_confirm(4)
  bank.record(:closed(true))
  expect bank.on("A") == "4:6 4:3x120"
}

test "a shelf knows the first close whose count saw each movement" {
  var bank = in_stocktake()
  (a, b, size) = (name("A"), name("B"), name("4"))
  handout = moved(:handout, "A", "4:1")
  handouts = [4, 7, 8, 11]
  for event in [handout, started("A"), started("B"), handout, handout] { bank.record(event) }
  for event in [finished("A", 5, ""), confirmed("A", 5, [7], [8]), handout] { bank.record(event) }
  first = bank.close_and_begin()
  expect handouts.map(entry => bank.books.shelves[a].put_right_by(entry, size))
    == [some(first), some(first), none, none]
  expect bank.books.shelves[b].put_right_by(4, size) is none  // Its count was dropped.

  count = bank.recount(a)
  bank.record(finished("A", count, ""))
  second = bank.close_and_begin()
  expect handouts.map(entry => bank.books.shelves[a].put_right_by(entry, size))
    == [some(first), some(first), some(second), some(second)]
}
