import ./movement { Action }
import ./samples { lots, name }

fn two_shelves() -> Books {
  var books = Books.new()
  books.apply(0, :shelves_added([name("A"), name("B")]))
  books.act(:deliver, "A", "4:3x120 4:10")
  books
}

fn Books.act(edit self, action: Action, shelf: Str, goods: Str) {
  @apply(0, :moved(Movement { action, shelf: name(shelf), lots: lots(goods) }))
}

fn Books.on(self, shelf: Str) -> Text { "{@shelves[name(shelf)].stock}" }

test "each kind of movement changes its shelves" {
  var books = two_shelves()
  books.act(:open, "A", "4:1x120")
  expect books.on("A") == "4:130 4:2x120"
  books.act(:move(name("B")), "A", "4:1x120 4:5")
  expect books.on("A") == "4:125 4:1x120" and books.on("B") == "4:5 4:1x120"
  books.act(:handout, "B", "4:50")
  expect books.on("B") == "4:-45 4:1x120"
}

test "a movement that makes no sense is refused" {
  var books = two_shelves()
  expect books.act(:handout, "C", "4:1") fails :unknown_shelf(_)
  expect books.act(:move(name("C")), "A", "4:1") fails :unknown_shelf(_)
  expect books.act(:move(name("A")), "A", "4:1") fails :same_shelf
  expect books.act(:open, "A", "4:1x120 4:5") fails :not_a_case
  expect books == two_shelves()
}

test "adding a shelf again doesn't empty it" {
  var books = two_shelves()
  expect books.apply(0, :shelves_added([name("C"), name("a")])) fails :shelf_exists(_)
  expect books == two_shelves()
}

fn in_stocktake() -> Books {
  var books = two_shelves()
  books.apply(0, :begun)
  books
}

fn Books.start(edit self, count: Int, shelf: Str, again: Bool = false) {
  @apply(count, :started(name(shelf), again, false))
}

fn Books.finish(edit self, count: Int, shelf: Str, found: Str) {
  @apply(0, :finished(name(shelf), count, lots(found)))
}

test "a count adjusts the stock at the close, once, and keeps what moved after it" {
  var books = in_stocktake()
  books.act(:handout, "A", "4:1")
  books.start(1, "A")
  books.act(:deliver, "B", "3:5")
  books.finish(1, "A", "4:2x120 4:12")
  books.act(:handout, "A", "4:1x120")
  expect books.on("A") == "4:9 4:2x120"

  expect books.apply(0, :closed(false)) fails Refusal.unsettled([name("B")])
  books.apply(0, :closed(true))
  expect books.on("A") == "4:12 4:1x120" and books.on("B") == "3:5"

  expect books.apply(0, :closed(true)) fails :no_stocktake
  books.apply(0, :begun)
  books.apply(0, :closed(true))
  expect books.on("A") == "4:12 4:1x120"
}

test "a count isn't accepted if anything moved during it, even if it was put back" {
  var books = in_stocktake()
  books.start(1, "A")
  books.start(2, "B")
  books.act(:move(name("B")), "A", "4:1x120")
  books.act(:move(name("A")), "B", "4:1x120")
  books.finish(1, "A", "")
  books.finish(2, "B", "4:7")
  books.apply(0, :closed(true))
  expect books.on("A") == "4:10 4:3x120" and books.on("B") == "nothing"
}

test "a recount replaces the count before it, whose figures can't be used any more" {
  var books = in_stocktake()
  books.start(1, "A")
  expect books.start(2, "A") fails :being_counted(1)
  books.start(2, "A", again: true)
  expect books.finish(1, "A", "4:1") fails :no_such_count(1)
  books.finish(2, "A", "4:2")
  expect books.finish(2, "A", "4:2") fails :already_finished(2)
  expect books.start(3, "A") fails :already_counted(2)
  books.start(3, "A", again: true)
  books.finish(3, "A", "4:3")
  books.apply(0, :closed(true))
  expect books.on("A") == "4:3"
}

test "counting needs an open stocktake" {
  var books = two_shelves()
  expect books.start(1, "A") fails :no_stocktake
  books.apply(0, :begun)
  expect books.apply(0, :begun) fails :stocktake_open
  expect books.start(1, "C") fails :unknown_shelf(_)
}

fn Books.confirm(edit self, count: Int, shelf: Str, before: List<Int>, after: List<Int>) {
  @apply(0, :confirmed(name(shelf), count, before, after))
}

test "a confirmation has to answer for each overlap once, and is taken only once" {
  var books = in_stocktake()
  books.start(1, "A")
  books.apply(2, :moved(Movement { action: :handout, shelf: name("A"), lots: lots("4:4") }))
  expect books.confirm(1, "A", [2], []) fails :nothing_to_confirm(1)
  books.finish(1, "A", "4:6 4:3x120")

  expect books.confirm(1, "A", [], []) fails Refusal.wrong_overlaps([2])
  expect books.confirm(1, "A", [2], [2]) fails :wrong_overlaps(_)
  expect books.confirm(1, "A", [2], [3]) fails :wrong_overlaps(_)
  expect books.confirm(9, "A", [2], []) fails :no_such_count(9)
  books.confirm(1, "A", [2, 2], [])
  expect books.confirm(1, "A", [2], []) fails :nothing_to_confirm(1)
  books.apply(0, :closed(true))
  expect books.on("A") == "4:6 4:3x120"
}

test "a shelf knows the first close whose count saw each movement" {
  var books = in_stocktake()
  handout = Event.moved(Movement { action: :handout, shelf: name("A"), lots: lots("4:1") })
  books.apply(1, handout)
  books.start(2, "A")
  books.start(3, "B")
  for entry in [4, 5] { books.apply(entry, handout) }
  books.finish(2, "A", "")
  books.confirm(2, "A", [4], [5])
  books.apply(8, handout)
  books.apply(9, :closed(true))
  closes = [1, 4, 5, 8].map(entry => books.shelves[name("A")].put_right_by(entry, name("4")))
  expect closes == [some(9), some(9), none, none]
  expect books.shelves[name("B")].put_right_by(1, name("4")) is none  // Its count was dropped.

  books.apply(10, :begun)
  books.start(11, "A")
  books.finish(11, "A", "")
  books.apply(13, :closed(true))
  expect [1, 4, 5, 8].map(entry => books.shelves[name("A")].put_right_by(entry, name("4")))
    == [some(9), some(9), some(13), some(13)]
}
