import ./movement { Action }
import ./samples { lots, name }

fn two_shelves() -> Books {
  var books = Books.new()
  books.apply(:shelves_added([name("A"), name("B")]))
  books.act(:deliver, "A", "4:3x120 4:10")
  books
}

fn Books.act(edit self, action: Action, shelf: Str, goods: Str) {
  @apply(:moved(Movement { action, shelf: name(shelf), lots: lots(goods) }))
}

fn Books.on(self, shelf: Str) -> Text { "{@shelves[name(shelf)].stock}" }

test "each kind of movement changes its shelves" {
  var books = two_shelves()
  books.act(:open, "A", "4:1x120")
  expect books.on("A") == "4:130 4:2x120"
  books.act(:move(name("B")), "A", "4:1x120 4:5")
  expect books.on("A") == "4:125 4:1x120" and books.on("B") == "4:5 4:1x120"
  books.act(:handout, "B", "4:50")
  expect books.on("B") == "4:-45 4:1x120"
}

test "a movement that makes no sense is refused" {
  var books = two_shelves()
  expect books.act(:handout, "C", "4:1") fails :unknown_shelf(_)
  expect books.act(:move(name("C")), "A", "4:1") fails :unknown_shelf(_)
  expect books.act(:move(name("A")), "A", "4:1") fails :same_shelf
  expect books.act(:open, "A", "4:1x120 4:5") fails :not_a_case
  expect books == two_shelves()
}

test "adding a shelf again doesn't empty it" {
  var books = two_shelves()
  expect books.apply(:shelves_added([name("C"), name("a")])) fails :shelf_exists(_)
  expect books == two_shelves()
}
