// One shelf's books.
import ./goods { Item }
import ./names { Name }
import ./tally { Tally }

pub type Shelf { pub readonly stock: Tally }

pub fn Shelf.new() -> Shelf { Shelf { stock: Tally.new() } }

pub fn Shelf.record(edit self, change: Tally) {
  claim every item: Item {
    @stock.get(item) == (old @stock).get(item) + change.get(item)
  }

  claim every size: Name {
    @stock.total(size) == (old @stock).total(size) + change.total(size)
  }

  @stock.add_all(change)
}
