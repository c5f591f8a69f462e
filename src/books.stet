// The books of the whole diaper bank. They're rebuilt by applying the journal's events in order, so
// nothing here may read a clock or a file.
import ./movement { Movement }
import ./names { Name }
import ./refusal { Refusal }
import ./shelf { Shelf }
import ./tally { Tally }

pub type Event = shelves_added(List<Name>) | moved(Movement)

pub type Books { pub readonly shelves: Map<Name, Shelf> = Map() }

pub fn Books.new() -> Books { Books {} }

// The diapers of one size in the whole building.
spec fn Books.total(self, size: Name) -> Int {
  @shelves.values().sum(shelf => shelf.stock.total(size))
}

pub fn Books.apply(edit self, event: Event) {
  // Opening a case or moving it never changes the number of diapers of any size.
  claim if event is :moved(movement) and movement.action is :open | :move(_) {
    every size: Name { @total(size) == (old self).total(size) }
  }

  match event {
    :shelves_added(names) => @add_shelves(names)
    :moved(movement) => @record(movement)
  }
}

fn Books.add_shelves(edit self, names: [Name]) {
  for name in names {
    if @shelves.has(name) { fail Refusal.shelf_exists(name) }
  }

  for name in names { @shelves[name] = Shelf.new() }
}

// A shelf may go below zero. The books are what's in doubt, and the diapers have left either way.
fn Books.record(edit self, movement: Movement) {
  claim if fails { identical(self, old self) }

  @check_shelf(movement.shelf)
  if movement.action is :open and not movement.lots.all(lot => lot.item.is_case()) {
    fail Refusal.not_a_case
  }

  if movement.destination() is some(to) {
    @check_shelf(to)
    if to == movement.shelf { fail Refusal.same_shelf }
    @shelves[to].record(Tally.of(movement.lots))
  }

  @shelves[movement.shelf].record(movement.change())
}

pub fn Books.check_shelf(self, name: Name) {
  if not @shelves.has(name) { fail Refusal.unknown_shelf(name) }
}
