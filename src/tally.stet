// A number of diapers for each item. It serves for what a shelf holds, and for a change to that.
import ./goods { Item, Lot, diapers_of }
import ./names { Name }

pub type Tally { diapers: Map<Item, Int> = Map() }

pub fn Tally.new() -> Tally {
  claim every item: Item { result.get(item) == 0 }
  claim every size: Name { result.total(size) == 0 }

  Tally {}
}

pub fn Tally.of(lots: [Lot]) -> Tally {
  claim every item: Item {
    result.get(item)
      == lots.sum(lot => if lot.item == item { lot.units * lot.item.pack } else { 0 })
  }

  claim every size: Name { result.total(size) == diapers_of(lots, size) }

  var tally = Tally.new()
  for lot in lots { tally.add(lot.item, lot.diapers()) }
  tally
}

pub fn Tally.get(self, item: Item) -> Int { @diapers.get(item) else 0 }

// The diapers of one size, whether they're loose or in cases.
pub spec fn Tally.total(self, size: Name) -> Int {
  @diapers.entry_list().sum(entry => if entry.key.size == size { entry.value } else { 0 })
}

// Lists the items that aren't at zero, by size and then by pack.
pub fn Tally.items(self) -> List<Item> {
  claim every item: Item { result.has(item) == (@get(item) != 0) }
  claim every j in 0..result.size {
    every i in 0..j { result[i] != result[j] }
  }

  claim every size: Name {
    result.sum(item => if item.size == size { @get(item) } else { 0 }) == @total(size)
  }

  @diapers.filter_map((item, diapers) => if diapers != 0 { item } else { none }).sorted()
}

// Whether they're equal item by item. `==` would tell an item at zero from one that's absent.
pub fn Tally.same_as(self, other: Tally) -> Bool {
  claim result == every item: Item { @get(item) == other.get(item) }

  differing = @minus(other).items()
  prove if differing.first() is some(item) { @get(item) != other.get(item) }
  differing.is_empty()
}

// The diapers of each size that has an item, in order.
pub fn Tally.by_size(self) -> Map<Name, Int> {
  claim every size: Name { (result.get(size) else 0) == @total(size) }

  var sizes = Map<Name, Int>()
  items = @items()
  for at, item in items {
    invariant every size: Name {
      (sizes.get(size) else 0)
        == items[..at].sum(done => if done.size == size { @get(done) } else { 0 })
    }

    sizes.get_or_insert(item.size, 0) += @get(item)
  }

  sizes
}

pub fn Tally.add(edit self, item: Item, diapers: Int) {
  claim @get(item) == (old self).get(item) + diapers
  claim every other: Item { other == item or @get(other) == (old self).get(other) }
  claim every size: Name {
    @total(size) == (old self).total(size) + if item.size == size { diapers } else { 0 }
  }

  @diapers.get_or_insert(item, 0) += diapers
}

pub fn Tally.add_all(edit self, other: Tally) {
  claim every item: Item { @get(item) == (old self).get(item) + other.get(item) }
  claim every size: Name { @total(size) == (old self).total(size) + other.total(size) }

  for item, diapers in other.diapers { @add(item, diapers) }
}

pub fn Tally.minus(self, other: Tally) -> Tally {
  claim every item: Item { result.get(item) == @get(item) - other.get(item) }
  claim every size: Name { result.total(size) == @total(size) - other.total(size) }

  var difference = copy self
  for item, diapers in other.diapers { difference.add(item, -diapers) }
  difference
}

// Keeps the sizes that pass the test, in every pack and loose.
pub fn Tally.only(self, is_kept: fn(Name) -> Bool) -> Tally {
  claim every item: Item {
    result.get(item) == if is_kept(item.size) { @get(item) } else { 0 }
  }

  claim every size: Name {
    result.total(size) == if is_kept(size) { @total(size) } else { 0 }
  }

  var kept = Tally.new()
  for item, diapers in @diapers {
    if is_kept(item.size) { kept.add(item, diapers) }
  }

  kept
}

// Takes the other's figures for these sizes, in place of all that it had of them.
pub fn Tally.replace_sizes(edit self, sizes: [Name], other: Tally) {
  claim every item: Item {
    @get(item) == if sizes.has(item.size) { other.get(item) } else { (old self).get(item) }
  }

  self = @only(size => not sizes.has(size))
  @add_all(other.only(size => sizes.has(size)))
}

pub Tally is Shown {
  fn text(self) -> Text {
    items = @items()
    if items.is_empty() {
      "nothing"
    } else {
      items.map(item => item.describe(@get(item))).join(" ")
    }
  }
}
