// The ways in which diapers come, go and change places.
import json { Json }
import ./goods { Item, Lot, diapers_of }
import ./names { Name }
import ./promises { effect }
import ./tally { Tally }

pub type Action = deliver | handout | open | move(to: Name)

pub data Movement {
  action: Action,
  shelf: Name,
  lots: List<Lot>,
  is_late: Bool = false,  // It happened some time before it was recorded.
  slip: Name? = none,     // Its paper slip's number, by which it's recorded only once.
}

pub Movement is Json { omits_defaults = true }

// The other shelf that a move changes.
pub fn Movement.destination(self) -> Name? {
  if @action is :move(to) { to } else { none }
}

pub fn Movement.shelves(self) -> List<Name> {
  if @destination() is some(to) { [@shelf, to] } else { [@shelf] }
}

pub fn Movement.opens_loose_diapers(self) -> Bool {
  @action is :open and not @lots.all(lot => lot.item.is_case())
}

// What the movement does to its own shelf. A move's destination gains the lots.
pub fn Movement.change(self) -> Tally {
  claim every item: Item { result.get(item) == effect(self, @shelf, item) }
  claim if @action is :open {
    every size: Name { result.total(size) == 0 }
  }

  goods = Tally.of(@lots)
  match @action {
    :deliver => goods
    :handout | :move(_) => Tally.new().minus(goods)
    :open => unpacked(@lots).minus(goods)
  }
}

// What the movement does to this shelf, which has to be one of its own.
pub fn Movement.change_on(self, shelf: Name) -> Tally {
  if shelf == @shelf { @change() } else { Tally.of(@lots) }
}

// The other end of a move that this shelf is one end of.
pub fn Movement.other_end(self, shelf: Name) -> Name? {
  if shelf == @shelf { @destination() } else { @shelf }
}

fn unpacked(lots: [Lot]) -> Tally {
  claim every item: Item {
    result.get(item) == if item.pack == 1 { diapers_of(lots, item.size) } else { 0 }
  }

  claim every size: Name { result.total(size) == diapers_of(lots, size) }

  var loose = Tally.new()
  for lot in lots {
    loose.add(Item { size: lot.item.size, pack: 1 }, lot.diapers())
  }

  loose
}

pub Movement is Shown {
  fn text(self) -> Text {
    goods = @lots.map(lot => "{lot}").join(" ")
    deed = match @action {
      :deliver => "delivered {goods} to {@shelf}"
      :handout => "handed out {goods} from {@shelf}"
      :open => "opened {goods} on {@shelf}"
      :move(to) => "moved {goods} from {@shelf} to {to}"
    }

    slip = @slip.map(name => ", slip {name}") else ""
    "{deed}{slip}{if @is_late { ", entered late" } else { "" }}"
  }
}
