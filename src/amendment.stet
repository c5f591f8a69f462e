// A void or a correction of a movement that was entered wrongly.
import ./goods { Item }
import ./movement { Movement }
import ./names { Name }
import ./promises { Revision, effect, touches }
import ./tally { Tally }

pub data Amendment {
  entry: Int,      // The movement's own.
  by: Int,         // The entry that voided or corrected it.
  was: Movement,   // As it stood until then.
  now: Movement?,  // This is none if it's been voided.
}
  where was.destination() != was.shelf
    and (now is none or (now?.action == was.action and now?.shelf == was.shelf))

pub spec fn Amendment.on(self, name: Name) -> Revision {
  Revision { name, original: @entry, wrong: @was, right: @now }
}

// How much more the movement now adds to one of its shelves than it did.
pub fn Amendment.difference(self, shelf: Name) -> Tally {
  claim if touches(@was, shelf) {
    every item: Item {
      result.get(item)
        == (if @now is some(now) { effect(now, shelf, item) } else { 0 })
          - effect(@was, shelf, item)
    }
  }

  amount = if @now is some(now) { now.change_on(shelf) } else { Tally.new() }
  amount.minus(@was.change_on(shelf))
}
