// A void or a correction of a movement that was entered wrongly.
import ./movement { Movement }
import ./names { Name }
import ./tally { Tally }

pub data Amendment {
  entry: Int,      // The movement's own.
  by: Int,         // The entry that voided or corrected it.
  was: Movement,   // As it stood until then.
  now: Movement?,  // This is none if it's been voided.
}

// How much more the movement now adds to one of its shelves than it did.
pub fn Amendment.difference(self, shelf: Name) -> Tally {
  amount = if @now is some(now) { now.change_on(shelf) } else { Tally.new() }
  amount.minus(@was.change_on(shelf))
}
