// Shorthand for the tests' values.
import ./goods { Lot }
import ./movement { Action, Movement }
import ./names { Name }

pub type Few = Int where 1 <= it <= 4

pub fn name(text: Str) -> Name { Name.read(text) else panic("a test has a bad name") }

pub fn lots(text: Str) -> List<Lot> {
  text.words().map(word => Lot.read(word) else panic("a test has bad goods"))
}

pub fn movement_of(action: Action, shelf: Str, goods: Str, is_late: Bool = false) -> Movement {
  Movement { action, shelf: name(shelf), lots: lots(goods), is_late }
}
