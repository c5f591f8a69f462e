// Shorthand for the tests' values.
import ./goods { Lot }
import ./names { Name }

pub fn name(text: Str) -> Name { Name.read(text) else panic("a test has a bad name") }

pub fn lots(text: Str) -> List<Lot> {
  text.words().map(word => Lot.read(word) else panic("a test has bad goods"))
}
