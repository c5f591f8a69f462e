// Whether a count saw a movement, which is whether its figures already show it. This is decided
// here alone, for a count that's open and for one that a close has used.
import ./names { Name }
import ./tally { Tally }

pub data Sight {
  start: Int,                        // The entry that started the count, which is its number.
  rechecks: Map<Name, Int> = Map(),  // The entry of each size's latest recheck.
  came_before: Set<Int> = Set(),     // The overlaps that were confirmed to have come before it.
}

// The entry as of which this size was counted.
pub fn Sight.counted_at(self, size: Name) -> Int { @rechecks.get(size) else @start }

// Whether it saw this size of the movement in this entry. Only a recheck sets one size apart.
pub fn Sight.saw(self, entry: Int, size: Name) -> Bool {
  entry < @counted_at(size) or @came_before.has(entry)
}

pub fn Sight.seen_part(self, entry: Int, change: Tally) -> Tally {
  change.only(size => @saw(entry, size))
}

pub fn Sight.unseen_part(self, entry: Int, change: Tally) -> Tally {
  change.only(size => not @saw(entry, size))
}
