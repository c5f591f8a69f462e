// Voids and corrections.
part of promises

// The movement that the event voids or corrects, as it stood until then.
pub spec fn amended(before: Books, event: Event) -> Movement? {
  if event is :voided(original) | :corrected(original, _) {
    before.movements.get(original)
  } else {
    none
  }
}

// A void or a correction of the movement in the entry `original`, on the shelf with this name.
pub spec data Revision {
  name: Name,
  original: Int,
  wrong: Movement,
  right: Movement?,  // This is none for a void.
}

pub spec fn Revision.allows(self, was: Shelf, now: Shelf) -> Bool {
  if not @corrects_first_close(was, now) or not @corrects_stock(was, now) { return false }
  match (was.count, now.count) {
    (some(earlier), some(count)) =>
      @corrects_count(earlier, count, item => now.stock.get(item) - was.stock.get(item))
    (none, none) => true
    else => false
  }
}

spec fn Revision.new_effect(self, item: Item) -> Int {
  if @right is some(movement) { effect(movement, @name, item) } else { 0 }
}

spec fn Revision.difference(self, item: Item) -> Int {
  @new_effect(item) - effect(@wrong, @name, item)
}

// ## Closes and the stock

// Whether this close came after the movement in this entry, and its count saw this size of it.
spec fn puts_right(used: UsedCount, entry: Int, size: Name) -> Bool {
  used.close > entry and has_seen(used.sight, entry, size)
}

// Whether a close has used a count of this shelf that saw this size of the movement in this entry.
pub spec fn is_put_right(shelf: Shelf, entry: Int, size: Name) -> Bool {
  any used in shelf.used_counts { puts_right(used, entry, size) }
}

pub spec fn is_first_to_see(counts: [UsedCount], at: Int, entry: Int, size: Name) -> Bool {
  counts.get(at) is some(used)
    and puts_right(used, entry, size)
    and every older in 0..at { not puts_right(counts[older], entry, size) }
}

// Each size's difference goes to what the first count that saw it should have expected, and to no
// other that a close has used.
spec fn Revision.corrects_first_close(self, was: Shelf, now: Shelf) -> Bool {
  now.used_counts.size == was.used_counts.size and every at in 0..was.used_counts.size {
    (earlier, used) = (was.used_counts[at], now.used_counts[at])
    identical(used, UsedCount { ..earlier, correction: used.correction }) and every item: Item {
      is_first = is_first_to_see(was.used_counts, at, @original, item.size)
      used.correction.get(item)
        == earlier.correction.get(item) + if is_first { @difference(item) } else { 0 }
    }
  }
}

// It goes to the stock just if no such count saw it.
spec fn Revision.corrects_stock(self, was: Shelf, now: Shelf) -> Bool {
  every item: Item {
    now.stock.get(item)
      == was.stock.get(item)
        + if is_put_right(was, @original, item.size) { 0 } else { @difference(item) }
  }
}

// Whether it's an opening, or a move whose two ends are judged alike for this size.
pub spec fn is_balanced(books: Books, entry: Int, movement: Movement, size: Name) -> Bool {
  match movement.action {
    :deliver | :handout => false
    :open => true
    :move(to) => books.shelves.get(movement.shelf) is some(source)
      and books.shelves.get(to) is some(destination)
      and is_put_right(source, entry, size) == is_put_right(destination, entry, size)
  }
}

// ## The open count

// The open count expects the stock's gain if it began after the movement, or that size has been
// rechecked since. If it overlapped the movement, any answer is withdrawn, and it overlaps just the
// corrected one. Its other overlaps and answers stand.
pub spec fn Revision.corrects_count(
  self,
  earlier: Count,
  count: Count,
  gain: fn(Item) -> Int,
) -> Bool {
  overlapped = earlier.sight.came_before.has(@original)
    or earlier.came_after.has(@original)
    or any change in earlier.overlaps { change.entry == @original }
  count.sight.start == earlier.sight.start
    and count.is_live == earlier.is_live
    and identical(count.stage, earlier.stage)
    and identical(count.sight.rechecks, earlier.sight.rechecks)
    and (every item: Item {
      count.expected.get(item) - earlier.expected.get(item)
        == if @original < last_look(earlier.sight, item.size) {
          gain(item)
        } else if earlier.sight.came_before.has(@original) {
          -effect(@wrong, @name, item)
        } else {
          0
        }
    })
    and (overlapped or @corrects_moves(earlier, count, gain))
    and (every entry: Int {
      count.sight.came_before.has(entry)
          == (entry != @original and earlier.sight.came_before.has(entry))
        and count.came_after.has(entry) == (entry != @original and earlier.came_after.has(entry))
    })
    and identical(apart_from(count.overlaps, @original), apart_from(earlier.overlaps, @original))
    and count.overlaps.count(change => change.entry == @original)
      == (if overlapped and @right is not none { 1 } else { 0 })
    and every change in count.overlaps {
      change.entry != @original or every item: Item { change.amount.get(item) == @new_effect(item) }
    }
}

pub spec fn apart_from(overlaps: [Change], entry: Int) -> [Change] {
  overlaps.filter(change => change.entry != entry)
}

// What a count didn't see of a move goes to its gain from the other end, and from no other shelf.
spec fn Revision.corrects_moves(self, earlier: Count, count: Count, gain: fn(Item) -> Int) -> Bool {
  every other: Name {
    every item: Item {
      is_other_end = other != @name and touches(@wrong, other)
      moved_in(count, other, item) - moved_in(earlier, other, item)
        == if is_other_end and not has_seen(earlier.sight, @original, item.size) {
          gain(item)
        } else {
          0
        }
    }
  }
}

spec fn moved_in(count: Count, from: Name, item: Item) -> Int {
  if count.moved_in.get(from) is some(tally) { tally.get(item) } else { 0 }
}
