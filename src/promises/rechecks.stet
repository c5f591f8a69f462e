// Rechecks. What one does to a count's figures and to what it expects is with the other ways that
// those change, in `Step.keeps_figures` and `Step.stays_anchored`.
part of promises

// ## When a new one is taken

// A new recheck has to name the latest such movement as they stand now, or none if there's none.
// That's no part of `is_valid`, since the rechecks that are in the journal stand.
pub spec fn is_fresh(books: Books, event: Event, after: Int?) -> Bool {
  :rechecked(name, _, lots) = event else return true
  count = count_on(books, name) else return false
  (if after is some(named) {
    books.movements.get(named) is some(movement) and is_news(named, movement, name, count, lots)
  })
    and every entry, movement in books.movements {
      if is_news(entry, movement, name, count, lots) { after is some(named) and entry <= named }
    }
}

// Whether the movement in this entry took or brought any of the lots' sizes on the shelf, since its
// count last looked at that size.
pub spec fn is_news(entry: Int, movement: Movement, name: Name, count: Count, lots: [Lot]) -> Bool {
  touches(movement, name) and any lot in movement.lots {
    names_size(lots, lot.item.size) and entry > last_look(count.sight, lot.item.size)
  }
}

// The harm that this prevents is that the close undoes a movement. So none that has changed a
// rechecked size may be later than both its last count and the movement that the counter vouches
// for.
pub spec fn undoes_no_movement(books: Books, event: Event, after: Int?) -> Bool {
  :rechecked(name, _, lots) = event else return true
  count = count_on(books, name) else return true
  every entry, movement in books.movements {
    every item: Item {
      if names_size(lots, item.size) and effect(movement, name, item) != 0 {
        entry <= count.sight.start
          or (count.sight.rechecks.get(item.size) is some(recheck) and entry <= recheck)
          or (after is some(named) and entry <= named)
      }
    }
  }
}

// ## What follows from one

// A count knows just when each of its sizes was last rechecked.
spec fn Step.keeps_rechecks(self) -> Bool {
  count = @now.count else return true
  if @ends_count() { return count.sight.rechecks.is_empty() }
  earlier = @was.count else return true
  if @event is :rechecked(name, _, lots) and name == @name {
    every size: Name {
      count.sight.rechecks.get(size)
        == if names_size(lots, size) { @entry } else { earlier.sight.rechecks.get(size) }
    }
  } else {
    identical(count.sight.rechecks, earlier.sight.rechecks)
  }
}

// Someone has just seen those diapers on the shelf, so the close has to leave just as many. No
// earlier movement may be taken off them or added again, whatever is said of it afterward.
spec fn Step.trusts_rechecks(self) -> Bool {
  count = @was.count else return true
  if count.stage is not :finished(_) { return true }
  every item: Item {
    (was, now) = (would_leave(@was, item), would_leave(@now, item))
    match @event {
      :rechecked(name, _, lots) if name == @name and names_size(lots, item.size) =>
        now == amount(lots, item)
      :rechecked(_, _, _) => now == was
      :confirmed(_, _, _, _) => now == was or any change in count.overlaps {
        not is_rechecked_since(count.sight, change.entry, item.size)
      }
      :voided(original) | :corrected(original, _) =>
        now == was or not is_rechecked_since(count.sight, original, item.size)
      else => true
    }
  }
}

// What a close would leave of an item, if it used the shelf's count.
spec fn would_leave(shelf: Shelf, item: Item) -> Int {
  if shelf.count is some(count) and count.stage is :finished(found) {
    shelf.stock.get(item) + found.get(item) - count.expected.get(item)
  } else {
    shelf.stock.get(item)
  }
}

spec fn is_rechecked_since(sight: Sight, entry: Int, size: Name) -> Bool {
  sight.rechecks.get(size) is some(recheck) and entry < recheck
}
