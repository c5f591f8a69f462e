// Which events the books take, and the records that they keep of them.
part of promises

// ## What's taken

// The events that the books have to take, and the only ones that they may. Without this, books that
// refused everything would keep every promise, and a change could lock people out of old journals.
pub spec fn is_valid(books: Books, event: Event) -> Bool {
  is_open = books.is_stocktake_open
  match event {
    :shelves_added(names) => every name in names { not books.shelves.has(name) }
    :moved(movement) => is_valid_movement(books, movement)
    :begun => not is_open
    :started(name, again, _) =>
      is_open and books.shelves.get(name) is some(shelf) and (again or needs_count(shelf))
    :finished(name, number, _) => is_open
      and count_on(books, name) is some(count)
      and count.sight.start == number
      and count.stage is :counting
    :rechecked(name, number, _) => is_open
      and count_on(books, name) is some(count)
      and count.sight.start == number
      and count.stage is :finished(_)
    :confirmed(name, number, before, after) =>
      is_open and count_on(books, name) is some(count) and settles(count, number, before, after)
    :crashed(_) => true
    :counter_gone(name) => is_open and books.shelves.has(name)
    :closed(is_partial) =>
      is_open and (is_partial or every _, shelf in books.shelves { is_accepted(shelf) })
    :voided(original) => books.movements.has(original)
    :corrected(original, lots) => books.movements.get(original) is some(was)
      and (any item: Item { amount(lots, item) != amount(was.lots, item) })
      and (was.action is not :open or every lot in lots { lot.item.pack > 1 })
  }
}

spec fn is_valid_movement(books: Books, movement: Movement) -> Bool {
  books.shelves.has(movement.shelf)
    and (if movement.slip is some(slip) { not books.slips.has(slip) })
    and match movement.action {
      :deliver | :handout => true
      :open => every lot in movement.lots { lot.item.pack > 1 }
      :move(to) => to != movement.shelf and books.shelves.has(to)
    }
}

spec fn needs_count(shelf: Shelf) -> Bool {
  count = shelf.count else return true
  count.stage is not :counting and not is_accepted(shelf)
}

// Whether a confirmation answers once for each of a finished count's overlaps, and for nothing
// else.
pub spec fn settles(count: Count, number: Int, before: [Int], after: [Int]) -> Bool {
  count.sight.start == number
    and count.stage is :finished(_)
    and count.overlaps.size > 0
    and (every change in count.overlaps { before.has(change.entry) != after.has(change.entry) })
    and every entry in before + after {
      any change in count.overlaps { change.entry == entry }
    }
}

// ## What's kept

// A shelf only appears when it's added, with nothing on it and no count.
pub spec fn adds_only_empty_shelves(before: Books, after: Books, event: Event) -> Bool {
  every name, shelf in after.shelves {
    before.shelves.has(name)
      or (event is :shelves_added(names) and names.has(name) and is_new(shelf))
  }
}

pub spec fn is_new(shelf: Shelf) -> Bool {
  shelf.count is none and identical(shelf.stock, Tally.new()) and shelf.used_counts.size == 0
}

// A movement stands as it was entered, until it's voided or its goods are corrected.
pub spec fn keeps_movements(before: Books, after: Books, entry: Int, event: Event) -> Bool {
  every other: Int {
    (was, now) = (before.movements.get(other), after.movements.get(other))
    match event {
      :moved(movement) if other == entry => now == movement
      :voided(original) if other == original => now is none
      :corrected(original, lots) if other == original => was is some(wrong)
        and now == Movement { ..wrong, lots }
      else => now == was
    }
  }
}

// A slip is on record from its movement on, until that's voided. Only a beginning and a close
// change whether a stocktake is open.
pub spec fn keeps_records(before: Books, after: Books, entry: Int, event: Event) -> Bool {
  (every slip: Name {
    after.slips.get(slip)
      == if event is :moved(movement) and movement.slip == slip {
        entry
      } else if event is :voided(_) and amended(before, event)?.slip == slip {
        none
      } else {
        before.slips.get(slip)
      }
  })
    and after.is_stocktake_open == match event {
      :begun => true
      :closed(_) => false
      else => before.is_stocktake_open
    }
}
