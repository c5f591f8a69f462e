// The rules of NOTES.md, as what one event may do to one shelf. `Books.apply` is proved to keep
// them. They call none of the code that decides these things, so a slip there can't change them
// too.
import ./books { Books, Event }
import ./goods { Item, Lot, diapers_of }
import ./movement { Movement }
import ./names { Name }
import ./outcome { Finding, Outcome }
import ./shelf { Change, Count, Shelf, UsedCount }
import ./sight { Sight }
import ./tally { Tally }

pub spec fn keeps_promises(before: Books, after: Books, entry: Int, event: Event) -> Bool {
  every name, was in before.shelves {
    after.shelves.get(name) is some(now)
      and Step { name, was, now, entry, event, amended: amended(before, event) }.is_allowed()
  }
}

// The movement that the event voids or corrects, as it stood until then.
pub spec fn amended(before: Books, event: Event) -> Movement? {
  if event is :voided(original) | :corrected(original, _) {
    before.movements.get(original)
  } else {
    none
  }
}

// The events that the books have to take, and the only ones that they may. Without this, books that
// refused everything would keep every promise, and a change could lock people out of old journals.
pub spec fn is_valid(books: Books, event: Event) -> Bool {
  is_open = books.is_stocktake_open
  match event {
    :shelves_added(names) => every name in names { not books.shelves.has(name) }
    :moved(movement) => is_valid_movement(books, movement)
    :begun => not is_open
    :started(name, again, _) =>
      is_open and books.shelves.get(name) is some(shelf) and (again or needs_count(shelf))
    :finished(name, number, _) => is_open
      and count_on(books, name) is some(count)
      and count.sight.start == number
      and count.stage is :counting
    :rechecked(name, number, _) => is_open
      and count_on(books, name) is some(count)
      and count.sight.start == number
      and count.stage is :finished(_)
    :confirmed(name, number, before, after) =>
      is_open and count_on(books, name) is some(count) and settles(count, number, before, after)
    :crashed(_) => true
    :counter_gone(name) => is_open and books.shelves.has(name)
    :closed(is_partial) =>
      is_open and (is_partial or every _, shelf in books.shelves { is_accepted(shelf) })
    :voided(original) => books.movements.has(original)
    :corrected(original, lots) => books.movements.get(original) is some(was)
      and (any item: Item { amount(lots, item) != amount(was.lots, item) })
      and (was.action is not :open or every lot in lots { lot.item.pack > 1 })
  }
}

spec fn is_valid_movement(books: Books, movement: Movement) -> Bool {
  books.shelves.has(movement.shelf)
    and (if movement.slip is some(slip) { not books.slips.has(slip) })
    and match movement.action {
      :deliver | :handout => true
      :open => every lot in movement.lots { lot.item.pack > 1 }
      :move(to) => to != movement.shelf and books.shelves.has(to)
    }
}

spec fn count_on(books: Books, name: Name) -> Count? { (try books.shelves.get(name)).count }

// Whether the movement in this entry took or brought any of the lots' sizes on the shelf, since its
// count last looked at that size.
pub spec fn is_news(entry: Int, movement: Movement, name: Name, count: Count, lots: [Lot]) -> Bool {
  touches(movement, name) and any lot in movement.lots {
    names_size(lots, lot.item.size) and entry > last_look(count.sight, lot.item.size)
  }
}

// A new recheck has to name the latest such movement as they stand now, or none if there's none.
// That's no part of `is_valid`, since the rechecks that are in the journal stand.
pub spec fn is_fresh(books: Books, event: Event, after: Int?) -> Bool {
  :rechecked(name, _, lots) = event else return true
  count = count_on(books, name) else return false
  (if after is some(named) {
    books.movements.get(named) is some(movement) and is_news(named, movement, name, count, lots)
  })
    and every entry, movement in books.movements {
      if is_news(entry, movement, name, count, lots) { after is some(named) and entry <= named }
    }
}

// The harm that this prevents is that the close undoes a movement. So none that has changed a
// rechecked size may be later than both its last count and the movement that the counter vouches
// for.
pub spec fn undoes_no_movement(books: Books, event: Event, after: Int?) -> Bool {
  :rechecked(name, _, lots) = event else return true
  count = count_on(books, name) else return true
  every entry, movement in books.movements {
    every item: Item {
      if names_size(lots, item.size) and effect(movement, name, item) != 0 {
        entry <= count.sight.start
          or (count.sight.rechecks.get(item.size) is some(recheck) and entry <= recheck)
          or (after is some(named) and entry <= named)
      }
    }
  }
}

spec fn needs_count(shelf: Shelf) -> Bool {
  count = shelf.count else return true
  count.stage is not :counting and not is_accepted(shelf)
}

// Whether a confirmation answers once for each of a finished count's overlaps, and for nothing
// else.
pub spec fn settles(count: Count, number: Int, before: [Int], after: [Int]) -> Bool {
  count.sight.start == number
    and count.stage is :finished(_)
    and count.overlaps.size > 0
    and (every change in count.overlaps { before.has(change.entry) != after.has(change.entry) })
    and every entry in before + after {
      any change in count.overlaps { change.entry == entry }
    }
}

// A movement stands as it was entered, until it's voided or its goods are corrected.
pub spec fn keeps_movements(before: Books, after: Books, entry: Int, event: Event) -> Bool {
  every other: Int {
    (was, now) = (before.movements.get(other), after.movements.get(other))
    match event {
      :moved(movement) if other == entry => now == movement
      :voided(original) if other == original => now is none
      :corrected(original, lots) if other == original => was is some(wrong)
        and now == Movement { ..wrong, lots }
      else => now == was
    }
  }
}

// A slip is on record from its movement on, until that's voided. Only a beginning and a close
// change whether a stocktake is open.
pub spec fn keeps_records(before: Books, after: Books, entry: Int, event: Event) -> Bool {
  (every slip: Name {
    after.slips.get(slip)
      == if event is :moved(movement) and movement.slip == slip {
        entry
      } else if event is :voided(_) and amended(before, event)?.slip == slip {
        none
      } else {
        before.slips.get(slip)
      }
  })
    and after.is_stocktake_open == match event {
      :begun => true
      :closed(_) => false
      else => before.is_stocktake_open
    }
}

// A close files a report of just what it did to each shelf. Nothing else changes the reports.
pub spec fn reports_truly(before: Books, after: Books, entry: Int, event: Event) -> Bool {
  if event is not :closed(_) { return identical(after.closed, before.closed) }
  outcome = after.closed.get(entry) else return false
  lists_counts(outcome, before) and every other: Int {
    other == entry or identical(after.closed.get(other), before.closed.get(other))
  }
}

// Whether the outcome has the figures of every accepted count, and names the other shelves.
pub spec fn lists_counts(outcome: Outcome, books: Books) -> Bool {
  (every finding in outcome.findings {
    books.shelves.get(finding.shelf) is some(shelf) and shows(finding, shelf)
  })
    and (every name, shelf in books.shelves {
      if is_accepted(shelf) {
        any finding in outcome.findings { finding.shelf == name }
      }
    })
    and every name: Name {
      outcome.unsettled.has(name)
        == (books.shelves.get(name) is some(shelf) and not is_accepted(shelf))
    }
}

pub spec fn shows(finding: Finding, shelf: Shelf) -> Bool {
  is_accepted(shelf)
    and shelf.count is some(count)
    and count.stage is :finished(found)
    and identical(finding.found, found)
    and identical(finding.expected, count.expected)
}

// How many more diapers of a size the shelf's accepted count found than it expected.
pub spec fn surplus(shelf: Shelf, size: Name) -> Int {
  if is_accepted(shelf) and shelf.count is some(count) and count.stage is :finished(found) {
    found.total(size) - count.expected.total(size)
  } else {
    0
  }
}

// A shelf only appears when it's added, with nothing on it and no count.
pub spec fn adds_only_empty_shelves(before: Books, after: Books, event: Event) -> Bool {
  every name, shelf in after.shelves {
    before.shelves.has(name)
      or (event is :shelves_added(names) and names.has(name) and is_new(shelf))
  }
}

pub spec fn is_new(shelf: Shelf) -> Bool {
  shelf.count is none and identical(shelf.stock, Tally.new()) and shelf.used_counts.size == 0
}

pub spec fn Step.is_allowed(self) -> Bool {
  @keeps_figures()
    and @distrusts_crashes()
    and @makes_progress()
    and @keeps_rechecks()
    and @keeps_accounts()
    and @trusts_rechecks()
}

// A void or a correction has rules of its own, on the shelves of its movement.
spec fn Step.keeps_accounts(self) -> Bool {
  match @event {
    :voided(original) if @amended is some(wrong) and touches(wrong, @name) =>
      Revision { name: @name, original, wrong, right: none }.allows(@was, @now)
    :corrected(original, lots) if @amended is some(wrong) and touches(wrong, @name) => {
      right = Movement { ..wrong, lots }
      Revision { name: @name, original, wrong, right }.allows(@was, @now)
    }
    else => @adjusts_once()
      and @stays_anchored()
      and @holds_overlaps()
      and @keeps_answers()
      and @keeps_used_counts()
  }
}

// The shelf with this name, as it was before the event and as it is now.
pub spec data Step {
  name: Name,
  was: Shelf,
  now: Shelf,
  entry: Int,
  event: Event,
  amended: Movement? = none,  // What a void or a correction is about, as it stood until then.
}

pub spec fn amount(lots: [Lot], item: Item) -> Int {
  lots.sum(lot => if lot.item == item { lot.units * lot.item.pack } else { 0 })
}

// What a movement does to the diapers of one item on the shelf with this name.
pub spec fn effect(movement: Movement, name: Name, item: Item) -> Int {
  goods = amount(movement.lots, item)
  here = movement.shelf == name
  match movement.action {
    :deliver if here => goods
    :handout | :move(_) if here => -goods
    :move(to) if to == name => goods
    :open if here and item.pack == 1 => diapers_of(movement.lots, item.size) - goods
    :open if here => -goods
    else => 0
  }
}

pub spec fn names_size(lots: [Lot], size: Name) -> Bool {
  any lot in lots { lot.item.size == size }
}

spec fn last_look(sight: Sight, size: Name) -> Int {
  if sight.rechecks.get(size) is some(recheck) { recheck } else { sight.start }
}

spec fn is_rechecked_since(sight: Sight, entry: Int, size: Name) -> Bool {
  sight.rechecks.get(size) is some(recheck) and entry < recheck
}

spec fn has_seen(sight: Sight, entry: Int, size: Name) -> Bool {
  sight.came_before.has(entry) or entry < last_look(sight, size)
}

// What the overlaps that came before the count did to an item, but for those that a recheck of it
// has taken in already.
pub spec fn seen(overlaps: [Change], sight: Sight, before: [Int], item: Item) -> Int {
  overlaps.sum(change => {
    if before.has(change.entry) and not has_seen(sight, change.entry, item.size) {
      change.amount.get(item)
    } else {
      0
    }
  })
}

pub spec fn touches(movement: Movement, name: Name) -> Bool {
  movement.shelf == name or (movement.action is :move(to) and to == name)
}

pub spec fn is_accepted(shelf: Shelf) -> Bool {
  shelf.count is some(count) and count.stage is :finished(_) and count.overlaps.size == 0
}

// Whether the event ends this shelf's count, by starting another or by closing the stocktake.
spec fn Step.ends_count(self) -> Bool {
  @event is :closed(_) or (@event is :started(name, _, _) and name == @name)
}

// Only a movement on the shelf or a close changes its stock, and a movement by just its goods. A
// close uses up every count. It sets the stock to what an accepted one found, plus all that has
// moved since what it expected.
spec fn Step.adjusts_once(self) -> Bool {
  match @event {
    :moved(movement) if touches(movement, @name) => every item: Item {
      @now.stock.get(item) == @was.stock.get(item) + effect(movement, @name, item)
    }
    :closed(_) => {
      @now.count is none
        and if is_accepted(@was) and @was.count is some(count) and count.stage is :finished(found) {
          every item: Item {
            @now.stock.get(item)
              == found.get(item) + (@was.stock.get(item) - count.expected.get(item))
          }
        } else {
          identical(@now.stock, @was.stock)
        }
    }
    // An accepted count is only withdrawn on purpose.
    :started(name, false, _) if name == @name and is_accepted(@was) => false
    else => identical(@now.stock, @was.stock)
  }
}

// A count expects what the books had at its start, or for a size, at its latest recheck. After
// that, the only movements that change what it expects are those confirmed to have come before it,
// so the close keeps all the others.
spec fn Step.stays_anchored(self) -> Bool {
  count = @now.count else return @was.count is none or @event is :closed(_)
  if @ends_count() {
    return count.sight.start == @entry
      and count.stage is :counting
      and identical(count.expected, @was.stock)
  }

  earlier = @was.count else return false
  count.sight.start == earlier.sight.start
    and if @event is :confirmed(name, _, before, _) and name == @name {
      every item: Item {
        count.expected.get(item)
          == earlier.expected.get(item) + seen(earlier.overlaps, earlier.sight, before, item)
      }
    } else if @event is :rechecked(name, _, lots) and name == @name {
      every item: Item {
        count.expected.get(item)
          == if names_size(lots, item.size) {
            @was.stock.get(item)
          } else {
            earlier.expected.get(item)
          }
      }
    } else {
      identical(count.expected, earlier.expected)
    }
}

// A count's figures are those that were given with its number. Only a recheck changes them, and
// only for the sizes that it names.
spec fn Step.keeps_figures(self) -> Bool {
  if @ends_count() { return true }
  (some(earlier), some(count)) = (@was.count, @now.count) else return true
  if @event is :rechecked(name, number, lots) and name == @name {
    return number == count.sight.start
      and earlier.stage is :finished(first)
      and count.stage is :finished(found)
      and every item: Item {
        found.get(item)
          == if names_size(lots, item.size) { amount(lots, item) } else { first.get(item) }
      }
  }

  if earlier.stage is :finished(_) { return identical(count.stage, earlier.stage) }
  :finished(found) = count.stage else return true
  @event is :finished(name, number, lots)
    and name == @name
    and number == count.sight.start
    and every item: Item { found.get(item) == amount(lots, item) }
}

// A movement during a count, or one that's entered late, is held against it, with the very change
// that it made to the stock. Only a confirmation that names it takes it away.
spec fn Step.holds_overlaps(self) -> Bool {
  if @ends_count() { return true }
  (some(earlier), some(count)) = (@was.count, @now.count) else return true
  match @event {
    :moved(movement)
        if touches(movement, @name) and (earlier.stage is :counting or movement.is_late) => {
      count.overlaps.last() is some(last)
        and last.entry == @entry
        and identical(count.overlaps[..count.overlaps.size - 1], earlier.overlaps[..])
        and every item: Item {
          last.amount.get(item) == @now.stock.get(item) - @was.stock.get(item)
        }
    }
    :confirmed(name, number, before, after) if name == @name => {
      number == count.sight.start
        and count.overlaps.size == 0
        and every change in earlier.overlaps { before.has(change.entry) != after.has(change.entry) }
    }
    else => identical(count.overlaps, earlier.overlaps)
  }
}

// A count knows just the answers that its confirmations gave.
spec fn Step.keeps_answers(self) -> Bool {
  count = @now.count else return true
  if @ends_count() {
    return count.sight.came_before.is_empty() and count.came_after.is_empty()
  }

  earlier = @was.count else return true
  if @event is :confirmed(name, _, before, after) and name == @name {
    every entry: Int {
      count.sight.came_before.has(entry)
          == (earlier.sight.came_before.has(entry) or before.has(entry))
        and count.came_after.has(entry) == (earlier.came_after.has(entry) or after.has(entry))
    }
  } else {
    identical(count.sight.came_before, earlier.sight.came_before)
      and identical(count.came_after, earlier.came_after)
  }
}

// A count knows just when each of its sizes was last rechecked.
spec fn Step.keeps_rechecks(self) -> Bool {
  count = @now.count else return true
  if @ends_count() { return count.sight.rechecks.is_empty() }
  earlier = @was.count else return true
  if @event is :rechecked(name, _, lots) and name == @name {
    every size: Name {
      count.sight.rechecks.get(size)
        == if names_size(lots, size) { @entry } else { earlier.sight.rechecks.get(size) }
    }
  } else {
    identical(count.sight.rechecks, earlier.sight.rechecks)
  }
}

// What a close would leave of an item, if it used the shelf's count.
spec fn would_leave(shelf: Shelf, item: Item) -> Int {
  if shelf.count is some(count) and count.stage is :finished(found) {
    shelf.stock.get(item) + found.get(item) - count.expected.get(item)
  } else {
    shelf.stock.get(item)
  }
}

// Someone has just seen those diapers on the shelf, so the close has to leave just as many. No
// earlier movement may be taken off them or added again, whatever is said of it afterward.
spec fn Step.trusts_rechecks(self) -> Bool {
  count = @was.count else return true
  if count.stage is not :finished(_) { return true }
  every item: Item {
    (was, now) = (would_leave(@was, item), would_leave(@now, item))
    match @event {
      :rechecked(name, _, lots) if name == @name and names_size(lots, item.size) =>
        now == amount(lots, item)
      :rechecked(_, _, _) => now == was
      :confirmed(_, _, _, _) => now == was or any change in count.overlaps {
        not is_rechecked_since(count.sight, change.entry, item.size)
      }
      :voided(original) | :corrected(original, _) =>
        now == was or not is_rechecked_since(count.sight, original, item.size)
      else => true
    }
  }
}

// A close keeps what each count that it uses had seen, and nothing of any other.
spec fn Step.keeps_used_counts(self) -> Bool {
  if @event is :closed(_) and is_accepted(@was) and @was.count is some(count) {
    @now.used_counts.last() is some(last)
      and identical(@now.used_counts[..@now.used_counts.size - 1], @was.used_counts[..])
      and last.close == @entry
      and identical(last.sight, count.sight)
      and every item: Item { last.correction.get(item) == 0 }
  } else {
    identical(@now.used_counts, @was.used_counts)
  }
}

// A crash interrupts a count that's under way, and nothing but a recount gets that shelf accepted.
spec fn Step.distrusts_crashes(self) -> Bool {
  earlier = @was.count else return true
  if earlier.stage is :interrupted(_) or (earlier.stage is :counting and @is_crash()) {
    not is_accepted(@now)
      and (@ends_count() or (@now.count is some(count) and count.stage is :interrupted(_)))
  } else {
    true
  }
}

// A start begins a count that nothing overlaps, and a finish finishes it. Nothing else but a crash
// changes its stage, though a recheck changes its figures. So a count that nothing disturbs is
// accepted.
spec fn Step.makes_progress(self) -> Bool {
  count = @now.count else return not (@event is :started(name, _, _) and name == @name)
  match @event {
    :started(name, _, is_live) if name == @name =>
      count.overlaps.size == 0 and count.is_live == is_live
    :finished(name, _, _) if name == @name => count.stage is :finished(_)
    :rechecked(name, _, _) if name == @name =>
      count.stage is :finished(_) and @was.count?.is_live == count.is_live
    else => @was.count is some(earlier)
      and count.is_live == earlier.is_live
      and (@is_crash() or identical(count.stage, earlier.stage))
  }
}

spec fn Step.is_crash(self) -> Bool {
  @event is :crashed(_) or (@event is :counter_gone(name) and name == @name)
}

// A void or a correction of the movement in the entry `original`, on the shelf with this name.
pub spec data Revision {
  name: Name,
  original: Int,
  wrong: Movement,
  right: Movement?,  // This is none for a void.
}

pub spec fn Revision.allows(self, was: Shelf, now: Shelf) -> Bool {
  if not @corrects_first_close(was, now) or not @corrects_stock(was, now) { return false }
  match (was.count, now.count) {
    (some(earlier), some(count)) =>
      @corrects_count(earlier, count, item => now.stock.get(item) - was.stock.get(item))
    (none, none) => true
    else => false
  }
}

// Whether this close came after the movement in this entry, and its count saw this size of it.
spec fn puts_right(used: UsedCount, entry: Int, size: Name) -> Bool {
  used.close > entry and has_seen(used.sight, entry, size)
}

pub spec fn is_first_to_see(counts: [UsedCount], at: Int, entry: Int, size: Name) -> Bool {
  counts.get(at) is some(used)
    and puts_right(used, entry, size)
    and every older in 0..at { not puts_right(counts[older], entry, size) }
}

// Whether a close has used a count of this shelf that saw this size of the movement in this entry.
pub spec fn is_put_right(shelf: Shelf, entry: Int, size: Name) -> Bool {
  any used in shelf.used_counts { puts_right(used, entry, size) }
}

// Whether it's an opening, or a move whose two ends are judged alike for this size.
pub spec fn is_balanced(books: Books, entry: Int, movement: Movement, size: Name) -> Bool {
  match movement.action {
    :deliver | :handout => false
    :open => true
    :move(to) => books.shelves.get(movement.shelf) is some(source)
      and books.shelves.get(to) is some(destination)
      and is_put_right(source, entry, size) == is_put_right(destination, entry, size)
  }
}

spec fn Revision.new_effect(self, item: Item) -> Int {
  if @right is some(movement) { effect(movement, @name, item) } else { 0 }
}

spec fn Revision.difference(self, item: Item) -> Int {
  @new_effect(item) - effect(@wrong, @name, item)
}

// Each size's difference goes to what the first count that saw it should have expected, and to no
// other that a close has used.
spec fn Revision.corrects_first_close(self, was: Shelf, now: Shelf) -> Bool {
  now.used_counts.size == was.used_counts.size and every at in 0..was.used_counts.size {
    (earlier, used) = (was.used_counts[at], now.used_counts[at])
    identical(used, UsedCount { ..earlier, correction: used.correction }) and every item: Item {
      is_first = is_first_to_see(was.used_counts, at, @original, item.size)
      used.correction.get(item)
        == earlier.correction.get(item) + if is_first { @difference(item) } else { 0 }
    }
  }
}

// It goes to the stock just if no such count saw it.
spec fn Revision.corrects_stock(self, was: Shelf, now: Shelf) -> Bool {
  every item: Item {
    now.stock.get(item)
      == was.stock.get(item)
        + if is_put_right(was, @original, item.size) { 0 } else { @difference(item) }
  }
}

// The open count expects the stock's gain if it began after the movement, or that size has been
// rechecked since. If it overlapped the
// movement, any answer is withdrawn, and it overlaps just the corrected one. Its other overlaps and
// answers stand.
pub spec fn Revision.corrects_count(
  self,
  earlier: Count,
  count: Count,
  gain: fn(Item) -> Int,
) -> Bool {
  overlapped = earlier.sight.came_before.has(@original)
    or earlier.came_after.has(@original)
    or any change in earlier.overlaps { change.entry == @original }
  count.sight.start == earlier.sight.start
    and count.is_live == earlier.is_live
    and identical(count.stage, earlier.stage)
    and identical(count.sight.rechecks, earlier.sight.rechecks)
    and (every item: Item {
      count.expected.get(item) - earlier.expected.get(item)
        == if @original < last_look(earlier.sight, item.size) {
          gain(item)
        } else if earlier.sight.came_before.has(@original) {
          -effect(@wrong, @name, item)
        } else {
          0
        }
    })
    and (overlapped or @corrects_moves(earlier, count, gain))
    and (every entry: Int {
      count.sight.came_before.has(entry)
          == (entry != @original and earlier.sight.came_before.has(entry))
        and count.came_after.has(entry) == (entry != @original and earlier.came_after.has(entry))
    })
    and identical(apart_from(count.overlaps, @original), apart_from(earlier.overlaps, @original))
    and count.overlaps.count(change => change.entry == @original)
      == (if overlapped and @right is not none { 1 } else { 0 })
    and every change in count.overlaps {
      change.entry != @original or every item: Item { change.amount.get(item) == @new_effect(item) }
    }
}

// What a count didn't see of a move goes to its gain from the other end, and from no other shelf.
spec fn Revision.corrects_moves(self, earlier: Count, count: Count, gain: fn(Item) -> Int) -> Bool {
  every other: Name {
    every item: Item {
      is_other_end = other != @name and touches(@wrong, other)
      moved_in(count, other, item) - moved_in(earlier, other, item)
        == if is_other_end and not has_seen(earlier.sight, @original, item.size) {
          gain(item)
        } else {
          0
        }
    }
  }
}

spec fn moved_in(count: Count, from: Name, item: Item) -> Int {
  if count.moved_in.get(from) is some(tally) { tally.get(item) } else { 0 }
}

pub spec fn apart_from(overlaps: [Change], entry: Int) -> [Change] {
  overlaps.filter(change => change.entry != entry)
}
