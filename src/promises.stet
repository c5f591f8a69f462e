// The rules that the books are proved to keep, as `Books.apply` and `Books.check_fresh` claim. They
// call none of the code that decides these things, so a slip there can't change them too.
//
// This file has the basic terms, and lists the rules for each shelf. Each part has one subject.
part promises/events, promises/counts, promises/rechecks, promises/amendments, promises/reports

import ./books { Books, Event }
import ./goods { Item, Lot, diapers_of }
import ./movement { Movement }
import ./names { Name }
import ./outcome { Finding, Outcome }
import ./shelf { Change, Count, Shelf, UsedCount }
import ./sight { Sight }
import ./tally { Tally }

// ## Basic terms

// The diapers of one item in these lots.
pub spec fn amount(lots: [Lot], item: Item) -> Int {
  lots.sum(lot => if lot.item == item { lot.units * lot.item.pack } else { 0 })
}

pub spec fn names_size(lots: [Lot], size: Name) -> Bool {
  any lot in lots { lot.item.size == size }
}

pub spec fn touches(movement: Movement, name: Name) -> Bool {
  movement.shelf == name or (movement.action is :move(to) and to == name)
}

// What a movement does to the diapers of one item on the shelf with this name.
pub spec fn effect(movement: Movement, name: Name, item: Item) -> Int {
  goods = amount(movement.lots, item)
  here = movement.shelf == name
  match movement.action {
    :deliver if here => goods
    :handout | :move(_) if here => -goods
    :move(to) if to == name => goods
    :open if here and item.pack == 1 => diapers_of(movement.lots, item.size) - goods
    :open if here => -goods
    else => 0
  }
}

spec fn count_on(books: Books, name: Name) -> Count? { (try books.shelves.get(name)).count }

pub spec fn is_accepted(shelf: Shelf) -> Bool {
  shelf.count is some(count) and count.stage is :finished(_) and count.overlaps.size == 0
}

// The entry as of which a count has this size.
spec fn last_look(sight: Sight, size: Name) -> Int {
  if sight.rechecks.get(size) is some(recheck) { recheck } else { sight.start }
}

// Whether a count's figures already show this size of the movement in this entry.
spec fn has_seen(sight: Sight, entry: Int, size: Name) -> Bool {
  sight.came_before.has(entry) or entry < last_look(sight, size)
}

// ## What one event does to one shelf

// The shelf with this name, as it was before the event and as it is now.
pub spec data Step {
  name: Name,
  was: Shelf,
  now: Shelf,
  entry: Int,
  event: Event,
  amended: Movement? = none,  // What a void or a correction is about, as it stood until then.
}

// Every shelf that was there is still there, and has taken a step that all the rules allow.
pub spec fn keeps_promises(before: Books, after: Books, entry: Int, event: Event) -> Bool {
  every name, was in before.shelves {
    after.shelves.get(name) is some(now)
      and Step { name, was, now, entry, event, amended: amended(before, event) }.is_allowed()
  }
}

pub spec fn Step.is_allowed(self) -> Bool {
  @keeps_figures()
    and @distrusts_crashes()
    and @makes_progress()
    and @keeps_rechecks()
    and @keeps_accounts()
    and @trusts_rechecks()
}

// A void or a correction has rules of its own, on the shelves of its movement.
spec fn Step.keeps_accounts(self) -> Bool {
  match @event {
    :voided(original) if @amended is some(wrong) and touches(wrong, @name) =>
      Revision { name: @name, original, wrong, right: none }.allows(@was, @now)
    :corrected(original, lots) if @amended is some(wrong) and touches(wrong, @name) => {
      right = Movement { ..wrong, lots }
      Revision { name: @name, original, wrong, right }.allows(@was, @now)
    }
    else => @adjusts_once()
      and @stays_anchored()
      and @holds_overlaps()
      and @keeps_answers()
      and @keeps_used_counts()
  }
}

// Whether the event ends this shelf's count, by starting another or by closing the stocktake.
spec fn Step.ends_count(self) -> Bool {
  @event is :closed(_) or (@event is :started(name, _, _) and name == @name)
}
