// What an event may do to a shelf's stock and its count, from the count's start to the close.
part of promises

// ## The stock

// Only a movement on the shelf or a close changes its stock, and a movement by just its goods. A
// close uses up every count. It sets the stock to what an accepted one found, plus all that has
// moved since what it expected.
spec fn Step.adjusts_once(self) -> Bool {
  match @event {
    :moved(movement) if touches(movement, @name) => every item: Item {
      @now.stock.get(item) == @was.stock.get(item) + effect(movement, @name, item)
    }
    :closed(_) => {
      @now.count is none
        and if is_accepted(@was) and @was.count is some(count) and count.stage is :finished(found) {
          every item: Item {
            @now.stock.get(item)
              == found.get(item) + (@was.stock.get(item) - count.expected.get(item))
          }
        } else {
          identical(@now.stock, @was.stock)
        }
    }
    // An accepted count is only withdrawn on purpose.
    :started(name, false, _) if name == @name and is_accepted(@was) => false
    else => identical(@now.stock, @was.stock)
  }
}

// A close keeps what each count that it uses had seen, and nothing of any other.
spec fn Step.keeps_used_counts(self) -> Bool {
  if @event is :closed(_) and is_accepted(@was) and @was.count is some(count) {
    @now.used_counts.last() is some(last)
      and identical(@now.used_counts[..@now.used_counts.size - 1], @was.used_counts[..])
      and last.close == @entry
      and identical(last.sight, count.sight)
      and every item: Item { last.correction.get(item) == 0 }
  } else {
    identical(@now.used_counts, @was.used_counts)
  }
}

// ## What a count expects and finds

// A count expects what the books had at its start, or for a size, at its latest recheck. After
// that, the only movements that change what it expects are those confirmed to have come before it,
// so the close keeps all the others.
spec fn Step.stays_anchored(self) -> Bool {
  count = @now.count else return @was.count is none or @event is :closed(_)
  if @ends_count() {
    return count.sight.start == @entry
      and count.stage is :counting
      and identical(count.expected, @was.stock)
  }

  earlier = @was.count else return false
  count.sight.start == earlier.sight.start
    and if @event is :confirmed(name, _, before, _) and name == @name {
      every item: Item {
        count.expected.get(item)
          == earlier.expected.get(item) + seen(earlier.overlaps, earlier.sight, before, item)
      }
    } else if @event is :rechecked(name, _, lots) and name == @name {
      every item: Item {
        count.expected.get(item)
          == if names_size(lots, item.size) {
            @was.stock.get(item)
          } else {
            earlier.expected.get(item)
          }
      }
    } else {
      identical(count.expected, earlier.expected)
    }
}

// What the overlaps that came before the count did to an item, but for those that a recheck of it
// has taken in already.
pub spec fn seen(overlaps: [Change], sight: Sight, before: [Int], item: Item) -> Int {
  overlaps.sum(change => {
    if before.has(change.entry) and not has_seen(sight, change.entry, item.size) {
      change.amount.get(item)
    } else {
      0
    }
  })
}

// A count's figures are those that were given with its number. Only a recheck changes them, and
// only for the sizes that it names.
spec fn Step.keeps_figures(self) -> Bool {
  if @ends_count() { return true }
  (some(earlier), some(count)) = (@was.count, @now.count) else return true
  if @event is :rechecked(name, number, lots) and name == @name {
    return number == count.sight.start
      and earlier.stage is :finished(first)
      and count.stage is :finished(found)
      and every item: Item {
        found.get(item)
          == if names_size(lots, item.size) { amount(lots, item) } else { first.get(item) }
      }
  }

  if earlier.stage is :finished(_) { return identical(count.stage, earlier.stage) }
  :finished(found) = count.stage else return true
  @event is :finished(name, number, lots)
    and name == @name
    and number == count.sight.start
    and every item: Item { found.get(item) == amount(lots, item) }
}

// ## Overlaps

// A movement during a count, or one that's entered late, is held against it, with the very change
// that it made to the stock. Only a confirmation that names it takes it away.
spec fn Step.holds_overlaps(self) -> Bool {
  if @ends_count() { return true }
  (some(earlier), some(count)) = (@was.count, @now.count) else return true
  match @event {
    :moved(movement)
        if touches(movement, @name) and (earlier.stage is :counting or movement.is_late) => {
      count.overlaps.last() is some(last)
        and last.entry == @entry
        and identical(count.overlaps[..count.overlaps.size - 1], earlier.overlaps[..])
        and every item: Item {
          last.amount.get(item) == @now.stock.get(item) - @was.stock.get(item)
        }
    }
    :confirmed(name, number, before, after) if name == @name => {
      number == count.sight.start
        and count.overlaps.size == 0
        and every change in earlier.overlaps { before.has(change.entry) != after.has(change.entry) }
    }
    else => identical(count.overlaps, earlier.overlaps)
  }
}

// A count knows just the answers that its confirmations gave.
spec fn Step.keeps_answers(self) -> Bool {
  count = @now.count else return true
  if @ends_count() {
    return count.sight.came_before.is_empty() and count.came_after.is_empty()
  }

  earlier = @was.count else return true
  if @event is :confirmed(name, _, before, after) and name == @name {
    every entry: Int {
      count.sight.came_before.has(entry)
          == (earlier.sight.came_before.has(entry) or before.has(entry))
        and count.came_after.has(entry) == (earlier.came_after.has(entry) or after.has(entry))
    }
  } else {
    identical(count.sight.came_before, earlier.sight.came_before)
      and identical(count.came_after, earlier.came_after)
  }
}

// ## Stages and crashes

// A start begins a count that nothing overlaps, and a finish finishes it. Nothing else but a crash
// changes its stage, though a recheck changes its figures. So a count that nothing disturbs is
// accepted.
spec fn Step.makes_progress(self) -> Bool {
  count = @now.count else return not (@event is :started(name, _, _) and name == @name)
  match @event {
    :started(name, _, is_live) if name == @name =>
      count.overlaps.size == 0 and count.is_live == is_live
    :finished(name, _, _) if name == @name => count.stage is :finished(_)
    :rechecked(name, _, _) if name == @name =>
      count.stage is :finished(_) and @was.count?.is_live == count.is_live
    else => @was.count is some(earlier)
      and count.is_live == earlier.is_live
      and (@is_crash() or identical(count.stage, earlier.stage))
  }
}

// A crash interrupts a count that's under way, and nothing but a recount gets that shelf accepted.
spec fn Step.distrusts_crashes(self) -> Bool {
  earlier = @was.count else return true
  if earlier.stage is :interrupted(_) or (earlier.stage is :counting and @is_crash()) {
    not is_accepted(@now)
      and (@ends_count() or (@now.count is some(count) and count.stage is :interrupted(_)))
  } else {
    true
  }
}

spec fn Step.is_crash(self) -> Bool {
  @event is :crashed(_) or (@event is :counter_gone(name) and name == @name)
}
