// One shelf's books, its count in the open stocktake, and the counts that closes have used.
//
// A count doesn't replace the stock. It's compared with what the books had when it was made, and
// the difference is added at the close, so whatever has moved since then stays moved.
import ./amendment { Amendment }
import ./crash { Crash }
import ./goods { Item, Lot }
import ./movement { Movement }
import ./names { Name }
import ./promises {
  amount, names_size, apart_from, is_put_right, is_first_to_see, seen, settles, surplus, touches,
}
import ./refusal { Refusal }
import ./sight { Sight }
import ./tally { Tally }

// What the movement in a journal entry did to this shelf.
pub data Change {
  entry: Int,
  is_late: Bool,
  amount: Tally,
  other_shelf: Name?,  // The other end of a move.
}

// The shelf has to be one of the movement's.
pub fn Change.new(entry: Int, movement: Movement, shelf: Name) -> Change {
  Change {
    entry,
    is_late: movement.is_late,
    amount: movement.change_on(shelf),
    other_shelf: movement.other_end(shelf),
  }
}

pub type Stage = counting | interrupted(Crash) | finished(found: Tally)

pub data Count {
  sight: Sight,
  stage: Stage,
  is_live: Bool,           // A `count` command is taking it, and has to last until it's finished.
  expected: Tally,         // What the shelf should have held, leaving out the overlaps.
  overlaps: List<Change>,  // The movements that the counter may or may not have seen.
  // The net gain from each other shelf, by the moves that the counter didn't see.
  moved_in: Map<Name, Tally> = Map(),
  // The overlaps that were confirmed to have come after it. Those that came before are in `sight`.
  came_after: Set<Int> = Set(),
}

pub fn Count.number(self) -> Int { @sight.start }

// What the count found, if it's accepted: it's finished, and no overlap is waiting for an answer.
pub fn Count.accepted_figures(self) -> read Tally? {
  if @stage is :finished(found) and @overlaps.is_empty() { found } else { none }
}

pub fn Count.is_accepted(self) -> Bool { @accepted_figures() is not none }

pub fn Count.check_under_way(self) {
  match @stage {
    :counting => {}
    :interrupted(crash) => fail Refusal.interrupted(@number(), crash)
    :finished(_) => fail Refusal.already_finished(@number())
  }
}

fn Count.note_unseen(edit self, other_shelf: Name?, amount: Tally) {
  if other_shelf is some(other) { @moved_in.get_or_insert(other, Tally.new()).add_all(amount) }
}

// Whether the movement in this entry overlaps the count, with an answer or without.
fn Count.has_overlap(self, entry: Int) -> Bool {
  @sight.came_before.has(entry)
    or @came_after.has(entry)
    or @overlaps.any(change => change.entry == entry)
}

// `gain` is what the amendment adds to the stock. The count expects the part of it that it saw.
fn Count.amend(edit self, shelf: Name, amendment: Amendment, gain: Tally) {
  claim if touches(amendment.was, shelf) {
    amendment.on(shelf).corrects_count(old self, self, item => gain.get(item))
  }

  entry = amendment.entry
  if @has_overlap(entry) {
    // Any answer was about other diapers, so a corrected overlap has to be confirmed afresh.
    @forget_overlap(Change(entry, amendment.was, shelf))
    prove identical(apart_from(@overlaps, entry), apart_from(old @overlaps, entry))
    if amendment.now is some(now) { insert_in_order(edit @overlaps, Change(entry, now, shelf)) }
  } else {
    @note_unseen(amendment.was.other_end(shelf), @sight.unseen_part(entry, gain))
  }

  @expected.add_all(@sight.seen_part(entry, gain))
}

fn insert_in_order(edit overlaps: List<Change>, overlap: Change) {
  claim identical(apart_from(overlaps, overlap.entry), apart_from(old overlaps, overlap.entry))
  claim overlaps.count(change => change.entry == overlap.entry)
    == (old overlaps).count(change => change.entry == overlap.entry) + 1
  claim every change in overlaps {
    change.entry != overlap.entry
      or identical(change, overlap)
      or any earlier in old overlaps { earlier.entry == overlap.entry }
  }

  at = overlaps.find_where(change => change.entry > overlap.entry) else overlaps.size
  overlaps.insert(at, overlap)
}

// Takes an overlap off the count, along with any answer that was given for it.
fn Count.forget_overlap(edit self, overlap: Change) {
  came_before = @sight.came_before.swap_remove(overlap.entry)
  opposite = Tally.new().minus(@sight.unseen_part(overlap.entry, overlap.amount))
  if came_before { @expected.add_all(opposite) }
  if @came_after.swap_remove(overlap.entry) { @note_unseen(overlap.other_shelf, opposite) }
  @overlaps.retain(change => change.entry != overlap.entry)
}

// What's kept of a count once a close has used it.
pub data UsedCount {
  close: Int,
  sight: Sight,
  // How much more it should have expected, by the voids and corrections since the close.
  correction: Tally = Tally.new(),
}

// The position of the first count that saw this size of the movement in this entry. None that was
// closed before the entry can have, and years of those are much quicker to pass over than to ask.
fn first_to_see(counts: [UsedCount], entry: Int, size: Name) -> Int? {
  counts.find_where(used => entry < used.close and used.sight.saw(entry, size))
}

pub type Shelf {
  pub readonly stock: Tally,
  pub readonly count: Count?,
  pub readonly used_counts: List<UsedCount>,  // The oldest is first.
}

pub fn Shelf.new() -> Shelf { Shelf { stock: Tally.new(), count: none, used_counts: [] } }

// The shelf's count, if it has this number. That keeps one volunteer's figures from being tied to
// another's later start.
pub fn Shelf.count_numbered(self, number: Int) -> edit Count? {
  if @count?.number() == number { @count } else { none }
}

// The first close to use a count that saw this size of the movement in this entry. From then on,
// the stock of that size no longer depends on what the entry says.
pub fn Shelf.put_right_by(self, entry: Int, size: Name) -> Int? {
  @used_counts[try first_to_see(@used_counts, entry, size)].close
}

// The part of a change to the movement in this entry that still bears on the stock.
pub fn Shelf.unseen_by_closes(self, entry: Int, change: Tally) -> Tally {
  claim every item: Item {
    result.get(item) == if is_put_right(self, entry, item.size) { 0 } else { change.get(item) }
  }

  claim every size: Name {
    result.total(size) == if is_put_right(self, entry, size) { 0 } else { change.total(size) }
  }

  change.only(size => @put_right_by(entry, size) is none)
}

pub fn Shelf.record(edit self, change: Change) {
  claim every item: Item {
    @stock.get(item) == (old @stock).get(item) + change.amount.get(item)
  }

  claim every size: Name {
    @stock.total(size) == (old @stock).total(size) + change.amount.total(size)
  }

  @stock.add_all(change.amount)

  // A late entry may have happened at any time, so it puts even an accepted count in doubt.
  edit count = @count else return
  if count.stage is :counting or change.is_late {
    count.overlaps.push(change)
  } else {
    count.note_unseen(change.other_shelf, change.amount)
  }
}

// The name is this shelf's own.
pub fn Shelf.amend(edit self, name: Name, amendment: Amendment) {
  claim if touches(amendment.was, name) { amendment.on(name).allows(old self, self) }
  claim every size: Name {
    @stock.total(size)
      == (old @stock).total(size)
        + if is_put_right(old self, amendment.entry, size) {
          0
        } else {
          amendment.difference(name).total(size)
        }
  }

  difference = amendment.difference(name)
  gain = @unseen_by_closes(amendment.entry, difference)
  correct_closes(edit @used_counts, amendment.entry, difference)
  @stock.add_all(gain)
  if edit @count is some(count) { count.amend(name, amendment, gain) }
}

// Gives each item of a change to the movement in this entry to the first count that saw it, if any.
fn correct_closes(edit counts: List<UsedCount>, entry: Int, change: Tally) {
  claim counts.size == (old counts).size
  claim every at in 0..counts.size {
    takes_its_part(old counts, at, counts[at], entry, item => change.get(item))
  }

  items = change.items()
  for done, item in items {
    invariant counts.size == (old counts).size
    invariant every at in 0..counts.size {
      takes_its_part(old counts, at, counts[at], entry, other => {
        if items[..done].has(other) { change.get(other) } else { 0 }
      })
    }

    at = first_to_see(counts, entry, item.size) else continue
    counts[at].correction.add(item, change.get(item))
  }
}

spec fn takes_its_part(
  counts: [UsedCount],
  at: Int,
  now: UsedCount,
  entry: Int,
  change: fn(Item) -> Int,
) -> Bool {
  counts.get(at) is some(was)
    and identical(now, UsedCount { ..was, correction: now.correction })
    and every item: Item {
      now.correction.get(item)
        == was.correction.get(item)
          + if is_first_to_see(counts, at, entry, item.size) { change(item) } else { 0 }
    }
}

// It takes `again` to throw away a count that's accepted, or that someone may still be making.
pub fn Shelf.start(edit self, number: Int, again: Bool, is_live: Bool) {
  if not again and @count is some(count) {
    if count.is_accepted() { fail Refusal.already_counted(count.number()) }
    if count.stage is :counting { fail Refusal.being_counted(count.number()) }
  }

  @count = Count {
    sight: Sight { start: number },
    stage: :counting,
    is_live,
    expected: @stock,
    overlaps: [],
  }
}

// A count that was finished before the crash stands.
pub fn Shelf.interrupt(edit self, crash: Crash) {
  if edit @count is some(count) and count.stage is :counting { count.stage = :interrupted(crash) }
}

pub fn Shelf.finish(edit self, number: Int, found: Tally) {
  edit count = @count_numbered(number) else fail Refusal.no_such_count(number)
  count.check_under_way()
  count.stage = :finished(found)
}

// Replaces all that a finished count found of the lots' sizes. They've just been counted, so the
// count now expects what the books have of them. Otherwise the close would repeat whatever has
// moved since the start.
pub fn Shelf.recheck(edit self, entry: Int, number: Int, lots: [Lot]) {
  claim succeeds
    == (old @count is some(was) and was.sight.start == number and was.stage is :finished(_))
  claim if fails { identical(self, old self) }
  claim identical(self, Shelf { ..old self, count: @count })
  claim if succeeds {
    old @count is some(was)
      and @count is some(now)
      and identical(now, Count {
        ..was,
        stage: now.stage,
        expected: now.expected,
        moved_in: now.moved_in,
        sight: Sight { ..was.sight, rechecks: now.sight.rechecks },
      })
      and was.stage is :finished(first)
      and now.stage is :finished(found)
      and (every item: Item {
        if names_size(lots, item.size) {
          found.get(item) == amount(lots, item) and now.expected.get(item) == @stock.get(item)
        } else {
          found.get(item) == first.get(item) and now.expected.get(item) == was.expected.get(item)
        }
      })
      and every size: Name {
        now.sight.rechecks.get(size)
          == if names_size(lots, size) { entry } else { was.sight.rechecks.get(size) }
      }
  }

  edit count = @count_numbered(number) else fail Refusal.no_such_count(number)
  :finished(found) = edit count.stage else fail Refusal.never_finished(number)
  sizes = lots.map(lot => lot.item.size)
  found.replace_sizes(sizes, Tally.of(lots))
  count.expected.replace_sizes(sizes, @stock)
  for _, edit gain in count.moved_in { gain.replace_sizes(sizes, Tally.new()) }
  for size in sizes { count.sight.rechecks[size] = entry }
}

// Settles a finished count, by saying which of its overlaps happened before the counter got to
// those diapers, and which after. Each has to be named once, so none is confirmed unseen.
pub fn Shelf.confirm(edit self, number: Int, before: [Int], after: [Int]) {
  claim succeeds == (old @count is some(was) and settles(was, number, before, after))
  claim if fails { identical(self, old self) }
  claim identical(self, Shelf { ..old self, count: @count })
  claim if succeeds {
    old @count is some(was)
      and @count is some(now)
      and was.sight.start == number
      and now.sight.start == number
      and now.is_live == was.is_live
      and identical(now.stage, was.stage)
      and identical(now.sight.rechecks, was.sight.rechecks)
      and now.overlaps.size == 0
      and (every entry: Int {
        now.sight.came_before.has(entry) == (was.sight.came_before.has(entry) or before.has(entry))
          and now.came_after.has(entry) == (was.came_after.has(entry) or after.has(entry))
      })
      and (every change in was.overlaps { before.has(change.entry) != after.has(change.entry) })
      and every item: Item {
        now.expected.get(item)
          == was.expected.get(item) + seen(was.overlaps, was.sight, before, item)
      }
  }

  edit count = @count_numbered(number) else fail Refusal.no_such_count(number)
  if count.stage is not :finished(_) or count.overlaps.is_empty() {
    fail Refusal.nothing_to_confirm(number)
  }

  entries = count.overlaps.map(change => change.entry)
  if not entries.all(entry => before.has(entry) != after.has(entry))
      or not (before + after).all(entry => entries.has(entry)) {
    fail Refusal.wrong_overlaps(entries)
  }

  spec was = count
  overlaps = replace(edit count.overlaps, [])
  for at, change in overlaps {
    invariant identical(count, Count {
      ..was,
      overlaps: count.overlaps,
      expected: count.expected,
      moved_in: count.moved_in,
    })

    invariant every item: Item {
      count.expected.get(item)
        == was.expected.get(item) + seen(overlaps[..at], was.sight, before, item)
    }

    // An answer doesn't go for a size that has been rechecked since.
    in_doubt = count.sight.unseen_part(change.entry, change.amount)
    if before.has(change.entry) {
      count.expected.add_all(in_doubt)
    } else {
      count.note_unseen(change.other_shelf, in_doubt)
    }
  }

  count.sight.came_before.extend(before)
  count.came_after.extend(after)
}

// What closing will add to the stock. It's none unless the shelf has an accepted count.
pub fn Shelf.adjustment(self) -> Tally? {
  count = try @count
  found = try count.accepted_figures()
  found.minus(count.expected)
}

pub fn Shelf.close(edit self, entry: Int) {
  claim every size: Name {
    @stock.total(size) == (old @stock).total(size) + surplus(old self, size)
  }

  if @adjustment() is some(adjustment) and @count is some(count) {
    @stock.add_all(adjustment)
    @used_counts.push(UsedCount { close: entry, sight: count.sight })
  }

  @count = none
}
