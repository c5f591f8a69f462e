// One shelf's books, its count in the open stocktake, and the counts that closes have used.
//
// A count doesn't replace the stock. It's compared with what the books had when it was made, and
// the difference is added at the close, so whatever has moved since then stays moved.
import ./amendment { Amendment }
import ./crash { Crash }
import ./goods { Item, Lot }
import ./movement { Movement }
import ./names { Name }
import ./promises {
  amount, names_size, apart_from, has_seen, is_put_right, is_first_to_see, seen, settles, surplus,
  touches,
}
import ./refusal { Refusal }
import ./tally { Tally }

// What the movement in a journal entry did to this shelf.
pub data Change {
  entry: Int,
  is_late: Bool,
  amount: Tally,
  other_shelf: Name?,  // The other end of a move.
}

// The shelf has to be one of the movement's.
pub fn Change.new(entry: Int, movement: Movement, shelf: Name) -> Change {
  Change {
    entry,
    is_late: movement.is_late,
    amount: movement.change_on(shelf),
    other_shelf: movement.other_end(shelf),
  }
}

pub type Stage = counting | interrupted(Crash) | finished(found: Tally)

// The entry of each size's latest recheck. That's when the size was counted.
pub data Rechecks { latest: Map<Name, Int> = Map() }

fn Rechecks.saw(self, entry: Int, size: Name) -> Bool {
  @latest.get(size) is some(recheck) and entry < recheck
}

// The part of a change in this entry that no recheck saw.
fn Rechecks.missed(self, entry: Int, amount: Tally) -> Tally {
  amount.only(size => not @saw(entry, size))
}

pub data Count {
  number: Int,  // The journal entry that started it.
  stage: Stage,
  at_terminal: Bool,       // A process has to stay alive until it's finished.
  expected: Tally,         // What the shelf should have held, leaving out the overlaps.
  overlaps: List<Change>,  // The movements that the counter may or may not have seen.
  // The net gain from each other shelf, by the moves that the counter didn't see.
  moved_in: Map<Name, Tally> = Map(),
  // The entries of the overlaps that have been confirmed, by their answers.
  came_before: Set<Int> = Set(),
  came_after: Set<Int> = Set(),
  rechecks: Rechecks = Rechecks {},
}

// What's kept of a count once a close has used it.
pub data UsedCount {
  close: Int,
  number: Int,
  came_before: Set<Int>,
  rechecks: Rechecks,
  // How much more it should have expected, by the voids and corrections since the close.
  correction: Tally = Tally.new(),
}

fn UsedCount.saw_all(self, entry: Int) -> Bool { entry < @number or @came_before.has(entry) }

fn UsedCount.saw(self, entry: Int, size: Name) -> Bool {
  @saw_all(entry) or @rechecks.saw(entry, size)
}

// What the count found, if it's accepted: it's finished, and no overlap is waiting for an answer.
pub fn Count.accepted_figures(self) -> read Tally? {
  if @stage is :finished(found) and @overlaps.is_empty() { found } else { none }
}

pub fn Count.is_accepted(self) -> Bool { @accepted_figures() is not none }

// Whether a movement in this entry may have come since the size was counted or last rechecked.
pub fn Count.predates(self, entry: Int, size: Name) -> Bool {
  entry > (@rechecks.latest.get(size) else @number)
}

pub fn Count.check_under_way(self) {
  match @stage {
    :counting => {}
    :interrupted(crash) => fail Refusal.interrupted(@number, crash)
    :finished(_) => fail Refusal.already_finished(@number)
  }
}

fn Count.note_unseen(edit self, other_shelf: Name?, amount: Tally) {
  if other_shelf is some(other) { @moved_in.get_or_insert(other, Tally.new()).add_all(amount) }
}

// The difference is the one that the amendment makes to the stock.
fn Count.amend(edit self, shelf: Name, amendment: Amendment, difference: Tally) {
  claim if touches(amendment.was, shelf) {
    amendment.on(shelf).corrects_count(old self, self, item => difference.get(item))
  }

  was = Change(amendment.entry, amendment.was, shelf)
  @expected.add_all(difference.only(size => @rechecks.saw(was.entry, size)))
  rest = @rechecks.missed(was.entry, difference)
  if @came_before.has(was.entry)
      or @came_after.has(was.entry)
      or @overlaps.any(change => change.entry == was.entry) {
    // Any answer was about other diapers, so a corrected overlap has to be confirmed afresh.
    @forget_overlap(was)
    if amendment.now is some(now) {
      insert_in_order(edit @overlaps, Change(was.entry, now, shelf))
    }
  } else if was.entry < @number {
    @expected.add_all(rest)
  } else {
    @note_unseen(was.other_shelf, rest)
  }
}

fn insert_in_order(edit overlaps: List<Change>, overlap: Change) {
  claim identical(apart_from(overlaps, overlap.entry), apart_from(old overlaps, overlap.entry))
  claim overlaps.count(change => change.entry == overlap.entry)
    == (old overlaps).count(change => change.entry == overlap.entry) + 1
  claim every change in overlaps {
    change.entry != overlap.entry
      or identical(change, overlap)
      or any earlier in old overlaps { earlier.entry == overlap.entry }
  }

  at = overlaps.find_where(change => change.entry > overlap.entry) else overlaps.size
  overlaps.insert(at, overlap)
}

// Takes an overlap off the count, along with any answer that was given for it.
fn Count.forget_overlap(edit self, overlap: Change) {
  opposite = Tally.new().minus(@rechecks.missed(overlap.entry, overlap.amount))
  if @came_before.swap_remove(overlap.entry) { @expected.add_all(opposite) }
  if @came_after.swap_remove(overlap.entry) { @note_unseen(overlap.other_shelf, opposite) }
  @overlaps.retain(change => change.entry != overlap.entry)
}

pub type Shelf {
  pub readonly stock: Tally,
  pub readonly count: Count?,
  pub readonly used_counts: List<UsedCount>,  // The oldest is first.
}

pub fn Shelf.new() -> Shelf { Shelf { stock: Tally.new(), count: none, used_counts: [] } }

// The shelf's count, if it has this number. That keeps one volunteer's figures from being tied to
// another's later start.
pub fn Shelf.count_numbered(self, number: Int) -> edit Count? {
  if @count?.number == number { @count } else { none }
}

// The first close to use a count that saw this size of the movement in this entry. From then on,
// the stock of that size no longer depends on what the entry says.
pub fn Shelf.put_right_by(self, entry: Int, size: Name) -> Int? {
  @used_counts.first_where(used => used.saw(entry, size))?.close
}

pub fn Shelf.record(edit self, change: Change) {
  claim every item: Item {
    @stock.get(item) == (old @stock).get(item) + change.amount.get(item)
  }

  claim every size: Name {
    @stock.total(size) == (old @stock).total(size) + change.amount.total(size)
  }

  @stock.add_all(change.amount)

  // A late entry may have happened at any time, so it puts even an accepted count in doubt.
  edit count = @count else return
  if count.stage is :counting or change.is_late {
    count.overlaps.push(change)
  } else {
    count.note_unseen(change.other_shelf, change.amount)
  }
}

// The name is this shelf's own.
pub fn Shelf.amend(edit self, name: Name, amendment: Amendment) {
  claim if touches(amendment.was, name) { amendment.on(name).allows(old self, self) }
  claim every size: Name {
    @stock.total(size)
      == (old @stock).total(size)
        + if is_put_right(old self, amendment.entry, size) {
          0
        } else {
          amendment.difference(name).total(size)
        }
  }

  difference = correct_closes(edit @used_counts, amendment.entry, amendment.difference(name))
  if @used_counts.any(used => used.saw_all(amendment.entry)) { return }
  @stock.add_all(difference)
  if edit @count is some(count) { count.amend(name, amendment, difference) }
}

// Gives each size of a change in this entry to the first count that saw it. Returns what none saw.
fn correct_closes(edit counts: List<UsedCount>, entry: Int, change: Tally) -> Tally {
  claim counts.size == (old counts).size
  claim every at in 0..counts.size { takes_its_part(old counts, at, counts[at], entry, change) }
  claim is_unseen_part(result, old counts, entry, change)

  var rest = copy change
  for at in 0..counts.size {
    invariant counts.size == (old counts).size
    invariant every done in 0..at {
      takes_its_part(old counts, done, counts[done], entry, change)
    }

    invariant every left in at..counts.size { identical(counts[left], (old counts)[left]) }
    invariant is_unseen_part(rest, (old counts)[..at], entry, change)

    edit used = counts[at]
    if used.saw_all(entry) or used.rechecks.latest.any((_, recheck) => entry < recheck) {
      used.correction.add_all(rest.only(size => used.saw(entry, size)))
      rest = rest.only(size => not used.saw(entry, size))
    }
  }

  rest
}

spec fn takes_its_part(
  counts: [UsedCount],
  at: Int,
  now: UsedCount,
  entry: Int,
  change: Tally,
) -> Bool {
  counts.get(at) is some(was)
    and identical(now, UsedCount { ..was, correction: now.correction })
    and every item: Item {
      now.correction.get(item)
        == was.correction.get(item)
          + if is_first_to_see(counts, at, entry, item.size) { change.get(item) } else { 0 }
    }
}

spec fn is_unseen_part(part: Tally, counts: [UsedCount], entry: Int, change: Tally) -> Bool {
  (every item: Item {
    part.get(item)
      == if any used in counts { has_seen(used, entry, item.size) } { 0 } else { change.get(item) }
  })
    and every size: Name {
      part.total(size)
        == if any used in counts { has_seen(used, entry, size) } { 0 } else { change.total(size) }
    }
}

// It takes `again` to throw away a count that's accepted, or that someone may still be making.
pub fn Shelf.start(edit self, number: Int, again: Bool, at_terminal: Bool) {
  if not again and @count is some(count) {
    if count.is_accepted() { fail Refusal.already_counted(count.number) }
    if count.stage is :counting { fail Refusal.being_counted(count.number) }
  }

  @count = Count { number, stage: :counting, at_terminal, expected: @stock, overlaps: [] }
}

// A count that was finished before the crash stands.
pub fn Shelf.interrupt(edit self, crash: Crash) {
  if edit @count is some(count) and count.stage is :counting { count.stage = :interrupted(crash) }
}

pub fn Shelf.finish(edit self, number: Int, found: Tally) {
  edit count = @count_numbered(number) else fail Refusal.no_such_count(number)
  count.check_under_way()
  count.stage = :finished(found)
}

// Replaces all that a finished count found of the lots' sizes. They've just been counted, so the
// count now expects what the books have of them. Otherwise the close would repeat whatever has
// moved since the start.
pub fn Shelf.recheck(edit self, entry: Int, number: Int, lots: [Lot]) {
  claim succeeds == (old @count is some(was) and was.number == number and was.stage is :finished(_))
  claim if fails { identical(self, old self) }
  claim identical(self, Shelf { ..old self, count: @count })
  claim if succeeds {
    old @count is some(was)
      and @count is some(now)
      and identical(now, Count {
        ..was,
        stage: now.stage,
        expected: now.expected,
        moved_in: now.moved_in,
        rechecks: now.rechecks,
      })
      and was.stage is :finished(first)
      and now.stage is :finished(found)
      and (every item: Item {
        if names_size(lots, item.size) {
          found.get(item) == amount(lots, item) and now.expected.get(item) == @stock.get(item)
        } else {
          found.get(item) == first.get(item) and now.expected.get(item) == was.expected.get(item)
        }
      })
      and every size: Name {
        now.rechecks.latest.get(size)
          == if names_size(lots, size) { entry } else { was.rechecks.latest.get(size) }
      }
  }

  edit count = @count_numbered(number) else fail Refusal.no_such_count(number)
  :finished(found) = edit count.stage else fail Refusal.never_finished(number)
  sizes = lots.map(lot => lot.item.size)
  found.replace_sizes(sizes, Tally.of(lots))
  count.expected.replace_sizes(sizes, @stock)
  for _, edit gain in count.moved_in { gain.replace_sizes(sizes, Tally.new()) }
  for size in sizes { count.rechecks.latest[size] = entry }
}

// Settles a finished count, by saying which of its overlaps happened before the counter got to
// those diapers, and which after. Each has to be named once, so none is confirmed unseen.
pub fn Shelf.confirm(edit self, number: Int, before: [Int], after: [Int]) {
  claim succeeds == (old @count is some(was) and settles(was, number, before, after))
  claim if fails { identical(self, old self) }
  claim identical(self, Shelf { ..old self, count: @count })
  claim if succeeds {
    old @count is some(was)
      and @count is some(now)
      and was.number == number
      and now.number == number
      and now.at_terminal == was.at_terminal
      and identical(now.stage, was.stage)
      and identical(now.rechecks, was.rechecks)
      and now.overlaps.size == 0
      and (every entry: Int {
        now.came_before.has(entry) == (was.came_before.has(entry) or before.has(entry))
          and now.came_after.has(entry) == (was.came_after.has(entry) or after.has(entry))
      })
      and (every change in was.overlaps { before.has(change.entry) != after.has(change.entry) })
      and every item: Item {
        now.expected.get(item)
          == was.expected.get(item) + seen(was.overlaps, was.rechecks, before, item)
      }
  }

  edit count = @count_numbered(number) else fail Refusal.no_such_count(number)
  if count.stage is not :finished(_) or count.overlaps.is_empty() {
    fail Refusal.nothing_to_confirm(number)
  }

  entries = count.overlaps.map(change => change.entry)
  if not entries.all(entry => before.has(entry) != after.has(entry))
      or not (before + after).all(entry => entries.has(entry)) {
    fail Refusal.wrong_overlaps(entries)
  }

  count.came_before.extend(before)
  count.came_after.extend(after)
  spec was = count
  overlaps = replace(edit count.overlaps, [])
  for at, change in overlaps {
    invariant identical(count, Count {
      ..was,
      overlaps: count.overlaps,
      expected: count.expected,
      moved_in: count.moved_in,
    })

    invariant every item: Item {
      count.expected.get(item)
        == was.expected.get(item) + seen(overlaps[..at], was.rechecks, before, item)
    }

    in_doubt = count.rechecks.missed(change.entry, change.amount)
    if before.has(change.entry) {
      count.expected.add_all(in_doubt)
    } else {
      count.note_unseen(change.other_shelf, in_doubt)
    }
  }
}

// What closing will add to the stock. It's none unless the shelf has an accepted count.
pub fn Shelf.adjustment(self) -> Tally? {
  count = try @count
  found = try count.accepted_figures()
  found.minus(count.expected)
}

pub fn Shelf.close(edit self, entry: Int) {
  claim every size: Name {
    @stock.total(size) == (old @stock).total(size) + surplus(old self, size)
  }

  if @adjustment() is some(adjustment) and @count is some(count) {
    @stock.add_all(adjustment)
    @used_counts.push(UsedCount {
      close: entry,
      number: count.number,
      came_before: count.came_before,
      rechecks: count.rechecks,
    })
  }

  @count = none
}
