// The books of the whole diaper bank. They're rebuilt by applying the journal's events in order, so
// nothing here may read a clock or a file.
import ./amendment { Amendment }
import ./crash { Crash }
import ./goods { Lot }
import ./movement { Movement }
import ./names { Name }
import ./outcome { Finding, Outcome }
import ./promises {
  Step, adds_only_empty_shelves, amended, is_accepted, is_balanced, is_fresh, is_new, is_news,
  is_valid, keeps_movements, keeps_promises, keeps_records, lists_counts, names_size, reports_truly,
  shows, surplus, touches, undoes_no_movement,
}
import ./refusal { Refusal }
import ./shelf { Change, Count, Shelf }
import ./tally { Tally }

pub type Event =
  | shelves_added(List<Name>)
  | moved(Movement)
  | begun
  // A live count is one that the `count` command takes, from a terminal or from a pipe.
  | started(shelf: Name, again: Bool, is_live: Bool)
  | finished(shelf: Name, count: Int, found: List<Lot>)
  | confirmed(shelf: Name, count: Int, before: List<Int>, after: List<Int>)
  | crashed(Crash)
  | counter_gone(shelf: Name)
  // This one event makes every adjustment, so a crash can't leave some of them made.
  | closed(is_partial: Bool)
  | voided(entry: Int)
  | corrected(entry: Int, lots: List<Lot>)
  | rechecked(shelf: Name, count: Int, found: List<Lot>)

pub type Books {
  pub readonly shelves: Map<Name, Shelf> = Map(),
  pub readonly is_stocktake_open: Bool = false,
  // Past stocktakes, by the entry that closed each.
  pub readonly closed: Map<Int, Outcome> = Map(),
  pub readonly slips: Map<Name, Int> = Map(),  // The entry that recorded each slip.
  // The movements as they stand now, by the entry that recorded each. A voided one isn't here.
  pub readonly movements: Map<Int, Movement> = Map(),
  // The latest void or correction of each movement that's had one, by the movement's entry.
  pub readonly amendments: Map<Int, Amendment> = Map(),
}

pub fn Books.new() -> Books { Books {} }

// The diapers of one size in the whole building.
spec fn Books.total(self, size: Name) -> Int {
  @shelves.values().sum(shelf => shelf.stock.total(size))
}

spec fn Books.surplus_on(self, name: Name, size: Name) -> Int {
  if @shelves.get(name) is some(shelf) { surplus(shelf, size) } else { 0 }
}

// Applies the event in the journal's entry with this number.
pub fn Books.apply(edit self, entry: Int, event: Event) {
  // Opening a case or moving it never changes the number of diapers of any size.
  claim if event is :moved(movement) and movement.action is :open | :move(_) {
    every size: Name { @total(size) == (old self).total(size) }
  }

  // Nor does amending an opening, or a move that closes have put right at both ends or at neither.
  claim if event is :voided(original) | :corrected(original, _)
      and amended(old self, event) is some(wrong) {
    every size: Name {
      if is_balanced(old self, original, wrong, size) { @total(size) == (old self).total(size) }
    }
  }

  // What a close reports for a size is just what it does to the stock of that size.
  claim if succeeds and event is :closed(_) {
    @closed.get(entry) is some(outcome) and every size: Name {
      @total(size) == (old self).total(size) + outcome.surplus(size)
    }
  }

  claim if succeeds { keeps_promises(old self, self, entry, event) }
  claim if succeeds { reports_truly(old self, self, entry, event) }
  claim if succeeds { keeps_records(old self, self, entry, event) }
  claim if succeeds { keeps_movements(old self, self, entry, event) }
  claim adds_only_empty_shelves(old self, self, event)

  // Every valid event is taken, and any other changes nothing.
  claim succeeds == is_valid(old self, event)
  claim if fails { identical(self, old self) }

  // So repeating a void or a correction changes nothing.
  claim if succeeds and event is :voided(_) | :corrected(_, _) { not is_valid(self, event) }

  match event {
    :shelves_added(names) => @add_shelves(names)
    :moved(movement) => @record(entry, movement)
    :begun => {
      if @is_stocktake_open { fail Refusal.stocktake_open }
      @is_stocktake_open = true
    }
    :started(name, again, is_live) => {
      @check_countable(name)
      @shelves[name].start(entry, again, is_live)
    }
    :finished(name, count, found) => {
      @check_countable(name)
      @shelves[name].finish(count, Tally.of(found))
    }
    :confirmed(name, count, before, after) => {
      @check_countable(name)
      @shelves[name].confirm(count, before, after)
    }
    :crashed(crash) => @interrupt_all(entry, crash)
    :counter_gone(name) => {
      @check_countable(name)
      @shelves[name].interrupt(:counter_gone)
    }
    :closed(is_partial) => @close(entry, is_partial)
    :voided(original) => @void(entry, original)
    :corrected(original, lots) => @correct(entry, original, lots)
    :rechecked(name, count, found) => {
      @check_countable(name)
      @shelves[name].recheck(entry, count, found)
    }
  }
}

// Refuses a new recheck unless `after` is the latest movement of its sizes since they were counted.
// Nothing records when its counting began, so its figures may be from before that movement. This
// isn't a part of `apply`, since the rechecks that are in the journal stand.
pub fn Books.check_fresh(self, event: Event, after: Int?) {
  claim if is_valid(self, event) { succeeds == is_fresh(self, event, after) }
  claim if is_valid(self, event) and succeeds { undoes_no_movement(self, event, after) }

  // If there's no such finished count, `apply` says so.
  :rechecked(name, number, lots) = event else return
  count = @shelves.get(name)?.count_numbered(number) else return
  if count.stage is not :finished(_) { return }

  latest = @last_moved(name, count, lots)
  if after == latest { return }
  entry = latest else fail Refusal.nothing_moved
  fail Refusal.moved_since(entry, @movements[entry])
}

// The last entry to move any of the lots' sizes on this shelf since its count looked at that size.
fn Books.last_moved(self, name: Name, count: Count, lots: [Lot]) -> Int? {
  claim if result is some(latest) {
    @movements.get(latest) is some(movement) and is_news(latest, movement, name, count, lots)
  }

  claim every entry, movement in @movements {
    if is_news(entry, movement, name, count, lots) { result is some(latest) and entry <= latest }
  }

  sizes = Set.of(lots.map(lot => lot.item.size))
  prove every size: Name { sizes.has(size) == names_size(lots, size) }
  var latest: Int? = none
  for entry, movement in @movements {
    if movement.shelves().has(name)
        and movement.lots.any(
          lot => sizes.has(lot.item.size) and entry > count.sight.counted_at(lot.item.size)
        ) {
      latest = max(entry, latest else entry)
    }
  }

  latest
}

fn Books.add_shelves(edit self, names: [Name]) {
  claim succeeds == every name in names { not (old @shelves).has(name) }
  claim if fails { identical(self, old self) }
  claim every name, was in old @shelves { @shelves.get(name) is some(now) and identical(now, was) }
  claim every name, shelf in @shelves {
    (old @shelves).has(name) or (names.has(name) and is_new(shelf))
  }

  for name in names {
    if @shelves.has(name) { fail Refusal.shelf_exists(name) }
  }

  for name in names { @shelves[name] = Shelf.new() }
}

// A shelf may go below zero. The books are what's in doubt, and the diapers have left either way.
fn Books.record(edit self, entry: Int, movement: Movement) {
  claim succeeds == is_valid(old self, :moved(movement))
  claim if fails { identical(self, old self) }
  claim @shelves.keys() == (old @shelves).keys()
  claim if succeeds { keeps_promises(old self, self, entry, :moved(movement)) }
  claim if movement.action is :open | :move(_) {
    every size: Name { @total(size) == (old self).total(size) }
  }

  @check_shelf(movement.shelf)
  if movement.slip is some(slip) and @slips.get(slip) is some(earlier) {
    fail Refusal.slip_recorded(slip, earlier)
  }

  if movement.opens_loose_diapers() { fail Refusal.not_a_case }
  if movement.destination() is some(to) {
    @check_shelf(to)
    if to == movement.shelf { fail Refusal.same_shelf }
    @shelves[to].record(Change(entry, movement, to))
  }

  @shelves[movement.shelf].record(Change(entry, movement, movement.shelf))
  @movements[entry] = movement
  if movement.slip is some(slip) { @slips[slip] = entry }
}

fn Books.void(edit self, entry: Int, original: Int) {
  was = @movement(original)
  @amend(Amendment { entry: original, by: entry, was, now: none })
  _ = @movements.swap_remove(original)
  if was.slip is some(slip) { _ = @slips.swap_remove(slip) }
}

fn Books.correct(edit self, entry: Int, original: Int, lots: List<Lot>) {
  was = @movement(original)
  now = Movement { ..was, lots }
  if now.opens_loose_diapers() { fail Refusal.not_a_case }
  if Tally.of(lots).same_as(Tally.of(was.lots)) { fail Refusal.same_goods(original) }
  @amend(Amendment { entry: original, by: entry, was, now })
  @movements[original] = now
}

// The movement that this entry recorded, as it stands now.
fn Books.movement(self, entry: Int) -> Movement {
  if @movements.get(entry) is some(movement) { return movement }
  if @amendments.get(entry) is some(amendment) { fail Refusal.already_voided(entry, amendment.by) }
  fail Refusal.not_a_movement(entry)
}

fn Books.amend(edit self, amendment: Amendment) {
  claim identical(self, Books { ..old self, shelves: @shelves, amendments: @amendments })
  claim @shelves.keys() == (old @shelves).keys()
  claim every size: Name {
    if is_balanced(old self, amendment.entry, amendment.was, size) {
      @total(size) == (old self).total(size)
    }
  }

  claim every name, was in old @shelves {
    @shelves.get(name) is some(now)
      and if touches(amendment.was, name) {
        amendment.on(name).allows(was, now)
      } else {
        identical(now, was)
      }
  }

  // An opening keeps each size, and what one end of a move gains, the other loses.
  prove every size: Name {
    here = amendment.difference(amendment.was.shelf).total(size)
    match amendment.was.action {
      :deliver | :handout => true
      :open => here == 0
      :move(to) => here + amendment.difference(to).total(size) == 0
    }
  }

  @shelves[amendment.was.shelf].amend(amendment.was.shelf, amendment)
  if amendment.was.destination() is some(to) { @shelves[to].amend(to, amendment) }
  @amendments[amendment.entry] = amendment
}

fn Books.interrupt_all(edit self, entry: Int, crash: Crash) {
  claim keeps_promises(old self, self, entry, :crashed(crash))
  claim @shelves.keys() == (old @shelves).keys()

  for _, edit shelf in @shelves {
    invariant every other, was in old @shelves {
      @shelves.get(other) is some(now)
        and if _rest.has(other) {
          identical(now, was)
        } else {
          Step { name: other, was, now, entry, event: :crashed(crash) }.is_allowed()
        }
    }

    shelf.interrupt(crash)
  }
}

fn Books.close(edit self, entry: Int, is_partial: Bool) {
  claim if succeeds { keeps_promises(old self, self, entry, :closed(is_partial)) }
  claim if succeeds { reports_truly(old self, self, entry, :closed(is_partial)) }
  claim if succeeds {
    @closed.get(entry) is some(outcome) and every size: Name {
      @total(size) == (old self).total(size) + outcome.surplus(size)
    }
  }

  claim succeeds == is_valid(old self, :closed(is_partial))
  claim @shelves.keys() == (old @shelves).keys()

  if not @is_stocktake_open { fail Refusal.no_stocktake }
  outcome = @outcome()
  if not is_partial and not outcome.unsettled.is_empty() {
    fail Refusal.unsettled(outcome.unsettled)
  }

  for _, edit shelf in @shelves {
    invariant every other, was in old @shelves {
      @shelves.get(other) is some(now)
        and if _rest.has(other) {
          identical(now, was)
        } else {
          Step { name: other, was, now, entry, event: :closed(is_partial) }.is_allowed()
        }
    }

    invariant every size: Name {
      @total(size) + @shelves.values().sum(left => surplus(left, size))
        == (old self).total(size) + outcome.surplus(size)
    }

    shelf.close(entry)
  }

  @closed[entry] = outcome
  @is_stocktake_open = false
}

// What the open stocktake has found so far.
pub fn Books.outcome(self) -> Outcome {
  claim lists_counts(result, self)
  claim every size: Name {
    result.surplus(size) == @shelves.values().sum(shelf => surplus(shelf, size))
  }

  var outcome = Outcome { findings: [], unsettled: [] }
  names = @names()
  for at, name in names {
    invariant every other: Name {
      outcome.unsettled.has(other)
        == (names[..at].has(other)
          and @shelves.get(other) is some(shelf)
          and not is_accepted(shelf))
    }

    invariant every finding in outcome.findings {
      @shelves.get(finding.shelf) is some(shelf) and shows(finding, shelf)
    }

    invariant every other in names[..at] {
      outcome.unsettled.has(other) or any finding in outcome.findings { finding.shelf == other }
    }

    invariant every size: Name {
      outcome.surplus(size) == names[..at].sum(other => @surplus_on(other, size))
    }

    if @shelves[name].count is some(count) and count.accepted_figures() is some(found) {
      outcome.findings.push(Finding {
        shelf: name,
        expected: count.expected,
        found,
        moved_in: count.moved_in,
      })
    } else {
      outcome.unsettled.push(name)
    }
  }

  outcome
}

// What this close would have found with the movements as they stand now. It's none if each of its
// counts should still have expected just what it did.
pub fn Books.corrected_outcome(self, close: Int) -> Outcome? {
  var outcome = @closed[close], has_changed = false
  for edit finding in outcome.findings {
    used = @shelves[finding.shelf].used_counts.first_where(count => count.close == close)
      else panic("a close keeps each count that it uses")
    finding.expected.add_all(used.correction)
    if not used.correction.items().is_empty() { has_changed = true }
  }

  if has_changed { outcome } else { none }
}

// The last close that used a count of this shelf, and what it changed there.
pub fn Books.last_adjustment(self, name: Name) -> (Int, Tally)? {
  for entry in @closed.keys().reversed() {
    if @closed[entry].findings.first_where(finding => finding.shelf == name) is some(finding) {
      return (entry, finding.adjustment())
    }
  }

  none
}

pub fn Books.names(self) -> List<Name> {
  claim is_permutation(result, @shelves.keys())
  claim every name: Name { result.has(name) == @shelves.has(name) }

  @shelves.keys().sorted()
}

fn Books.check_shelf(self, name: Name) {
  if not @shelves.has(name) { fail Refusal.unknown_shelf(name) }
}

fn Books.check_countable(self, name: Name) {
  if not @is_stocktake_open { fail Refusal.no_stocktake }
  @check_shelf(name)
}
