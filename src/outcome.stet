// What a stocktake found: shortages by size, and the cases that are probably on the wrong shelf.
import ./goods { Item }
import ./names { Name }
import ./tally { Tally }

// An accepted count.
pub data Finding {
  shelf: Name,
  expected: Tally,
  found: Tally,
  // The net gain from each other shelf, by the moves that the counter didn't see.
  moved_in: Map<Name, Tally> = Map(),
}

pub fn Finding.adjustment(self) -> Tally { @found.minus(@expected) }

pub data Outcome { findings: List<Finding>, unsettled: List<Name> }

pub data SizeTotal { size: Name, expected: Int, found: Int }

// How many more diapers of a size were found than expected. A shortage is negative.
pub spec fn Outcome.surplus(self, size: Name) -> Int {
  @findings.sum(finding => finding.found.total(size) - finding.expected.total(size))
}

// Adds up the accepted counts. A case that's on the wrong shelf cancels out, so it's no shortage.
pub fn Outcome.by_size(self) -> List<SizeTotal> {
  claim every row in result {
    row.expected == @findings.sum(finding => finding.expected.total(row.size))
      and row.found == @findings.sum(finding => finding.found.total(row.size))
      and row.found - row.expected == @surplus(row.size)
  }

  // No size is listed twice, and none that's short or over is left out.
  claim every j in 0..result.size {
    every i in 0..j { result[i].size != result[j].size }
  }

  claim every size: Name {
    @surplus(size) == 0 or any row in result { row.size == size }
  }

  var all_expected = Tally.new(), all_found = Tally.new()
  for at, finding in @findings {
    invariant every size: Name {
      all_expected.total(size) == @findings[..at].sum(done => done.expected.total(size))
        and all_found.total(size) == @findings[..at].sum(done => done.found.total(size))
    }

    all_expected.add_all(finding.expected)
    all_found.add_all(finding.found)
  }

  (expected, found) = (all_expected.by_size(), all_found.by_size())
  sizes = Set.of(expected.keys() + found.keys()).keys().sorted()
  prove every size: Name {
    (found.get(size) else 0) - (expected.get(size) else 0) == @surplus(size)
  }

  prove every size: Name { sizes.has(size) == (expected.has(size) or found.has(size)) }
  prove every j in 0..sizes.size {
    every i in 0..j { sizes[i] != sizes[j] }
  }

  sizes.map(size => SizeTotal {
    size,
    expected: expected.get(size) else 0,
    found: found.get(size) else 0,
  })
}

pub data Misplaced { item: Item, diapers: Int, missing_from: Name, found_on: Name }
  where diapers > 0

// How many diapers of an item a shelf has too few of, or too many.
data Gap { shelf: Name, diapers: Int } where diapers >= 0
data Gaps { short: List<Gap> = [], over: List<Gap> = [] }

spec fn called_found(pairs: [Misplaced], item: Item, shelf: Name) -> Int {
  pairs.sum(pair => if pair.item == item and pair.found_on == shelf { pair.diapers } else { 0 })
}

spec fn really_found(findings: [Finding], item: Item, shelf: Name) -> Int {
  findings.sum(finding => if finding.shelf == shelf { max(finding.found.get(item), 0) } else { 0 })
}

spec fn left_on(gaps: [Gap], shelf: Name) -> Int {
  gaps.sum(gap => if gap.shelf == shelf { gap.diapers } else { 0 })
}

// The extra diapers on a shelf that haven't been paired yet.
spec fn spare(gaps: Gaps?, shelf: Name) -> Int {
  if gaps is some(these) { left_on(these.over, shelf) } else { 0 }
}

// Pairs the shelves that lack sealed cases with those that have extra ones of that size and pack.
pub fn Outcome.misplaced(self) -> List<Misplaced> {
  // Nobody is sent to a shelf for more cases than its count found there.
  claim every item: Item {
    every shelf: Name {
      called_found(result, item, shelf) <= really_found(@findings, item, shelf)
    }
  }

  var by_item = Map<Item, Gaps>()
  for at, finding in @findings {
    invariant every kind: Item {
      every shelf: Name {
        spare(by_item.get(kind), shelf) <= really_found(@findings[..at], kind, shelf)
      }
    }

    adjustment = finding.adjustment()
    cases = adjustment.items().filter(item => item.is_case())
    for done, item in cases {
      invariant every kind: Item {
        every shelf: Name {
          spare(by_item.get(kind), shelf)
            <= really_found(@findings[..at], kind, shelf)
              + if shelf == finding.shelf and cases[..done].has(kind) {
                max(finding.found.get(kind), 0)
              } else {
                0
              }
        }
      }

      prove not cases[..done].has(item)
      diapers = adjustment.get(item)
      edit gaps = by_item.get_or_insert(item, Gaps {})
      if diapers < 0 {
        gaps.short.push(Gap { shelf: finding.shelf, diapers: -diapers })
      }

      // Where the books were below zero, some of a surplus isn't there to be carried anywhere.
      extra = min(diapers, finding.found.get(item))
      if extra > 0 { gaps.over.push(Gap { shelf: finding.shelf, diapers: extra }) }
    }
  }

  var pairs = List<Misplaced>()
  for item, edit gaps in by_item {
    invariant every kind: Item {
      every shelf: Name {
        called_found(pairs, kind, shelf) + spare(by_item.get(kind), shelf)
          <= really_found(@findings, kind, shelf)
      }
    }

    // Two gaps of the same size are the likeliest pair, so they're matched first.
    pairs.append(gaps.pair_off(item, only_equal: true))
    pairs.append(gaps.pair_off(item, only_equal: false))
  }

  prove every item: Item {
    every shelf: Name { spare(by_item.get(item), shelf) >= 0 }
  }

  prove every item: Item {
    every shelf: Name {
      called_found(pairs, item, shelf) <= really_found(@findings, item, shelf)
    }
  }

  pairs.sorted_by(pair => pair.item)
}

fn Gaps.pair_off(edit self, item: Item, only_equal: Bool) -> List<Misplaced> {
  claim every kind: Item {
    every shelf: Name {
      called_found(result, kind, shelf)
        == if kind == item { left_on(old @over, shelf) - left_on(@over, shelf) } else { 0 }
    }
  }

  var pairs = List<Misplaced>()
  for edit short in @short {
    for edit over in @over {
      diapers = min(short.diapers, over.diapers)
      if diapers == 0 or (only_equal and short.diapers != over.diapers) { continue }
      pairs.push(Misplaced { item, diapers, missing_from: short.shelf, found_on: over.shelf })
      short.diapers -= diapers
      over.diapers -= diapers
    }
  }

  pairs
}

pub data Whereabouts { still_misplaced: List<Misplaced> = [], carried_back: List<Misplaced> = [] }

spec fn listed(rows: [Misplaced], item: Item, missing_from: Name, found_on: Name) -> Int {
  rows.sum(
    row => if row.item == item and row.missing_from == missing_from and row.found_on == found_on {
      row.diapers
    } else {
      0
    }
  )
}

// Sets apart the cases of these pairs that have been carried back since they were found.
pub fn Outcome.whereabouts(self, pairs: [Misplaced]) -> Whereabouts {
  // No case is dropped, made up or listed twice.
  claim every item: Item {
    every from: Name {
      every on: Name {
        listed(result.still_misplaced, item, from, on) + listed(result.carried_back, item, from, on)
          == listed(pairs, item, from, on)
      }
    }
  }

  var cases = Whereabouts {}
  for pair in pairs {
    back = @moved_back(pair).clamp(0, pair.diapers)
    if back < pair.diapers {
      cases.still_misplaced.push(Misplaced { ..pair, diapers: pair.diapers - back })
    }

    if back > 0 { cases.carried_back.push(Misplaced { ..pair, diapers: back }) }
  }

  cases
}

// This is negative if more have gone the other way.
fn Outcome.moved_back(self, pair: Misplaced) -> Int {
  finder = @findings.first_where(finding => finding.shelf == pair.found_on)
    else panic("only shelves with findings are paired")
  if finder.moved_in.get(pair.missing_from) is some(gain) { -gain.get(pair.item) } else { 0 }
}
