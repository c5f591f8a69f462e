// What a stocktake found: shortages by size, and the cases that are probably on the wrong shelf.
import ./goods { Item }
import ./names { Name }
import ./tally { Tally }

// An accepted count.
pub data Finding { shelf: Name, expected: Tally, found: Tally }

pub fn Finding.adjustment(self) -> Tally { @found.minus(@expected) }

pub data Outcome { findings: List<Finding>, unsettled: List<Name> }

pub data SizeTotal { size: Name, expected: Int, found: Int }

// Adds up the accepted counts. A case that's on the wrong shelf cancels out, so it's no shortage.
pub fn Outcome.by_size(self) -> List<SizeTotal> {
  var all_expected = Tally.new(), all_found = Tally.new()
  for finding in @findings {
    all_expected.add_all(finding.expected)
    all_found.add_all(finding.found)
  }

  (expected, found) = (all_expected.by_size(), all_found.by_size())
  sizes = Set.of(expected.keys() + found.keys()).keys().sorted()
  sizes.map(size => SizeTotal {
    size,
    expected: expected.get(size) else 0,
    found: found.get(size) else 0,
  })
}

pub data Misplaced { item: Item, diapers: Int, missing_from: Name, found_on: Name }

// How many diapers of an item a shelf has too few of, or too many.
data Gap { shelf: Name, diapers: Int }
data Gaps { short: List<Gap> = [], over: List<Gap> = [] }

// Pairs the shelves that lack sealed cases with those that have extra ones of that size and pack.
pub fn Outcome.misplaced(self) -> List<Misplaced> {
  var by_item = Map<Item, Gaps>()
  for finding in @findings {
    adjustment = finding.adjustment()
    for item in adjustment.items().filter(item => item.is_case()) {
      diapers = adjustment.get(item)
      gap = Gap { shelf: finding.shelf, diapers: diapers.abs() }
      edit gaps = by_item.get_or_insert(item, Gaps {})
      if diapers < 0 { gaps.short.push(gap) } else { gaps.over.push(gap) }
    }
  }

  var pairs = List<Misplaced>()
  for item, edit gaps in by_item {
    // Two gaps of the same size are the likeliest pair, so they're matched first.
    pairs.append(gaps.pair_off(item, only_equal: true))
    pairs.append(gaps.pair_off(item, only_equal: false))
  }

  pairs.sorted_by(pair => pair.item)
}

fn Gaps.pair_off(edit self, item: Item, only_equal: Bool) -> List<Misplaced> {
  var pairs = List<Misplaced>()
  for edit short in @short {
    for edit over in @over {
      diapers = min(short.diapers, over.diapers)
      if diapers == 0 or (only_equal and short.diapers != over.diapers) { continue }
      pairs.push(Misplaced { item, diapers, missing_from: short.shelf, found_on: over.shelf })
      short.diapers -= diapers
      over.diapers -= diapers
    }
  }

  pairs
}
