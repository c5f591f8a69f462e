import ./samples { lots, name }

fn finding(shelf: Str, expected: Str, found: Str) -> Finding {
  Finding { shelf: name(shelf), expected: Tally.of(lots(expected)), found: Tally.of(lots(found)) }
}

fn hints(findings: List<Finding>) -> List<Text> {
  Outcome { findings, unsettled: [] }.misplaced()
    .map(pair => "{pair.item.describe(pair.diapers)} {pair.missing_from} {pair.found_on}")
}

test "a misplaced case, or one that was opened without a record, isn't a shortage" {
  findings: List<Finding> = [
    finding("A", "4:3x120 3:9", "4:1x120 4:120"),
    finding("B", "", "4:1x120 N:2"),
  ]
  expect Outcome { findings, unsettled: [] }.by_size() == [
    SizeTotal { size: name("3"), expected: 9, found: 0 },
    SizeTotal { size: name("4"), expected: 360, found: 360 },
    SizeTotal { size: name("N"), expected: 0, found: 2 },
  ]
  expect hints(findings) == ["4:1x120 A B"]
}

test "only sealed cases of the same size and pack are paired" {
  expect hints([finding("A", "4:1x120 4:30", ""), finding("B", "", "4:1x100 3:1x120 4:30")]) == []
}

test "equal gaps are paired first" {
  expect hints([
    finding("A", "4:2x120", ""),
    finding("B", "4:1x120", ""),
    finding("C", "", "4:1x120"),
    finding("D", "", "4:2x120"),
  ]) == ["4:2x120 A D", "4:1x120 B C"]
}

test "the pairs explain all that they can, and no more than any shelf's gap" (cases: List<i8>) {
  item = Item { size: name("4"), pack: 10 }
  var findings = List<Finding>(), left = Map<Name, Int>()
  for at, gap in cases {
    findings.push(finding("S{at}", "4:200x10", "4:{200 + Int(gap)}x10"))
    left[name("S{at}")] = Int(gap) * 10
  }

  outcome = Outcome { findings, unsettled: [] }
  for pair in outcome.misplaced() {
    left[pair.missing_from] += pair.diapers
    left[pair.found_on] -= pair.diapers
    expect pair.item == item and pair.diapers > 0
    expect left[pair.missing_from] <= 0 and left[pair.found_on] >= 0
  }

  expect left.values().all(gap => gap >= 0) or left.values().all(gap => gap <= 0)
}

type Cases = Int where 0 <= it <= 4

// The books have what was delivered less what was handed out, which may be below zero.
data Stack { delivered: Cases, handed_out: Cases, found: Cases }

test "the pairs use all the extra cases that were really found, and no others" (
  stacks: List<Stack>,
) {
  item = Item { size: name("4"), pack: 10 }
  var findings = List<Finding>(), lacking = 0, spare = Map<Name, Int>()
  for at, stack in stacks {
    var count = finding("S{at}", "", "4:7 4:3x12")
    in_books = stack.delivered - stack.handed_out
    count.expected.add(item, in_books * 10)
    count.found.add(item, stack.found * 10)
    lacking += max(in_books - stack.found, 0)
    spare[count.shelf] = max(stack.found - max(in_books, 0), 0)
    findings.push(count)
  }

  pairs = Outcome { findings, unsettled: [] }.misplaced()
  for shelf, cases in spare {
    expect pairs.sum(pair => if pair.found_on == shelf { pair.diapers } else { 0 }) <= cases * 10
  }

  expect pairs.sum(pair => pair.diapers) == min(lacking, spare.values().sum()) * 10
}
