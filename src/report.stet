// The report of a stocktake.
import unicode
import ./books { Books }
import ./names
import ./outcome { Misplaced, Outcome, SizeTotal }
import ./refusal { Refusal }

// Reports the stocktake that this entry closed, or else the open one, or else the last.
pub fn choose(books: Books, closed_by: Int?) -> Text {
  if closed_by is none and books.is_stocktake_open {
    return "The stocktake is still open, so nothing has been adjusted yet.\n{render(books.outcome())}"
  }

  entry = closed_by else books.closed.keys().last() else fail Refusal.no_stocktake
  outcome = books.closed.get(entry) else fail Refusal.not_a_close(entry)
  "The stocktake that #{entry} closed.\n{render(outcome)}{corrections(books, entry)}"
}

fn corrections(books: Books, close: Int) -> Text {
  outcome = books.corrected_outcome(close) else return ""
  "\nWith corrections since the close:\n{sizes(outcome)}{adjustments(outcome)}"
}

pub fn render(outcome: Outcome) -> Text {
  var text = sizes(outcome) + adjustments(outcome) + misplaced(outcome)
  if not outcome.unsettled.is_empty() {
    text.add("\nLeft out, with no accepted count: {names.join(outcome.unsettled)}\n")
  }

  text
}

fn sizes(outcome: Outcome) -> Text {
  var rows: List<List<Text>> = [["Size", "Expected", "Found", "Result"]]
  for total in outcome.by_size() {
    rows.push([
      "{total.size}",
      total.expected.with_commas(),
      total.found.with_commas(),
      balance(total),
    ])
  }

  section("Diapers by size", rows, [:left, :right, :right])
}

fn balance(total: SizeTotal) -> Text {
  gap = total.found - total.expected
  if gap == 0 {
    "even"
  } else {
    "{gap.abs().with_commas()} {if gap < 0 { "short" } else { "over" }}"
  }
}

fn adjustments(outcome: Outcome) -> Text {
  var rows: List<List<Text>> = [["Shelf", "Adjustment"]]
  for finding in outcome.findings {
    adjustment = finding.adjustment()
    if not adjustment.items().is_empty() { rows.push(["{finding.shelf}", "{adjustment}"]) }
  }

  section("Shelves that differ from the books", rows, [])
}

fn misplaced(outcome: Outcome) -> Text {
  cases = outcome.whereabouts(outcome.misplaced())
  pairs_section("Likely misplaced (if you carry them back, record a move)", cases.still_misplaced)
    + pairs_section("Likely misplaced, and carried back since", cases.carried_back)
}

fn pairs_section(title: Str, pairs: [Misplaced]) -> Text {
  var rows: List<List<Text>> = [["Cases", "Missing from", "Found on"]]
  for pair in pairs {
    rows.push([pair.item.describe(pair.diapers), "{pair.missing_from}", "{pair.found_on}"])
  }

  section(title, rows, [])
}

// The first row is the table's heading. With no others, the section is left out.
fn section(title: Str, rows: [List<Text>], alignments: [unicode.Align]) -> Text {
  if rows.size == 1 { "" } else { "\n{title}:\n{unicode.format_table(rows, alignments)}" }
}
