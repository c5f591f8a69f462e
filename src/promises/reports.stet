// What a close reports.
part of promises

// A close files a report of just what it did to each shelf. Nothing else changes the reports.
pub spec fn reports_truly(before: Books, after: Books, entry: Int, event: Event) -> Bool {
  if event is not :closed(_) { return identical(after.closed, before.closed) }
  outcome = after.closed.get(entry) else return false
  lists_counts(outcome, before) and every other: Int {
    other == entry or identical(after.closed.get(other), before.closed.get(other))
  }
}

// Whether the outcome has the figures of every accepted count, and names the other shelves.
pub spec fn lists_counts(outcome: Outcome, books: Books) -> Bool {
  (every finding in outcome.findings {
    books.shelves.get(finding.shelf) is some(shelf) and shows(finding, shelf)
  })
    and (every name, shelf in books.shelves {
      if is_accepted(shelf) {
        any finding in outcome.findings { finding.shelf == name }
      }
    })
    and every name: Name {
      outcome.unsettled.has(name)
        == (books.shelves.get(name) is some(shelf) and not is_accepted(shelf))
    }
}

pub spec fn shows(finding: Finding, shelf: Shelf) -> Bool {
  is_accepted(shelf)
    and shelf.count is some(count)
    and count.stage is :finished(found)
    and identical(finding.found, found)
    and identical(finding.expected, count.expected)
}

// How many more diapers of a size the shelf's accepted count found than it expected.
pub spec fn surplus(shelf: Shelf, size: Name) -> Int {
  if is_accepted(shelf) and shelf.count is some(count) and count.stage is :finished(found) {
    found.total(size) - count.expected.total(size)
  } else {
    0
  }
}
