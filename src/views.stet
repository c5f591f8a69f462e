// What the commands print.
import unicode
import zone { Zone }
import ./amendment { Amendment }
import ./books { Books, Event }
import ./journal { Entry }
import ./movement { Movement }
import ./names { Name }
import ./report
import ./shelf { Shelf }
import ./tally { Tally }

// The books have to have taken the event.
fn describe(event: Event, books: Books) -> Text {
  match event {
    :shelves_added(shelves) => "added {names.join(shelves)}"
    :moved(movement) => "{movement}"
    :begun => "began a stocktake"
    :started(shelf, _, _) => "started counting {shelf}"
    :finished(shelf, count, found) => "finished count {count} of {shelf}: {Tally.of(found)}"
    :rechecked(shelf, count, found) => "rechecked count {count} of {shelf}: {Tally.of(found)}"
    :confirmed(shelf, count, before, after) => {
      answers = before.map(entry => "#{entry} came before it")
        + after.map(entry => "#{entry} came after it")
      "confirmed count {count} of {shelf}: {answers.join(", ")}"
    }
    :crashed(crash) => "noticed that {crash.cause}"
    :counter_gone(shelf) => "noticed that the terminal counting {shelf} had stopped"
    :closed(_) => "closed the stocktake"
    :voided(original) => "voided #{original}: {books.amendments[original].was}"
    :corrected(original, lots) => {
      movement = Movement { ..books.amendments[original].was, lots }
      "corrected #{original} to: {movement}"
    }
  }
}

// Says what has just been recorded, and what follows from it in these books.
pub fn receipt(number: Int, event: Event, books: Books) -> Text {
  advice = match event {
    :shelves_added(_) | :begun | :crashed(_) | :counter_gone(_) => ""
    :moved(movement) => count_warnings(books, movement)
      + below_zero_warnings(books, movement.shelf, movement.change())
    :started(name, _, _) => "When you've counted it: finish {name} {number} GOODS...\n"
    :finished(name, _, _) | :rechecked(name, _, _) | :confirmed(name, _, _, _) =>
      verdict(books, name)
    :closed(_) => report.render(books.closed[number])
    :voided(original) | :corrected(original, _) => consequences(books, books.amendments[original])
  }

  "#{number} {describe(event, books)}\n{advice}"
}

// What to say of an event to someone who's still making the count of this shelf.
pub fn announcement(number: Int, event: Event, books: Books, shelf: Name, count: Int) -> Text? {
  match event {
    :moved(movement) if movement.shelves().has(shelf) =>
      "#{number} {movement}. Note whether you've counted those yet.\n"
    :voided(original) | :corrected(original, _)
      if original > count and books.amendments[original].was.shelves().has(shelf) =>
        "#{number} {describe(event, books)}\n"
    else => none
  }
}

pub fn log(entries: [Entry], books: Books, local: Zone) -> Text {
  var text = ""
  for entry in entries {
    time = local.format("%Y-%m-%d %H:%M", entry.at)
    for event in entry.events {
      mark = if event is :moved(_) { amendment_mark(books, entry.number) } else { "" }
      text.add("{time} #{entry.number} {describe(event, books)}{mark}\n")
    }
  }

  text
}

fn amendment_mark(books: Books, entry: Int) -> Text {
  amendment = books.amendments.get(entry) else return ""
  " ({if amendment.now is none { "voided" } else { "corrected" }} by #{amendment.by})"
}

// What a void or a correction has done to each of the movement's shelves.
fn consequences(books: Books, amendment: Amendment) -> Text {
  var text = "", warnings = ""
  for name in amendment.was.shelves() {
    shelf = books.shelves[name]
    difference = amendment.difference(name)
    text.add(already_right(shelf, name, amendment.entry, difference.by_size().keys()))
    gain = shelf.unseen_by_closes(amendment.entry, difference)
    if gain.items().is_empty() { continue }
    if shelf.count is some(count) and count.stage is :finished(_) { text.add(verdict(books, name)) }
    warnings.add(below_zero_warnings(books, name, gain))
  }

  text + warnings
}

// Names the closes whose counts saw these sizes of the movement in this entry. Only a recheck can
// set one size apart from the others.
fn already_right(shelf: Shelf, name: Name, entry: Int, sizes: [Name]) -> Text {
  var text = ""
  for size in sizes {
    close = shelf.put_right_by(entry, size) else continue
    if sizes.all(other => shelf.put_right_by(entry, other) == close) {
      return "The stocktake that #{close} closed has already put {name} right.\n"
    }

    text.add("The stocktake that #{close} closed has already put size {size} on {name} right.\n")
  }

  text
}

fn count_warnings(books: Books, movement: Movement) -> Text {
  var text = ""
  for name in movement.shelves() {
    // A count in the open stocktake would mend this, but only if the close gets to use it.
    if movement.is_late and books.last_adjustment(name) is some((close, adjustment)) {
      text.add(
        "The stocktake that #{close} closed counted {name}, and adjusted it by {adjustment}. "
      )
      text.add("If this movement came before that count, ")
      text.add("it's now in the books twice, and {name} needs another.\n")
    }

    shelf = books.shelves[name]
    if shelf.count is some(count) and count.stage is :counting {
      text.add("{name} is being counted. Tell the counter about this.\n")
    } else if movement.is_late and shelf.count is not none {
      text.add(verdict(books, name))
    }
  }

  text
}

// A shelf that has an accepted count is judged by what the close would leave there.
fn below_zero_warnings(books: Books, name: Name, change: Tally) -> Text {
  shelf = books.shelves[name]
  adjustment = shelf.adjustment()
  var text = ""
  for item in change.items() {
    left = shelf.stock.get(item) + (adjustment?.get(item) else 0)
    if change.get(item) < 0 and left < 0 {
      text.add(
        if adjustment is none {
          "The books now show {item.describe(left)} on {name}. "
        } else {
          "With its count, {name} would hold {item.describe(left)}. "
        }
      )

      text.add("Is a delivery, a move or an opened case missing?\n")
    }
  }

  text
}

// How a shelf's count stands, in one line. What it should hold isn't shown until it's been counted.
fn standing(shelf: Shelf) -> Text {
  count = shelf.count else return "not counted"
  if shelf.adjustment() is some(adjustment) {
    return if adjustment.items().is_empty() {
      "accepted, and agrees with the books"
    } else {
      "accepted, with an adjustment of {adjustment}"
    }
  }

  match count.stage {
    :counting => "being counted"
    :interrupted(crash) => "needs a recount, since {crash.cause}"
    :finished(_) => "needs a recount, since a movement overlaps it"
  }
}

fn verdict(books: Books, name: Name) -> Text {
  "{name}: {standing(books.shelves[name])}.\n{next_steps(books, name)}"
}

// What to do about a finished count that isn't accepted.
fn next_steps(books: Books, name: Name) -> Text {
  count = books.shelves[name].count else return ""
  if count.stage is not :finished(_) or count.is_accepted() { return "" }
  var text = ""
  for change in count.overlaps {
    text.add("  #{change.entry} {books.movements[change.entry]}\n")
  }

  text.add("To recount: start {name}\n")
  text.add("Or, if you're sure whether each came before or after you counted those diapers:\n")
  choices = count.overlaps.map(change => "--before/--after {change.entry}").join(" ")
  text + "  confirm {name} {count.number()} {choices}\n"
}

pub fn status(books: Books) -> Text {
  if not books.is_stocktake_open { return "No stocktake is open.\n" }
  var rows: List<List<Text>> = [["Shelf", "Count", "Status"]], doubts = ""
  for name in books.names() {
    shelf = books.shelves[name]
    number = shelf.count.map(count => "{count.number()}") else "-"
    rows.push(["{name}", number, standing(shelf)])
    steps = next_steps(books, name)
    if not steps.is_empty() { doubts.add("\nThe count of {name} overlaps:\n{steps}") }
  }

  unicode.format_table(rows, []) + doubts
}

pub fn stock(books: Books) -> Text {
  var shelves: List<List<Text>> = [["Shelf", "Holds"]], all = Tally.new()
  for name in books.names() {
    held = books.shelves[name].stock
    shelves.push(["{name}", "{held}"])
    all.add_all(held)
  }

  var sizes: List<List<Text>> = [["Size", "Diapers"]]
  for size, diapers in all.by_size() { sizes.push(["{size}", diapers.with_commas()]) }
  "{unicode.format_table(shelves, [])}\n{unicode.format_table(sizes, [:left, :right])}"
}
