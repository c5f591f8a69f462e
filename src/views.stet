// What the commands print.
import unicode
import zone { Zone }
import ./books { Books, Event }
import ./journal { Entry }
import ./movement { Movement }
import ./names
import ./tally { Tally }

fn describe(event: Event) -> Text {
  match event {
    :shelves_added(shelves) => "added {names.join(shelves)}"
    :moved(movement) => "{movement}"
    :begun => "began a stocktake"
    :started(shelf, _) => "started counting {shelf}"
    :finished(shelf, count, found) => "finished count {count} of {shelf}: {Tally.of(found)}"
    :closed(_) => "closed the stocktake"
  }
}

pub fn receipt(number: Int, event: Event) -> Text { "#{number} {describe(event)}\n" }

pub fn log_line(entry: Entry, local: Zone) -> Text {
  "{local.format("%Y-%m-%d %H:%M", entry.at)} {receipt(entry.number, entry.event)}"
}

// What the volunteer should know about a movement that has just been recorded.
pub fn movement_warnings(books: Books, movement: Movement) -> Text {
  held = books.shelves[movement.shelf].stock
  change = movement.change()
  var text = ""
  for item in change.items() {
    if change.get(item) < 0 and held.get(item) < 0 {
      text.add("The books now show {item.describe(held.get(item))} on {movement.shelf}. ")
      text.add("Is a delivery, a move or an opened case missing?\n")
    }
  }

  text
}

pub fn stock(books: Books) -> Text {
  var shelves: List<List<Text>> = [["Shelf", "Holds"]], all = Tally.new()
  for name in books.names() {
    held = books.shelves[name].stock
    shelves.push(["{name}", "{held}"])
    all.add_all(held)
  }

  var sizes: List<List<Text>> = [["Size", "Diapers"]]
  for size, diapers in all.by_size() { sizes.push(["{size}", diapers.with_commas()]) }
  "{unicode.format_table(shelves, [])}\n{unicode.format_table(sizes, [:left, :right])}"
}
