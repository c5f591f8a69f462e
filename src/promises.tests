// Plays the model of the building against the books.
import ./building { Happening, below_zero, busy_day, cues_for, squeezed }
import ./report
import ./views

fn play(day: [Happening]) {
  var books = Books.new(), receipt = ""
  for cue in cues_for(day) {
    match cue {
      :record(entry, event) => {
        books.apply(entry, event)
        receipt = views.receipt(entry, event, books)
      }
      :hear(warnings) => expect below_zero(receipt) == warnings
      :refuse(event) => expect books.apply(0, event) fails _
      :tear(_) => books.apply(0, :crashed(:torn_write))
      :restart => books.apply(0, :crashed(:restart))
      :stop_counter(shelf) => books.apply(0, :counter_gone(shelf))
      :see(stock, findings) => {
        expect squeezed(views.stock(books)) == stock
        expect squeezed(report.choose(books, none)) == findings
      }
    }
  }
}

test "the stock and the report match the shelves, but for what no accepted count saw" (
  day: List<Happening>,
) {
  play(day)
}

test "even on a busy day" { play(busy_day) }
