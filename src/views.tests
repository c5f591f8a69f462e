import ./goods { Item }
import ./samples { lots, name }

type Place = a | b

type Deed =
  | deliver_on_paper(Place)
  | start(Place)
  | finish(Place)
  | count(Place)
  | crash
  | close
  | enter_paper

// Each delivery is one diaper of a size of its own, so the books show if they have it twice.
data Delivery { shelf: Name, size: Name }

type Bank { books: Books = Books.new(), entries: Int = 0, delivered: List<Delivery> = [] }

// Returns the receipt, which is empty if the event was refused.
fn Bank.record(edit self, event: Event) -> Text {
  @entries += 1
  @books.apply(@entries, event) catch _ { return "" }
  receipt(@entries, event, @books)
}

fn Bank.start(edit self, shelf: Name) { _ = @record(:started(shelf, true, false)) }

fn Bank.finish(edit self, shelf: Name) {
  number = @books.shelves[shelf].count?.number else return
  here = @delivered.filter(delivery => delivery.shelf == shelf)
  _ = @record(:finished(shelf, number, here.flat_map(delivery => lots("{delivery.size}:1"))))
}

fn Bank.enter_late(edit self, delivery: Delivery) {
  Delivery { shelf, size } = copy delivery
  text =
    @record(:moved(Movement { action: :deliver, shelf, lots: lots("{size}:1"), is_late: true }))
  is_warned = text.contains("in the books twice")
  if @books.shelves[shelf].stock.get(Item { size, pack: 1 }) > 1 { expect is_warned }

  // Nothing can be there twice until a close has used a count of that shelf.
  if @books.closed.all((_, outcome) => outcome.unsettled.has(shelf)) { expect not is_warned }
}

test "a late entry never puts anything in the books twice without a warning" (deeds: List<Deed>) {
  var bank = Bank {}, entered = 0
  _ = bank.record(:shelves_added([name("A"), name("B")]))
  _ = bank.record(:begun)
  for at, deed in deeds + [:enter_paper] {
    match deed {
      :deliver_on_paper(place) =>
        bank.delivered.push(Delivery { shelf: name(place.name), size: name("{at}") })
      :start(place) => bank.start(name(place.name))
      :finish(place) => bank.finish(name(place.name))
      :count(place) => {
        bank.start(name(place.name))
        bank.finish(name(place.name))
      }
      :crash => _ = bank.record(:crashed(:restart))
      :close => {
        _ = bank.record(:closed(true))
        _ = bank.record(:begun)
      }
      :enter_paper => {
        for delivery in copy bank.delivered[entered..] { bank.enter_late(delivery) }
        entered = bank.delivered.size
      }
    }
  }
}
