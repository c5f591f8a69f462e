import ./bank { Bank }
import ./goods { Item }
import ./samples { lots, movement_of, name }

type Place = a | b

type Deed =
  | deliver_on_paper(Place)
  | start(Place)
  | finish(Place)
  | count(Place)
  | crash
  | close
  | enter_paper

// Each delivery is one diaper of a size of its own, so the books show if they have it twice.
data Delivery { shelf: Name, size: Name }

// Finishes the shelf's count, if it's under way, with all that has really been delivered there.
fn finish(edit bank: Bank, shelf: Name, delivered: [Delivery]) {
  number = bank.books.shelves[shelf].count?.number() else return
  found = delivered
    .filter(delivery => delivery.shelf == shelf)
    .flat_map(delivery => lots("{delivery.size}:1"))
  _ = bank.try_record(:finished(shelf, number, found))
}

fn enter_late(edit bank: Bank, delivery: Delivery) {
  Delivery { shelf, size } = copy delivery
  bank.record(:moved(movement_of(:deliver, "{shelf}", "{size}:1", is_late: true)))
  is_warned = bank.receipt().contains("in the books twice")
  if bank.books.shelves[shelf].stock.get(Item { size, pack: 1 }) > 1 { expect is_warned }

  // Nothing can be there twice until a close has used a count of that shelf.
  if bank.books.closed.all((_, outcome) => outcome.unsettled.has(shelf)) { expect not is_warned }
}

test "a late entry never puts anything in the books twice without a warning" (deeds: List<Deed>) {
  var bank = Bank(["A", "B"]), delivered = List<Delivery>(), entered = 0
  bank.record(:begun)
  for at, deed in deeds + [:enter_paper] {
    match deed {
      :deliver_on_paper(place) =>
        delivered.push(Delivery { shelf: name(place.name), size: name("{at}") })
      :start(place) => _ = bank.recount(name(place.name))
      :finish(place) => finish(edit bank, name(place.name), delivered)
      :count(place) => {
        _ = bank.recount(name(place.name))
        finish(edit bank, name(place.name), delivered)
      }
      :crash => bank.record(:crashed(:restart))
      :close => _ = bank.close_and_begin()
      :enter_paper => {
        for delivery in delivered[entered..] { enter_late(edit bank, delivery) }
        entered = delivered.size
      }
    }
  }
}
