// Compares books that have been amended with books in which every movement was right at first.
import ./bank { Bank }
import ./books { Books, Event }
import ./building { Job, Place }
import ./goods { Lot }
import ./movement { Action }
import ./report
import ./samples { Few, lots, movement_of, name }
import ./views

table Load | goods: Str {
  case     | "4:1x10"
  cases    | "4:2x10 3:1x12"
  loose    | "4:10"
  mixed    | "4:1x10 3:5"
}

// Unlike those in the model of the building, these volunteers may say anything at any time.
type Deed =
  | enter(Place, Job, Load, is_late: Bool)
  | void(back: Few)  // 1 is the latest movement.
  | correct(back: Few, Load)
  | start(Place)
  | settle(Place, found: Load, came_before: List<Few>)
  | recheck(Place, found: Load)
  | crash
  | close

// The bank, and what has to be remembered to go through its history again.
type Trial {
  bank: Bank,
  entered: List<Int> = [],
  goods: Map<Int, List<Lot>> = Map(),  // What each movement had, unless it's been voided.
  reports: Map<Int, Text> = Map(),     // As each close first gave it.
}

fn Trial.enter(edit self, place: Place, job: Job, load: Load, is_late: Bool) {
  action: Action = match job {
    :deliver => :deliver
    :handout => :handout
    :open => :open
    :move => :move(name(if place == :left { "right" } else { "left" }))
  }

  if @bank.try_record(:moved(movement_of(action, place.name, load.goods, is_late))) {
    @entered.push(@bank.last_entry())
    @goods[@bank.last_entry()] = lots(load.goods)
  }
}

fn Trial.amend(edit self, back: Few, load: Load?) {
  entry = @entered.get(@entered.size - back) else return
  event: Event = if load is some(now) { :corrected(entry, lots(now.goods)) } else { :voided(entry) }
  before = copy @bank.books
  if not @bank.try_record(event) { return }
  if load is some(now) { @goods[entry] = lots(now.goods) } else { _ = @goods.swap_remove(entry) }
  for shelf, was in before.shelves {
    expect @bank.books.shelves[shelf].count?.stage == was.count?.stage
  }

  once = copy @bank.books
  expect not @bank.try_record(event) and @bank.books == once
}

fn Trial.settle(edit self, shelf: Name, found: Load, came_before: [Few]) {
  if @bank.books.shelves[shelf].count is none { _ = @bank.recount(shelf) }
  count = @bank.books.shelves[shelf].count else panic("a count has been started")
  _ = @bank.try_record(:finished(shelf, count.number(), lots(found.goods)))

  // Nobody can confirm a count that a crash has interrupted, though these volunteers try to.
  _ = @bank.confirm_all(shelf, entry => came_before.any(few => few == entry % 4 + 1)) catch _ {}
}

fn Trial.recheck(edit self, shelf: Name, found: Load) {
  count = @bank.books.shelves[shelf].count else return
  is_finished = count.stage is :finished(_)
  expect @bank.try_record(:rechecked(shelf, count.number(), lots(found.goods))) == is_finished
}

fn Trial.close(edit self) {
  entry = @bank.close_and_begin()
  @reports[entry] = report.choose(@bank.books, entry)
}

// Goes through the history again, with the right goods, the same counts and their last answers.
fn Trial.with_hindsight(self) -> Books {
  var books = Books.new(), came_before = Map<(Name, Int), Bool>()
  for entry, event in @bank.journal {
    match event {
      :voided(_) | :corrected(_, _) => {}
      :moved(movement) => if @goods.get(entry) is some(goods) {
        books.apply(entry, :moved(Movement { ..movement, lots: goods }))
      }
      :confirmed(shelf, _, before, after) => for overlap in before + after {
        came_before[(shelf, overlap)] = before.has(overlap)
      }
      :closed(_) => {
        // A count that was left out may be acceptable now, so it's thrown away.
        for shelf in @bank.books.closed[entry].unsettled {
          books.apply(entry, :started(shelf, true, false))
        }

        for shelf in books.names() {
          count = books.shelves[shelf].count else panic("every shelf has a count by now")
          before = count.overlaps.map(change => change.entry).filter(at => came_before[(shelf, at)])
          after = count.overlaps.map(change => change.entry).filter(at => not before.has(at))
          if count.overlaps.size > 0 {
            books.apply(entry, :confirmed(shelf, count.number(), before, after))
          }
        }

        books.apply(entry, event)
      }
      else => books.apply(entry, event)
    }
  }

  books
}

fn expectations(books: Books, close: Int) -> List<Text> {
  books.closed[close].findings.map(finding => "{finding.expected}")
}

fn Trial.check(self) {
  right = @with_hindsight()
  expect views.stock(@bank.books) == views.stock(right)
  for close, first in @reports {
    text = report.render(right.closed[close])
    tables = text[..text.find_bytes("\nLikely") else text.find_bytes("\nLeft out") else text.size]
    expect report.choose(@bank.books, close)
      == if expectations(right, close) == expectations(@bank.books, close) {
        first
      } else {
        "{first}\nWith corrections since the close:\n{tables}"
      }
  }
}

fn play(deeds: [Deed]) {
  var trial = Trial { bank: Bank(["left", "right"]) }
  trial.bank.record(:begun)
  for deed in deeds + [:close] {
    match deed {
      :enter(place, job, load, is_late) => trial.enter(place, job, load, is_late)
      :void(back) => trial.amend(back, none)
      :correct(back, load) => trial.amend(back, load)
      :start(place) => _ = trial.bank.recount(name(place.name))
      :settle(place, found, came_before) => trial.settle(name(place.name), found, came_before)
      :recheck(place, found) => trial.recheck(name(place.name), found)
      :crash => trial.bank.record(:crashed(:restart))
      :close => trial.close()
    }

    trial.check()
  }
}

test "stock and corrected reports are what they'd be had every movement been right at first" (
  deeds: List<Deed>,
) {
  play(deeds)
}

test "amending a movement twice puts it right, wherever that falls among two stocktakes" {
  set_time_limit(120s)
  came_before: List<Few> = if each(true, false) { [1, 2, 3, 4] } else { [] }
  settle = Deed.settle(:left, :cases, came_before)
  var deeds: List<Deed> = [
    :start(:left),
    settle,
    settle,
    :close,
    :settle(:right, :case, []),
    settle,
    :close,
  ]
  entered = each(0..=deeds.size)
  first = each(entered..=deeds.size)
  second = each(first..=deeds.size)
  deeds.insert(second, each(Deed.void(1), Deed.correct(1, :case), Deed.correct(1, :loose)))
  deeds.insert(first, :correct(1, :mixed))
  deeds.insert(entered, :enter(each(Place.all), :move, :case, each(false, true)))
  play(deeds)
}

test "amending a movement twice puts it right, wherever that falls among a count and its rechecks" {
  set_time_limit(120s)
  came_before: List<Few> = if each(true, false) { [1, 2, 3, 4] } else { [] }
  settle = Deed.settle(:left, :cases, came_before)
  recheck = Deed.recheck(:left, :loose)
  var deeds: List<Deed> = [:start(:left), settle, recheck, settle, recheck, :close, settle]
  entered = each(0..=deeds.size)
  first = each(entered..=deeds.size)
  second = each(first..=deeds.size)
  deeds.insert(second, each(Deed.void(1), Deed.correct(1, :case)))
  deeds.insert(first, :correct(1, :mixed))
  deeds.insert(entered, :enter(:left, :move, :cases, each(false, true)))
  play(deeds)
}
