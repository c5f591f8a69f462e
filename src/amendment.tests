// Compares books that have been amended with books in which every movement was right at first.
import ./books { Books, Event }
import ./building { Job, Place }
import ./goods { Lot }
import ./movement { Action }
import ./report
import ./samples { Few, lots, movement_of, name }
import ./views

table Load | goods: Str {
  case     | "4:1x10"
  cases    | "4:2x10 3:1x12"
  loose    | "4:10"
  mixed    | "4:1x10 3:5"
}

// Unlike those in the model of the building, these volunteers may say anything at any time.
type Deed =
  | enter(Place, Job, Load, is_late: Bool)
  | void(back: Few)  // 1 is the latest movement.
  | correct(back: Few, Load)
  | start(Place)
  | settle(Place, found: Load, came_before: List<Few>)
  | recheck(Place, found: Load)
  | crash
  | close

type Bank {
  books: Books = Books.new(),
  history: List<Event> = [],  // An event's position is its entry.
  entered: List<Int> = [],
  goods: Map<Int, List<Lot>> = Map(),  // What each movement had, unless it's been voided.
  reports: Map<Int, Text> = Map(),     // As each close first gave it.
}

// Returns false if it's refused.
fn Bank.record(edit self, event: Event) -> Bool {
  @books.apply(@history.size, event) catch _ { return false }
  @history.push(event)
  true
}

fn Bank.enter(edit self, place: Place, job: Job, load: Load, is_late: Bool) {
  action: Action = match job {
    :deliver => :deliver
    :handout => :handout
    :open => :open
    :move => :move(name(if place == :left { "right" } else { "left" }))
  }

  entry = @history.size
  if @record(:moved(Movement {
    action,
    shelf: name(place.name),
    lots: lots(load.goods),
    is_late,
  })) {
    @entered.push(entry)
    @goods[entry] = lots(load.goods)
  }
}

fn Bank.amend(edit self, back: Few, load: Load?) {
  entry = @entered.get(@entered.size - back) else return
  event: Event = if load is some(now) { :corrected(entry, lots(now.goods)) } else { :voided(entry) }
  before = copy @books
  if not @record(event) { return }
  if load is some(now) { @goods[entry] = lots(now.goods) } else { _ = @goods.swap_remove(entry) }
  for shelf, was in before.shelves {
    expect @books.shelves[shelf].count?.stage == was.count?.stage
  }

  once = copy @books
  expect not @record(event) and @books == once
}

fn Bank.settle(edit self, shelf: Name, found: Load, came_before: [Few]) {
  if @books.shelves[shelf].count is none { expect @record(:started(shelf, true, false)) }
  count = @books.shelves[shelf].count else panic("a count has been started")
  _ = @record(:finished(shelf, count.number, lots(found.goods)))
  entries = count.overlaps.map(change => change.entry)
  before = entries.filter(entry => came_before.any(few => few == entry % 4 + 1))
  _ = @record(
    :confirmed(shelf, count.number, before, entries.filter(entry => not before.has(entry)))
  )
}

fn Bank.recheck(edit self, shelf: Name, found: Load) {
  count = @books.shelves[shelf].count else return
  is_finished = count.stage is :finished(_)
  expect @record(:rechecked(shelf, count.number, lots(found.goods))) == is_finished
}

fn Bank.close(edit self) {
  entry = @history.size
  expect @record(:closed(true)) and @record(:begun)
  @reports[entry] = report.choose(@books, entry)
}

// Goes through the history again, with the right goods, the same counts and their last answers.
fn Bank.with_hindsight(self) -> Books {
  var books = Books.new(), came_before = Map<(Name, Int), Bool>()
  for entry, event in @history {
    match event {
      :voided(_) | :corrected(_, _) => {}
      :moved(movement) => if @goods.get(entry) is some(goods) {
        books.apply(entry, :moved(Movement { ..movement, lots: goods }))
      }
      :confirmed(shelf, _, before, after) => for overlap in before + after {
        came_before[(shelf, overlap)] = before.has(overlap)
      }
      :closed(_) => {
        // A count that was left out may be acceptable now, so it's thrown away.
        for shelf in @books.closed[entry].unsettled {
          books.apply(entry, :started(shelf, true, false))
        }

        for shelf in books.names() {
          count = books.shelves[shelf].count else panic("every shelf has a count by now")
          before = count.overlaps.map(change => change.entry).filter(at => came_before[(shelf, at)])
          after = count.overlaps.map(change => change.entry).filter(at => not before.has(at))
          if count.overlaps.size > 0 {
            books.apply(entry, :confirmed(shelf, count.number, before, after))
          }
        }

        books.apply(entry, event)
      }
      else => books.apply(entry, event)
    }
  }

  books
}

fn expectations(books: Books, close: Int) -> List<Text> {
  books.closed[close].findings.map(finding => "{finding.expected}")
}

fn Bank.check(self) {
  right = @with_hindsight()
  expect views.stock(@books) == views.stock(right)
  for close, first in @reports {
    text = report.render(right.closed[close])
    tables = text[..text.find_bytes("\nLikely") else text.find_bytes("\nLeft out") else text.size]
    expect report.choose(@books, close)
      == if expectations(right, close) == expectations(@books, close) {
        first
      } else {
        "{first}\nWith corrections since the close:\n{tables}"
      }
  }
}

fn play(deeds: [Deed]) {
  var bank = Bank {}
  expect bank.record(:shelves_added([name("left"), name("right")])) and bank.record(:begun)
  for deed in deeds + [:close] {
    match deed {
      :enter(place, job, load, is_late) => bank.enter(place, job, load, is_late)
      :void(back) => bank.amend(back, none)
      :correct(back, load) => bank.amend(back, load)
      :start(place) => expect bank.record(:started(name(place.name), true, false))
      :settle(place, found, came_before) => bank.settle(name(place.name), found, came_before)
      :recheck(place, found) => bank.recheck(name(place.name), found)
      :crash => expect bank.record(:crashed(:restart))
      :close => bank.close()
    }

    bank.check()
  }
}

test "stock and corrected reports are what they'd be had every movement been right at first" (
  deeds: List<Deed>,
) {
  play(deeds)
}

test "wherever a movement and its two amendments fall among the counts of two stocktakes" {
  set_time_limit(120s)
  came_before: List<Few> = if each(true, false) { [1, 2, 3, 4] } else { [] }
  settle = Deed.settle(:left, :cases, came_before)
  var deeds: List<Deed> = [
    :start(:left),
    settle,
    settle,
    :close,
    :settle(:right, :case, []),
    settle,
    :close,
  ]
  entered = each(0..=deeds.size)
  first = each(entered..=deeds.size)
  second = each(first..=deeds.size)
  deeds.insert(second, each(Deed.void(1), Deed.correct(1, :case), Deed.correct(1, :loose)))
  deeds.insert(first, :correct(1, :mixed))
  deeds.insert(entered, :enter(each(Place.all), :move, :case, each(false, true)))
  play(deeds)
}

test "or among a count, its rechecks and the stocktake after it" {
  set_time_limit(120s)
  came_before: List<Few> = if each(true, false) { [1, 2, 3, 4] } else { [] }
  settle = Deed.settle(:left, :cases, came_before)
  recheck = Deed.recheck(:left, :loose)
  var deeds: List<Deed> = [:start(:left), settle, recheck, settle, recheck, :close, settle]
  entered = each(0..=deeds.size)
  first = each(entered..=deeds.size)
  second = each(first..=deeds.size)
  deeds.insert(second, each(Deed.void(1), Deed.correct(1, :case)))
  deeds.insert(first, :correct(1, :mixed))
  deeds.insert(entered, :enter(:left, :move, :cases, each(false, true)))
  play(deeds)
}

// Does just what README.md says to, for a movement that was entered for a wrong shelf. Keep the two
// in step.
fn Bank.mend(edit self, entry: Int, right: Movement, counted: Map<Name, Counted>) {
  wrong = copy @books.movements[entry]
  var mistaken = List<Name>()
  for end, entered in wrong.shelves() {
    real = right.shelves()[end]
    if entered != real { mistaken.append([entered, real]) }
  }

  if not wrong.is_late and mistaken.all(shelf => counted[shelf] == :since) { return }

  expect @record(:voided(entry))
  for lot in right.lots {
    uncounted = right.shelves().filter(shelf => {
      counted[shelf] != :since and not (counted[shelf] == :rechecked and lot.item.size == name("3"))
    })

    shelf = uncounted.first() else continue
    action: Action = if uncounted == right.shelves() {
      right.action
    } else if shelf == right.shelf {
      :handout
    } else {
      :deliver
    }

    expect @record(:moved(Movement { action, shelf, lots: [lot], is_late: true }))
  }
}

// When a shelf was counted. One that's `rechecked` was counted before the diapers moved, and its
// size 3 afterward. One that's `still_open` was counted afterward, in a stocktake that isn't
// closed.
type Counted = not_at_all | before | rechecked | since | still_open

const four_shelves: List<Text> = ["A", "B", "C", "D"]

// Counts what's really there.
fn Bank.count(edit self, shelf: Name, building: Books) {
  number = @history.size
  expect @record(:started(shelf, true, false))
  expect @record(:finished(shelf, number, lots("{building.shelves[shelf].stock}")))
}

test "the advice for a wrong shelf leaves the stock right, whichever shelves have been counted" {
  set_time_limit(120s)
  goods = "3:1x12 4:2x10"
  (from, to) = (each(four_shelves), each(four_shelves))
  (wrong, right) = if from == to {
    action = each(Action.deliver, Action.handout, Action.open)
    (movement_of(action, "A", goods), movement_of(action, from, goods))
  } else {
    (movement_of(:move(name("B")), "A", goods), movement_of(:move(name(to)), from, goods))
  }

  if wrong == right { return }
  shelves = Set.of(wrong.shelves() + right.shelves()).keys()
  counted = Map.of(shelves, shelf => (shelf, each(Counted.all)))
  is_late = each(false, true)  // It's only entered after the close.

  var bank = Bank {}
  expect bank.record(:shelves_added(shelves)) and bank.record(:begun)
  for shelf in shelves {
    expect bank.record(:moved(movement_of(:deliver, "{shelf}", "3:9x12 4:9x10")))
  }

  var building = copy bank.books
  for shelf, when in counted {
    if when is :before | :rechecked { bank.count(shelf, building) }
  }

  building.apply(0, :moved(right))
  var entry = bank.history.size
  if not is_late { expect bank.record(:moved(wrong)) }
  for shelf, when in counted {
    if when == :since { bank.count(shelf, building) }
    if when == :rechecked and bank.books.shelves[shelf].count is some(count) {
      found = building.shelves[shelf].stock.only(size => size == name("3"))
      expect bank.record(:rechecked(shelf, count.number, lots("{found}")))
    }
  }

  bank.close()
  if is_late {
    entry = bank.history.size
    expect bank.record(:moved(Movement { ..wrong, is_late }))
  }

  for shelf, when in counted {
    if when == :still_open { bank.count(shelf, building) }
  }

  bank.mend(entry, right, counted)
  for shelf, when in counted {
    if when == :still_open { bank.settle(shelf, :case, came_before: [1, 2, 3, 4]) }
  }

  bank.close()
  expect views.stock(bank.books) == views.stock(building)
}

test "the advice for a wrong shelf doesn't spoil books that a close has put right" {
  var bank = Bank {}
  for event in [
    Event.shelves_added([name("A"), name("B")]),
    :moved(movement_of(:deliver, "A", "3:50")),
    :moved(movement_of(:deliver, "B", "3:50")),
    :moved(movement_of(:handout, "A", "3:10")),
    :begun,
    :started(name("A"), false, false),
    :finished(name("A"), 5, lots("3:50")),
    :started(name("B"), false, false),
    :finished(name("B"), 7, lots("3:40")),
    :closed(false),
  ] {
    expect bank.record(event)
  }

  counted = Map.of(bank.books.names(), shelf => (shelf, Counted.since))
  bank.mend(3, movement_of(:handout, "B", "3:10"), counted)
  expect views.stock(bank.books).contains("A      3:50\nB      3:40\n")
  expect not report.choose(bank.books, none).contains("short")
}
