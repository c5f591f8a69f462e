// A model of the building, which has real diapers on its shelves. Some of them vanish, and some are
// moved or unpacked without a record. Its volunteers tell the truth, though not always at once, and
// a void or a correction may as well make a record wrong as right.
//
// The model never sees the books. It keeps no anchors, and only knows that a count reveals what had
// gone astray before the counter looked. It turns a day into cues, for a test to carry out.
import ./books { Event }
import ./movement { Action, Movement }
import ./names { Name }
import ./samples { Few, lots, name }

pub type Cue =
  | record(entry: Int, event: Event)
  | recheck_after(entry: Int, event: Event, after: Int)  // It's recorded with --after.
  | hear(warnings: List<Text>)  // What that receipt says, as `below_zero` leaves it.
  | refuse(Event)
  | tear(Event)  // Its write is cut short.
  | restart
  | stop_counter(Name)
  | see(stock: Text, report: Text)  // What those two commands print, as `squeezed` leaves it.

// Drops the blank lines, and the spaces that line up columns.
pub fn squeezed(text: Str) -> Text {
  text.lines().filter(line => line != "").map(line => line.words().list().join(" ") + "\n").join("")
}

// Keeps just the warnings of stock below zero.
pub fn below_zero(receipt: Str) -> List<Text> {
  receipt.lines().filter(line => line.ends_with("missing?")).map(line => copy line)
}

pub type Place = left | right
pub type Job = deliver | handout | open | move

// These are in the order in which they're printed.
pub table Kind | size: Int | pack: Int {
  loose_3      | 3         | 1
  case_3       | 3         | 10
  loose_4      | 4         | 1
  case_4       | 4         | 10
  big_case_4   | 4         | 12
}

pub data Work { place: Place, job: Job, kind: Kind, units: Few, second_kind: Kind? = none }

pub type Happening =
  | work(Work)
  | work_on_paper(Work)  // It's entered later.
  | enter_paper
  | astray(Work)  // It's never entered, so goods turn up, vanish, come unpacked or are misplaced.
  | void(back: Few)  // 1 is the latest movement to be entered.
  | correct(back: Few, Kind, units: Few)
  | count(Place, steps: Few, at_terminal: Bool)  // Start, look, finish and confirm, in that order.
  | count_both
  | recount(Place)
  | recheck(Place, Kind, second_kind: Kind?)  // All that's there of their sizes.
  | crash(Mishap)
  | close

pub type Mishap = restart | torn_write(Work) | counter_gone(Place)

// The diapers of each kind.
type Pile { diapers: [Int; 5] = [0; 5] }

fn Pile.of(self, kind: Kind) -> Int { @diapers[Int(kind)] }
fn Pile.add(edit self, kind: Kind, diapers: Int) { @diapers[Int(kind)] += diapers }

fn Pile.plus(self, other: Pile, times: Int = 1) -> Pile {
  var sum = copy self
  for kind in Kind.all { sum.add(kind, other.of(kind) * times) }
  sum
}

fn Pile.only(self, is_kept: fn(Int) -> Bool) -> Pile {
  var kept = Pile {}
  for kind in Kind.all.filter(kind => is_kept(kind.size)) { kept.add(kind, @of(kind)) }
  kept
}

fn Pile.kinds(self) -> List<Kind> { Kind.all.filter(kind => @of(kind) != 0) }
fn Pile.has_size(self, size: Int) -> Bool { @kinds().any(kind => kind.size == size) }

fn Pile.total(self, size: Int) -> Int {
  Kind.all.sum(kind => if kind.size == size { @of(kind) } else { 0 })
}

fn Pile.text(self) -> Text { @kinds().map(kind => written(kind, @of(kind))).join(" ") }

fn written(kind: Kind, diapers: Int) -> Text {
  if kind.pack == 1 {
    "{kind.size}:{diapers}"
  } else {
    "{kind.size}:{diapers / kind.pack}x{kind.pack}"
  }
}

fn other(place: Place) -> Place {
  if place == :left { :right } else { :left }
}

fn label(place: Place) -> Name { name(place.name) }

fn Work.kinds(self) -> List<Kind> {
  if @second_kind is some(second) { [@kind, second] } else { [@kind] }
}

// What the work does to the real diapers on a shelf.
fn Work.effect(self, place: Place) -> Pile {
  var change = Pile {}
  for kind in @kinds() {
    diapers = @units * kind.pack
    if place == @place {
      change.add(kind, if @job == :deliver { diapers } else { -diapers })
      if @job == :open {
        change.add(if kind.size == 3 { :loose_3 } else { :loose_4 }, diapers)
      }
    } else if @job == :move {
      change.add(kind, diapers)
    }
  }

  change
}

fn Work.places(self) -> List<Place> {
  if @job == :move { [@place, other(@place)] } else { [@place] }
}

fn Work.goods(self) -> Text {
  @kinds().map(kind => written(kind, @units * kind.pack)).join(" ")
}

fn Work.event(self, is_late: Bool) -> Event {
  action: Action = match @job {
    :deliver => :deliver
    :handout => :handout
    :open => :open
    :move => :move(label(other(@place)))
  }

  :moved(Movement { action, shelf: label(@place), lots: lots(@goods()), is_late })
}

type Progress = idle | started | looked | finished | spoiled

data Recheck { entry: Int, looked_at: Int }

data RealShelf {
  holds: Pile = Pile {},
  astray: Pile = Pile {},  // The changes that the books don't know of.
  progress: Progress = :idle,
  number: Int = 0,
  at_terminal: Bool = false,
  looked_at: Int = 0,
  rechecks: Map<Int, Recheck> = Map(),  // The latest of each size.
  saw: Pile = Pile {},
  astray_by_then: Pile = Pile {},
  unclear: List<(Int, Int)> = [],  // Each overlap's entry, and when it really happened.
  overlapped: List<Int> = [],      // Their entries, even once they've been confirmed.
  // When each size was last seen, by a count that a close used.
  put_right_at: Map<Int, Int> = Map(),
  sent_since: Pile = Pile {},  // What it has lost by the recorded moves since the counter looked.
}

fn RealShelf.is_being_counted(self) -> Bool { @progress is :started | :looked }
fn RealShelf.is_settled(self) -> Bool { @progress == :finished and @unclear.is_empty() }

fn RealShelf.last_look(self, size: Int) -> Int { @rechecks.get(size)?.looked_at else @looked_at }

// The sizes of a change that nobody has looked at since it was made.
fn RealShelf.unseen(self, change: Pile, done_at: Int) -> Pile {
  change.only(size => done_at > @last_look(size))
}

// No one answer is true of a movement that came between a count and a recheck, and was entered
// later.
fn RealShelf.can_be_confirmed(self) -> Bool {
  @unclear.all(((entry, done_at)) => @rechecks.all((_, recheck) => {
    not (@looked_at < done_at < recheck.looked_at and entry > recheck.entry)
  }))
}

// What the journal says was done, which is none once it's been voided.
data Record { entry: Int, work: Work?, done_at: Int }

type Building {
  records: List<Record> = [],
  shelves: [RealShelf; 2] = [RealShelf {}, RealShelf {}],
  paper: List<(Work, Int)> = [],
  time: Int = 0,
  entries: Int = 0,
  cues: List<Cue> = [],
}

fn Building.on(self, place: Place) -> read RealShelf { @shelves[Int(place)] }

fn Building.tell(edit self, event: Event) {
  @entries += 1
  @cues.push(:record(@entries, event))
}

// Returns false if the diapers aren't there, or it makes no sense.
fn Building.carry_out(edit self, work: Work) -> Bool {
  if work.job == :open and work.kinds().any(kind => kind.pack == 1) { return false }
  left = @on(work.place).holds.plus(work.effect(work.place))
  if Kind.all.any(kind => left.of(kind) < 0) { return false }
  for place in Place.all {
    @shelves[Int(place)].holds = @on(place).holds.plus(work.effect(place))
  }

  true
}

fn Building.enter(edit self, work: Work, done_at: Int) {
  is_late = done_at < @time
  @tell(work.event(is_late))
  @records.push(Record { entry: @entries, work, done_at })
  for place in work.places() {
    edit shelf = @shelves[Int(place)]
    if is_late or shelf.is_being_counted() {
      shelf.unclear.push((@entries, done_at))
      shelf.overlapped.push(@entries)
    }

    if work.job == :move and shelf.progress is :looked | :finished {
      shelf.sent_since = shelf.sent_since.plus(shelf.unseen(work.effect(place), done_at), times: -1)
    }
  }

  @cues.push(:hear(@warnings(work.place, work.effect(work.place))))
}

// With no goods, it's a void.
fn Building.amend(edit self, back: Few, goods: (Kind, Few)?) {
  at = @records.size - back
  Record { entry, work, done_at } = copy @records[at]
  event: Event = match goods {
    some((kind, units)) => :corrected(entry, lots(written(kind, units * kind.pack)))
    none => :voided(entry)
  }

  was = work else return @cues.push(:refuse(event))
  now = goods.map(((kind, units)) => Work { ..was, kind, units, second_kind: none })
  if now is some(right)
      and (right.effect(was.place) == was.effect(was.place)
        or (was.job == :open and right.kind.pack == 1)) {
    return @cues.push(:refuse(event))
  }

  @tell(event)
  @records[at].work = now
  var warnings = List<Text>()
  for place in was.places() {
    edit shelf = @shelves[Int(place)]
    difference = (now?.effect(place) else Pile {}).plus(was.effect(place), times: -1)
      .only(size => (shelf.put_right_at.get(size) else -1) < done_at)

    // No diaper has moved, so whatever the record now leaves out has gone astray.
    shelf.astray = shelf.astray.plus(difference, times: -1)
    if shelf.progress is :looked | :finished {
      unseen = shelf.unseen(difference, done_at)
      shelf.astray_by_then = shelf.astray_by_then.plus(difference, times: -1).plus(unseen)
      if was.job == :move { shelf.sent_since = shelf.sent_since.plus(unseen, times: -1) }
    }

    shelf.unclear.retain(((overlap, _)) => overlap != entry)
    if now is not none and shelf.overlapped.has(entry) { shelf.unclear.push((entry, done_at)) }
    warnings.append(@warnings(place, difference))
  }

  @cues.push(:hear(warnings))
}

// What's really on a shelf, but for the changes that no entry or accepted count has told of.
fn Building.known(self, place: Place) -> Pile {
  shelf = @on(place)
  var untold = shelf.astray
  if shelf.is_settled() { untold = untold.plus(shelf.astray_by_then, times: -1) }
  for (work, done_at) in @paper {
    change = work.effect(place)
    untold = untold.plus(if shelf.is_settled() { shelf.unseen(change, done_at) } else { change })
  }

  shelf.holds.plus(untold, times: -1)
}

fn Building.warnings(self, place: Place, change: Pile) -> List<Text> {
  (known, shelf) = (@known(place), label(place))
  Kind.all.filter(kind => change.of(kind) < 0 and known.of(kind) < 0).map(kind => {
    goods = written(kind, known.of(kind))
    fact = if @on(place).is_settled() {
      "With its count, {shelf} would hold {goods}"
    } else {
      "The books now show {goods} on {shelf}"
    }

    "{fact}. Is a delivery, a move or an opened case missing?"
  })
}

fn Building.enter_paper(edit self) {
  while not @paper.is_empty() {
    (work, done_at) = @paper.remove(0)
    @enter(work, done_at)
  }
}

fn Building.start(edit self, place: Place, again: Bool, at_terminal: Bool) {
  @tell(:started(label(place), again, at_terminal))
  edit shelf = @shelves[Int(place)]
  shelf = RealShelf {
    holds: shelf.holds,
    astray: shelf.astray,
    put_right_at: shelf.put_right_at,
    progress: :started,
    number: @entries,
    at_terminal,
  }
}

fn Building.count(edit self, place: Place, at_terminal: Bool) {
  var shelf = @shelves[Int(place)]
  finish = Event.finished(label(place), shelf.number, lots(shelf.saw.text()))
  match shelf.progress {
    :idle => return @start(place, false, at_terminal)
    :spoiled => {
      @cues.push(:refuse(finish))
      return @start(place, false, at_terminal)
    }
    :started => {
      shelf.progress = :looked
      (shelf.looked_at, shelf.saw, shelf.astray_by_then) = (@time, shelf.holds, shelf.astray)
    }
    :looked => {
      @tell(finish)
      shelf.progress = :finished
    }
    :finished if shelf.unclear.is_empty() => @cues.push(:refuse(finish))
    :finished if not shelf.can_be_confirmed() => return @start(place, false, at_terminal)
    :finished => {
      before = shelf.unclear.filter(((_, at)) => at < shelf.looked_at).map(((entry, _)) => entry)
      after = shelf.unclear.filter(((_, at)) => at > shelf.looked_at).map(((entry, _)) => entry)
      @tell(:confirmed(label(place), shelf.number, before, after))
      shelf.unclear.clear()
    }
  }

  @shelves[Int(place)] = shelf
}

// The last entry to move any of these sizes here, since that size was rechecked or the count began.
fn Building.last_moved(self, place: Place, sizes: [Int]) -> Int? {
  shelf = @on(place)
  @records.last_where(record => sizes.any(size => {
    record.entry > (shelf.rechecks.get(size)?.entry else shelf.number)
      and record.work is some(work)
      and work.effect(place).has_size(size)
  }))?.entry
}

// A size that isn't there at all can't be rechecked.
fn Building.recheck(edit self, place: Place, wanted: [Int]) {
  var shelf = @shelves[Int(place)]
  sizes = wanted.filter(size => shelf.holds.has_size(size))
  if sizes.is_empty() { return }
  found = shelf.holds.only(size => sizes.has(size))
  event = Event.rechecked(label(place), shelf.number, lots(found.text()))
  if shelf.progress != :finished { return @cues.push(:refuse(event)) }

  // The books can't tell these figures from ones that were taken before that movement.
  if @last_moved(place, sizes) is some(after) {
    @entries += 1
    @cues.append([:refuse(event), :recheck_after(@entries, event, after)])
  } else {
    @tell(event)
  }

  shelf.saw = shelf.saw.only(size => not sizes.has(size)).plus(found)
  shelf.astray_by_then = shelf.astray_by_then
    .only(size => not sizes.has(size))
    .plus(shelf.astray.only(size => sizes.has(size)))
  shelf.sent_since = shelf.sent_since.only(size => not sizes.has(size))
  for size in sizes {
    shelf.rechecks[size] = Recheck { entry: @entries, looked_at: @time }
  }

  @shelves[Int(place)] = shelf
}

fn Building.crash(edit self, mishap: Mishap) {
  match mishap {
    :restart => @cues.push(:restart)
    :torn_write(work) => {
      if not @carry_out(work) { return }
      @cues.push(:tear(work.event(is_late: false)))
      @paper.push((work, @time))
    }
    :counter_gone(place) => {
      if not (@on(place).is_being_counted() and @on(place).at_terminal) { return }
      @cues.push(:stop_counter(label(place)))
    }
  }

  for place in Place.all {
    if mishap is :counter_gone(stopped) and stopped != place { continue }
    if @on(place).is_being_counted() { @shelves[Int(place)].progress = :spoiled }
  }
}

fn Building.close(edit self) {
  @enter_paper()
  is_partial = not @shelves.all(shelf => shelf.is_settled())
  if is_partial { @cues.push(:refuse(:closed(false))) }
  @tell(:closed(is_partial))
  report = "The stocktake that #{@entries} closed.\n{@report()}"
  for edit shelf in @shelves {
    if shelf.is_settled() {
      shelf.astray = shelf.astray.plus(shelf.astray_by_then, times: -1)
      for size in [3, 4] { shelf.put_right_at[size] = shelf.last_look(size) }
    }

    shelf.progress = :idle
  }

  @cues.push(:see(@stock(), report))
  @tell(:begun)
}

// The books have what's really there, but for what has gone astray unseen.
fn Building.stock(self) -> Text {
  var text = "Shelf Holds\n", all = Pile {}
  for place in Place.all {
    believed = @on(place).holds.plus(@on(place).astray, times: -1)
    text.add("{label(place)} {if believed == Pile {} { "nothing" } else { believed.text() }}\n")
    all = all.plus(believed)
  }

  text.add("Size Diapers\n")
  for size in [3, 4].filter(size => all.has_size(size)) {
    text.add("{size} {all.total(size).with_commas()}\n")
  }

  text
}

fn section(heading: Str, rows: Str) -> Text {
  if rows == "" { "" } else { "{heading}\n{rows}" }
}

fn Building.report(self) -> Text {
  var found = Pile {}, expected = Pile {}, gaps = [Pile {}, Pile {}], differences = ""
  for place in Place.all.filter(place => @on(place).is_settled()) {
    (saw, gap) = (@on(place).saw, @on(place).astray_by_then)
    (found, expected) = (found.plus(saw), expected.plus(saw).plus(gap, times: -1))
    gaps[Int(place)] = gap
    if gap != Pile {} { differences.add("{label(place)} {gap.text()}\n") }
  }

  var sizes = "", misplaced = "", carried_back = ""
  for size in [3, 4].filter(size => found.has_size(size) or expected.has_size(size)) {
    lost = -gaps.sum(gap => gap.total(size))
    result = if lost == 0 {
      "even"
    } else if lost > 0 {
      "{lost.with_commas()} short"
    } else {
      "{(-lost).with_commas()} over"
    }

    sizes.add(
      "{size} {expected.total(size).with_commas()} {found.total(size).with_commas()} {result}\n"
    )
  }

  for kind in Kind.all.filter(kind => kind.pack > 1) {
    for from in Place.all {
      extra = min(gaps[Int(other(from))].of(kind), @on(other(from)).saw.of(kind))
      diapers = min(-gaps[Int(from)].of(kind), extra)
      back = max(min(diapers, @on(other(from)).sent_since.of(kind)), 0)
      shelves = "{label(from)} {label(other(from))}"
      if diapers > back { misplaced.add("{written(kind, diapers - back)} {shelves}\n") }
      if back > 0 { carried_back.add("{written(kind, back)} {shelves}\n") }
    }
  }

  left_out = Place.all.filter(place => not @on(place).is_settled()).map(place => label(place))
  section("Diapers by size:\nSize Expected Found Result", sizes)
    + section("Shelves that differ from the books:\nShelf Adjustment", differences)
    + section(
      "Likely misplaced (if you carry them back, record a move):\nCases Missing from Found on",
      misplaced,
    )
    + section(
      "Likely misplaced, and carried back since:\nCases Missing from Found on",
      carried_back,
    )
    + if left_out.is_empty() {
      ""
    } else {
      "Left out, with no accepted count: {names.join(left_out)}\n"
    }
}

fn Building.play(edit self, happening: Happening) {
  @time += 1
  match happening {
    :work(work) => if @carry_out(work) { @enter(work, @time) }
    :work_on_paper(work) => if @carry_out(work) { @paper.push((work, @time)) }
    :enter_paper => @enter_paper()
    :astray(work) => if @carry_out(work) {
      for place in Place.all {
        @shelves[Int(place)].astray = @on(place).astray.plus(work.effect(place))
      }
    }
    :void(back) => @amend(back, none)
    :correct(back, kind, units) => @amend(back, (kind, units))
    :count(place, steps, at_terminal) => for _ in 0..steps { @count(place, at_terminal) }
    :count_both => for place in Place.all {
      while not @on(place).is_settled() { @count(place, false) }
    }
    :recount(place) => @start(place, true, false)
    :recheck(place, kind, second) => @recheck(place, [kind.size, second?.size else kind.size])
    :crash(mishap) => @crash(mishap)
    :close => return @close()
  }

  if @paper.is_empty() {
    preview = "The stocktake is still open, so nothing has been adjusted yet.\n{@report()}"
    @cues.push(:see(@stock(), preview))
  }
}

// The day begins with four units of everything on the left and an empty shelf on the right. It ends
// with a close, and then with a stocktake that counts both shelves.
pub fn cues_for(day: [Happening]) -> List<Cue> {
  var building = Building {}
  building.tell(:shelves_added([label(:left), label(:right)]))
  for kind in Kind.all {
    delivery = Work { place: :left, job: :deliver, kind, units: 4 }
    if building.carry_out(delivery) { building.enter(delivery, building.time) }
  }

  building.tell(:begun)
  for happening in day + [:close, :count_both, :close] { building.play(happening) }

  // So the books have ended up with just what's on the shelves.
  expect building.shelves.all(shelf => shelf.astray == Pile {})
  take building.cues
}

// A day with one of everything, since a generated one may miss some.
pub const busy_day: List<Happening> = [
  :astray(Work { place: :left, job: :move, kind: :case_4, units: 2, second_kind: :big_case_4 }),
  :astray(Work { place: :left, job: :handout, kind: :case_3, units: 1 }),
  :astray(Work { place: :right, job: :open, kind: :big_case_4, units: 1 }),
  :work(Work { place: :right, job: :handout, kind: :case_4, units: 1 }),
  :count(:left, 2, true),
  :count(:right, 1, true),
  :crash(:counter_gone(:left)),
  :work(Work { place: :left, job: :move, kind: :loose_3, units: 2 }),
  :count(:right, 2, true),
  :count(:left, 2, false),
  :crash(:restart),
  :count(:left, 1, true),
  :crash(:torn_write(Work { place: :left, job: :open, kind: :case_3, units: 1 })),
  :count(:left, 3, false),
  :work_on_paper(Work { place: :left, job: :deliver, kind: :loose_4, units: 3 }),
  :enter_paper,
  :count_both,
  :work(Work { place: :left, job: :handout, kind: :loose_3, units: 4 }),
  :work(Work { place: :right, job: :move, kind: :case_4, units: 1, second_kind: :big_case_4 }),
  :astray(Work { place: :left, job: :deliver, kind: :case_3, units: 1 }),
  :work(Work { place: :left, job: :open, kind: :case_3, units: 3 }),
  :correct(2, :case_4, 2),
  :correct(4, :loose_4, 1),
  :void(3),
  :void(3),
  :count_both,
  :close,
  :void(4),
  :correct(1, :big_case_4, 4),
  :count_both,
  :work(Work { place: :left, job: :deliver, kind: :loose_3, units: 4, second_kind: :case_4 }),
  :work(Work { place: :left, job: :move, kind: :loose_3, units: 2, second_kind: :case_4 }),
  :astray(Work { place: :left, job: :handout, kind: :loose_3, units: 1 }),
  :recheck(:left, :loose_3, none),
  :correct(1, :case_3, 1),
  :work_on_paper(Work {
    place: :right,
    job: :deliver,
    kind: :loose_3,
    units: 1,
    second_kind: :case_4,
  }),
  :enter_paper,
  :recheck(:right, :case_4, none),
  :count_both,
  :close,
  :void(1),
  :void(3),
]
