// Plays out days in a model of the building, which has real diapers on its shelves, some of which
// vanish. Its volunteers tell the truth, though not always at once. The model keeps no anchors and
// makes no adjustments. It only knows that a count reveals the losses before the counter looked.
import ./movement { Action }
import ./samples { lots, name }

type Place = left | right
type Job = deliver | handout | open | move

type Happening =
  | work(Place, Job)
  | work_on_paper(Place, Job)  // It's entered later.
  | enter_paper
  | lose(Place)
  | count(Place, steps: Steps)  // The counter starts, looks, finishes and confirms, in that order.
  | recount(Place)
  | crash
  | close

type Steps = Int where 1 <= it <= 4
type Progress = idle | started | looked | finished | spoiled

// Loose diapers, and cases of ten.
data Pile { loose: Int = 0, cases: Int = 0 }

data RealShelf {
  holds: Pile = Pile {},
  lost: Int = 0,  // Loose diapers that the books don't know are gone.
  progress: Progress = :idle,
  number: Int = 0,
  looked_at: Int = 0,
  saw: Pile = Pile {},
  lost_by_then: Int = 0,
  unclear: List<(Int, Int)> = [],  // Each overlap's entry, and when it really happened.
}

type Building {
  books: Books = Books.new(),
  shelves: [RealShelf; 2] = [RealShelf {}, RealShelf {}],
  paper: List<(Place, Job, Int)> = [],
  time: Int = 0,
  entries: Int = 0,
}

fn other(place: Place) -> Place {
  if place == :left { :right } else { :left }
}

fn label(place: Place) -> Name { name(place.name) }
fn goods(pile: Pile) -> List<Lot> { lots("4:{pile.loose} 4:{pile.cases}x10") }

fn Building.new() -> Building {
  var building = Building {}
  building.tell(:shelves_added([label(:left), label(:right)]))
  for place in Place.all {
    pile = Pile { loose: 90_000, cases: 90_000 }
    building.shelves[Int(place)].holds = pile
    building.tell(:moved(Movement { action: :deliver, shelf: label(place), lots: goods(pile) }))
  }

  building.tell(:begun)
  building
}

fn Building.tell(edit self, event: Event) {
  @entries += 1
  @books.apply(@entries, event)
}

fn Building.carry_out(edit self, place: Place, job: Job) {
  edit pile = @shelves[Int(place)].holds
  match job {
    :deliver => pile.cases += 2
    :handout => pile.loose -= 3
    :open => pile = Pile { loose: pile.loose + 10, cases: pile.cases - 1 }
    :move => pile.cases -= 1
  }

  if job == :move { @shelves[Int(other(place))].holds.cases += 1 }
}

fn Building.enter(edit self, place: Place, job: Job, done_at: Int) {
  (action, written) = match job {
    :deliver => (Action.deliver, "4:2x10")
    :handout => (Action.handout, "4:3")
    :open => (Action.open, "4:1x10")
    :move => (Action.move(label(other(place))), "4:1x10")
  }

  is_late = done_at < @time
  @tell(:moved(Movement { action, shelf: label(place), lots: lots(written), is_late }))
  for touched in Place.all.filter(each_place => each_place == place or job == :move) {
    edit shelf = @shelves[Int(touched)]
    if is_late or shelf.progress is :started | :looked { shelf.unclear.push((@entries, done_at)) }
  }
}

fn Building.enter_paper(edit self) {
  for (place, job, done_at) in replace(edit @paper, []) { @enter(place, job, done_at) }
}

fn Building.start(edit self, place: Place) {
  @tell(:started(label(place), true, false))
  edit shelf = @shelves[Int(place)]
  shelf = RealShelf { holds: shelf.holds, lost: shelf.lost, progress: :started, number: @entries }
}

fn Building.count(edit self, place: Place) {
  var shelf = @shelves[Int(place)]
  match shelf.progress {
    :idle | :spoiled => return @start(place)
    :started => {
      shelf = RealShelf {
        ..shelf,
        progress: :looked,
        looked_at: @time,
        saw: shelf.holds,
        lost_by_then: shelf.lost,
      }
    }
    :looked => {
      @tell(:finished(label(place), shelf.number, goods(shelf.saw)))
      shelf.progress = :finished
    }
    :finished if shelf.unclear.is_empty() => {}
    :finished => {
      before = shelf.unclear.filter(((_, at)) => at < shelf.looked_at).map(((entry, _)) => entry)
      after = shelf.unclear.filter(((_, at)) => at > shelf.looked_at).map(((entry, _)) => entry)
      @tell(:confirmed(label(place), shelf.number, before, after))
      shelf.unclear.clear()
    }
  }

  @shelves[Int(place)] = shelf
}

fn Building.close(edit self) {
  @enter_paper()
  @tell(:closed(true))
  for place in Place.all {
    edit shelf = @shelves[Int(place)]
    if shelf.progress == :finished and shelf.unclear.is_empty() { shelf.lost -= shelf.lost_by_then }
    shelf.progress = :idle
    expect "{@books.shelves[label(place)].stock}"
      == "4:{shelf.holds.loose + shelf.lost} 4:{shelf.holds.cases}x10"
  }

  @tell(:begun)
}

fn Building.play(edit self, happening: Happening) {
  @time += 1
  match happening {
    :work(place, job) => {
      @carry_out(place, job)
      @enter(place, job, @time)
    }
    :work_on_paper(place, job) => {
      @carry_out(place, job)
      @paper.push((place, job, @time))
    }
    :enter_paper => @enter_paper()
    :lose(place) => {
      @shelves[Int(place)].holds.loose -= 1
      @shelves[Int(place)].lost += 1
    }
    :count(place, steps) => for _ in 0..steps { @count(place) }
    :recount(place) => @start(place)
    :crash => {
      @tell(:crashed(:restart))
      for edit shelf in @shelves {
        if shelf.progress is :started | :looked { shelf.progress = :spoiled }
      }
    }
    :close => @close()
  }
}

test "after a close, the books match the shelves, but for losses that no accepted count saw" (
  day: List<Happening>,
) {
  var building = Building.new()
  for happening in day { building.play(happening) }
  building.play(:close)
}
