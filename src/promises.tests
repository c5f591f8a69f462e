// Plays the model of the building against the books.
import ./building { Happening, Place, Work, below_zero, busy_day, cues_for, squeezed }
import ./report
import ./views

// Takes a new event as the store does, and returns its receipt.
fn Books.enter(edit self, entry: Int, event: Event, after: Int? = none) -> Text {
  @check_fresh(event, after)
  @apply(entry, event)
  views.receipt(entry, event, self)
}

fn play(day: [Happening]) {
  var books = Books.new(), receipt = ""
  for cue in cues_for(day) {
    match cue {
      :record(entry, event) => receipt = books.enter(entry, event)
      :recheck_after(entry, event, after) => {
        for other in [after - 1, after + 1] { expect books.enter(entry, event, other) fails _ }
        receipt = books.enter(entry, event, after)
      }
      :hear(warnings) => expect below_zero(receipt) == warnings
      :refuse(event) => expect books.enter(0, event) fails _
      :tear(_) => books.apply(0, :crashed(:torn_write))
      :restart => books.apply(0, :crashed(:restart))
      :stop_counter(shelf) => books.apply(0, :counter_gone(shelf))
      :see(stock, findings) => {
        expect squeezed(views.stock(books)) == stock
        expect squeezed(report.choose(books, none)) == findings
      }
    }
  }
}

test "the stock and the report match the shelves, but for what no accepted count saw" (
  day: List<Happening>,
) {
  play(day)
}

test "even on a busy day" { play(busy_day) }

test "wherever a move, its entry and its correction fall among a count and its rechecks" {
  set_time_limit(120s)
  var day: List<Happening> = [
    :count(:left, 2, false),
    :count(:left, 1, false),
    :recheck(:left, :case_4, none),
    :count_both,
    :recheck(:left, :loose_3, none),
    :close,
  ]
  done = each(0..=day.size)
  entered = each(done..=day.size)
  amendment = each(Happening.void(1), Happening.correct(1, :case_4, 3))
  day.insert(each(entered..=day.size), amendment)
  day.insert(entered, :enter_paper)
  move = Work { place: :left, job: :move, kind: :case_4, units: 2, second_kind: :loose_3 }
  day.insert(done, each(Happening.work(move), Happening.work_on_paper(move)))

  // The move carries these back, or else it takes more cases the same way.
  from = each(Place.all)
  day.insert(each(0, 2), :astray(Work { place: from, job: :move, kind: :case_4, units: 1 }))
  play([:work(Work { place: :right, job: :deliver, kind: :case_4, units: 1 })] + day)
}
