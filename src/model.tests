// Plays the model of the building against the books.
import ./bank { Bank }
import ./building { Happening, Place, Work, below_zero, busy_day, cues_for, squeezed }
import ./report
import ./views

fn play(day: [Happening]) {
  var bank = Bank {}, receipt = ""
  for cue in cues_for(day) {
    match cue {
      :record(entry, event) => {
        bank.record_new(event)
        receipt = bank.receipt()
        expect bank.last_entry() == entry
      }
      :recheck_after(entry, event, after) => {
        for other in [after - 1, after + 1] { expect bank.record_new(event, other) fails _ }
        bank.record_new(event, after)
        receipt = bank.receipt()
        expect bank.last_entry() == entry
      }
      :hear(warnings) => expect below_zero(receipt) == warnings
      :refuse(event) => expect bank.record_new(event) fails _
      :tear(_) => bank.notice(:crashed(:torn_write))
      :restart => bank.notice(:crashed(:restart))
      :stop_counter(shelf) => bank.notice(:counter_gone(shelf))
      :see(stock, findings) => {
        expect squeezed(views.stock(bank.books)) == stock
        expect squeezed(report.choose(bank.books, none)) == findings
      }
    }
  }
}

test "the stock and the report match the shelves, but for what no accepted count saw" (
  day: List<Happening>,
) {
  play(day)
}

test "the books agree with the model of the building on a busy day" { play(busy_day) }

test "the books agree with the model wherever a move and its amendment fall among rechecks" {
  set_time_limit(120s)
  var day: List<Happening> = [
    :count(:left, 2, false),
    :count(:left, 1, false),
    :recheck(:left, :case_4, none),
    :count_both,
    :recheck(:left, :loose_3, none),
    :close,
  ]
  done = each(0..=day.size)
  entered = each(done..=day.size)
  amendment = each(Happening.void(1), Happening.correct(1, :case_4, 3))
  day.insert(each(entered..=day.size), amendment)
  day.insert(entered, :enter_paper)
  move = Work { place: :left, job: :move, kind: :case_4, units: 2, second_kind: :loose_3 }
  day.insert(done, each(Happening.work(move), Happening.work_on_paper(move)))

  // The move carries these back, or else it takes more cases the same way.
  from = each(Place.all)
  day.insert(each(0, 2), :astray(Work { place: from, job: :move, kind: :case_4, units: 1 }))
  play([:work(Work { place: :right, job: :deliver, kind: :case_4, units: 1 })] + day)
}
