// Plays the model of the building against the whole program.
import server/scenarios { HostProcess, main_host, run_command, write_file }
import ../books { Event }
import ../building { Cue, Happening, below_zero, busy_day, cues_for, squeezed }
import ../goods { Lot }
import ../names { Name }
import ./scenes { boot_id, start_at_terminal, tear_last_write, with_no_books }

fn goods_words(lots: [Lot]) -> Text { lots.map(lot => "{lot}").join(" ") }

// The command by which a volunteer records the event.
fn command_for(event: Event) -> Text {
  match event {
    :shelves_added(shelves) => "add-shelf {names.join(shelves)}"
    :moved(movement) => {
      command = match movement.action {
        :deliver => "deliver {movement.shelf}"
        :handout => "handout {movement.shelf}"
        :open => "open {movement.shelf}"
        :move(to) => "move {movement.shelf} {to}"
      }

      "{command} {goods_words(movement.lots)}{if movement.is_late { " --late" } else { "" }}"
    }
    :begun => "begin"
    :started(shelf, again, is_live) =>
      "{if is_live { "count" } else { "start" }} {shelf}{if again { " --again" } else { "" }}"
    :finished(shelf, count, []) => "finish {shelf} {count} --empty"
    :finished(shelf, count, found) => "finish {shelf} {count} {goods_words(found)}"
    :rechecked(shelf, count, found) => "recheck {shelf} {count} {goods_words(found)}"
    :confirmed(shelf, count, before, after) => {
      answers = before.map(entry => "--before {entry}") + after.map(entry => "--after {entry}")
      "confirm {shelf} {count} {answers.join(" ")}"
    }
    :closed(is_partial) => if is_partial { "close --partial" } else { "close" }
    :voided(entry) => "void {entry}"
    :corrected(entry, lots) => "correct {entry} {goods_words(lots)}"
    :crashed(_) | :counter_gone(_) => panic("the program has to notice a crash by itself")
  }
}

// Carries out the model's cues with commands, and with crashes that the program has to notice.
type Office { counters: Map<Name, HostProcess> = Map(), restarts: Int = 0, receipt: Text = "" }

// Returns what the command printed.
fn Office.record(edit self, event: Event) -> Text {
  if event is :started(shelf, _, true) {
    counter = start_at_terminal(command_for(event))
    @counters[shelf] = counter
    return counter.stdout()
  }

  if event is :finished(shelf, _, found) and @counters.swap_remove(shelf) is some(counter) {
    counter.type_text(if found.is_empty() { "empty\r" } else { "{goods_words(found)}\rdone\r" })
    expect counter.wait_for_exit(5s) == 0
    return counter.stdout()
  }

  result = run_command(command_for(event))
  expect result.exit_code == 0
  if event is :started(shelf, _, _) { @see_off(shelf) }
  if event is :closed(_) { @see_off_all() }
  result.stdout
}

// A terminal stops by itself once its count can't be finished.
fn Office.see_off(edit self, shelf: Name) {
  if @counters.swap_remove(shelf) is some(counter) { expect counter.wait_for_exit(5s) == 1 }
}

fn Office.see_off_all(edit self) {
  for shelf in @counters.keys() { @see_off(shelf) }
}

fn Office.follow(edit self, cue: Cue) {
  match cue {
    :record(entry, event) => {
      @receipt = @record(event)
      expect @receipt.contains("#{entry} ")
    }
    :recheck_after(entry, event, after) =>
      expect run_command("{command_for(event)} --after {after}").stdout.starts_with("#{entry} ")
    :hear(warnings) => expect below_zero(@receipt) == warnings
    :refuse(event) => expect run_command(command_for(event)).exit_code == 1
    :tear(event) => {
      _ = @record(event)
      tear_last_write(20)
      @see_off_all()
    }
    :restart => {
      main_host().power_loss()
      @counters.clear()
      @restarts += 1
      write_file(boot_id, "restart {@restarts}\n")
    }
    :stop_counter(shelf) => {
      counter = @counters.swap_remove(shelf) else panic("only a terminal's count is stopped")
      counter.signal(:kill)
      expect counter.wait_for_exit(5s) is not none
    }
    :see(stock, findings) => {
      expect squeezed(run_command("stock").stdout) == stock
      expect squeezed(run_command("report").stdout) == findings
    }
  }
}

fn play(day: [Happening]) {
  with_no_books(() => {
    var office = Office {}
    for cue in cues_for(day) { office.follow(cue) }
  })
}

type Day = List<Happening> where it.size <= 20

test "the program agrees with the model of the building" (day: Day) with scenarios {
  set_time_limit(120s)
  play(day)
}

test "the program agrees with the model of the building on a busy day" with scenarios {
  play(busy_day)
}
