// These tests run the real main on a simulated machine.
import server/scenarios {
  CommandResult, HostProcess, check_concurrent, main_host, read_file, run_command, start_command,
  wait, write_file,
}
import ./building { Cue, Happening, below_zero, busy_day, cues_for, squeezed }
import ./commands/scenes {
  boot_id, ending, enter_while_held, ok, refused, run_all, start_at_terminal, tear_last_write,
  while_journal_is_held, with_bank, with_counts, with_no_books, with_stocktake,
}

// Commands whose answers depend on their order, once A is being counted again.
table Rival | arguments: Str {
  add_shelf | "add-shelf C"
  handout   | "handout A 3:30"
  late      | "handout B 4:1x120 --late"
  move      | "move A B 4:1x120"
  move_back | "move B A 4:1x120"
  void      | "void 2"
  correct   | "correct 2 3:45"
  recount   | "start A --again"
  finish    | "finish A 8 3:20"
  recheck   | "recheck B 5 4:2x120"
  confirm   | "confirm A 8 --before 9"
  close     | "close --partial"
  begin     | "begin"
  stock     | "stock"
}

test "two commands at once act as if one ran after the other" with scenarios {
  set_time_limit(120s)
  with_counts(() => {
    _ = ok("start A --again")
    (first, second) = (each(Rival.all), each(Rival.all))
    check_concurrent(first.arguments, second.arguments, reads: ["stock", "status"])
  })
}

test "a finish doesn't overtake a handout that's waiting for the journal" with scenarios {
  with_stocktake(() => {
    _ = ok("start A")
    results = enter_while_held(["handout A 3:10", "finish A 4 3:40 4:3x120"])
    expect results[1].stdout.contains("A: needs a recount")
    run_all(["confirm A 4 --before 5", "close --partial"])
    expect ok("stock").contains("A      3:40 4:3x120\n")
  })
}

test "a count from a pipe doesn't overtake one either" with scenarios {
  with_stocktake(() => {
    results = enter_while_held(["handout A 3:10", "count A"])
    expect results[1].stdout.ends_with("A: accepted, and agrees with the books.\n")
  })
}

test "and isn't accepted if one overtakes its finish" with scenarios {
  with_stocktake(() => {
    expect enter_while_held(["count A", "handout A 3:10"])[0].stdout.contains("A: needs a recount")
  })
}

test "a close doesn't overtake a late handout" with scenarios {
  with_counts(() => {
    expect enter_while_held(["handout A 3:5 --late", "close"])[1]
      == refused("no count is accepted for A. To close without them, add --partial")
  })
}

test "a count at a terminal takes its turn when done is typed" with scenarios {
  with_stocktake(() => {
    counter = start_at_terminal("count A")
    is_done_first = each(true, false)
    while_journal_is_held(each(true, false), () => {
      if is_done_first { counter.type_text("3:50 4:3x120\rdone\r") }
      wait(4s)
      _ = start_command("handout A 3:10")
      wait(4s)
      if not is_done_first { counter.type_text("3:40 4:3x120\rdone\r") }
      wait(1s)
    })

    expect ending(counter).stdout
      .contains(if is_done_first { "A: accepted, and agrees" } else { "A: needs a recount" })
  })
}

test "a command says so if a suspended one keeps it waiting, and goes on if that's killed"
    with scenarios {
  with_bank(() => {
    var waiting = List<HostProcess>()
    while_journal_is_held(true, () => {
      waiting.push(start_command("handout A 3:1"))
      wait(1s)
      waiting[0].signal(:stop)
    })

    later = start_command("handout A 3:2")
    wait(12s)
    expect ok("stock").contains("3:50")
    waiting[0].signal(:kill)
    expect ending(later) == CommandResult {
      stdout: "#3 handed out 3:2 from A\n",
      stderr: "stocktake: waiting for an earlier command, which may have been suspended\n",
    }
  })
}

// A command that only reads takes no place in the queue.
type Waiter = Rival where it != :stock

table Gap | time: Duration {
  tiny    | 20ms
  short   | 300ms
  long    | 3s
}

// What happens to a command once they're all waiting. A suspended one is continued last of all.
type Fate = waits | killed | suspended

data Arrival { waiter: Waiter, gap: Gap, fate: Fate }
type Arrivals = List<Arrival> where it.size <= 6

test "waiting for the journal changes no answer, and a killed command holds nobody up" (
  arrivals: Arrivals,
  is_shared: Bool,
) with scenarios {
  set_time_limit(120s)
  with_counts(() => {
    _ = ok("start A --again")
    write_file("unhurried/journal", read_file("books/journal") else "")
    var waiting = List<(Arrival, HostProcess)>()
    while_journal_is_held(is_shared, () => {
      for arrival in arrivals {
        waiting.push((arrival, start_command(arrival.waiter.arguments)))
        wait(arrival.gap.time)
      }

      for (arrival, process) in waiting {
        if arrival.fate == :killed { process.signal(:kill) }
        if arrival.fate == :suspended { process.signal(:stop) }
      }
    })

    wait(1s)
    for (arrival, process) in waiting {
      if arrival.fate == :suspended { process.signal(:cont) }
    }

    for (arrival, process) in waiting {
      if arrival.fate == :killed { continue }
      (result, right) = (ending(process), run_command("--dir unhurried {arrival.waiter.arguments}"))
      expect result.stdout == right.stdout and result.exit_code == right.exit_code
    }

    for command in ["stock", "status"] { expect ok(command) == ok("--dir unhurried {command}") }
  })
}

fn goods_words(lots: [Lot]) -> Text { lots.map(lot => "{lot}").join(" ") }

// The command by which a volunteer records the event.
fn command_for(event: Event) -> Text {
  match event {
    :shelves_added(shelves) => "add-shelf {names.join(shelves)}"
    :moved(movement) => {
      command = match movement.action {
        :deliver => "deliver {movement.shelf}"
        :handout => "handout {movement.shelf}"
        :open => "open {movement.shelf}"
        :move(to) => "move {movement.shelf} {to}"
      }

      "{command} {goods_words(movement.lots)}{if movement.is_late { " --late" } else { "" }}"
    }
    :begun => "begin"
    :started(shelf, again, at_terminal) =>
      "{if at_terminal { "count" } else { "start" }} {shelf}{if again { " --again" } else { "" }}"
    :finished(shelf, count, []) => "finish {shelf} {count} --empty"
    :finished(shelf, count, found) => "finish {shelf} {count} {goods_words(found)}"
    :rechecked(shelf, count, found) => "recheck {shelf} {count} {goods_words(found)}"
    :confirmed(shelf, count, before, after) => {
      answers = before.map(entry => "--before {entry}") + after.map(entry => "--after {entry}")
      "confirm {shelf} {count} {answers.join(" ")}"
    }
    :closed(is_partial) => if is_partial { "close --partial" } else { "close" }
    :voided(entry) => "void {entry}"
    :corrected(entry, lots) => "correct {entry} {goods_words(lots)}"
    :crashed(_) | :counter_gone(_) => panic("the program has to notice a crash by itself")
  }
}

// Carries out the model's cues with commands, and with crashes that the program has to notice.
type Office { counters: Map<Name, HostProcess> = Map(), restarts: Int = 0, receipt: Text = "" }

// Returns what the command printed.
fn Office.record(edit self, event: Event) -> Text {
  if event is :started(shelf, _, true) {
    counter = start_at_terminal(command_for(event))
    @counters[shelf] = counter
    return counter.stdout()
  }

  if event is :finished(shelf, _, found) and @counters.swap_remove(shelf) is some(counter) {
    counter.type_text(if found.is_empty() { "empty\r" } else { "{goods_words(found)}\rdone\r" })
    expect counter.wait_for_exit(5s) == 0
    return counter.stdout()
  }

  result = run_command(command_for(event))
  expect result.exit_code == 0
  if event is :started(shelf, _, _) { @see_off(shelf) }
  if event is :closed(_) { @see_off_all() }
  result.stdout
}

// A terminal stops by itself once its count can't be finished.
fn Office.see_off(edit self, shelf: Name) {
  if @counters.swap_remove(shelf) is some(counter) { expect counter.wait_for_exit(5s) == 1 }
}

fn Office.see_off_all(edit self) {
  for shelf in @counters.keys() { @see_off(shelf) }
}

fn Office.follow(edit self, cue: Cue) {
  match cue {
    :record(entry, event) => {
      @receipt = @record(event)
      expect @receipt.contains("#{entry} ")
    }
    :recheck_after(entry, event, after) =>
      expect run_command("{command_for(event)} --after {after}").stdout.starts_with("#{entry} ")
    :hear(warnings) => expect below_zero(@receipt) == warnings
    :refuse(event) => expect run_command(command_for(event)).exit_code == 1
    :tear(event) => {
      _ = @record(event)
      tear_last_write(20)
      @see_off_all()
    }
    :restart => {
      main_host().power_loss()
      @counters.clear()
      @restarts += 1
      write_file(boot_id, "restart {@restarts}\n")
    }
    :stop_counter(shelf) => {
      counter = @counters.swap_remove(shelf) else panic("only a terminal's count is stopped")
      counter.signal(:kill)
      expect counter.wait_for_exit(5s) is not none
    }
    :see(stock, findings) => {
      expect squeezed(run_command("stock").stdout) == stock
      expect squeezed(run_command("report").stdout) == findings
    }
  }
}

fn play(day: [Happening]) {
  with_no_books(() => {
    var office = Office {}
    for cue in cues_for(day) { office.follow(cue) }
  })
}

type Day = List<Happening> where it.size <= 20

test "the program agrees with the model of the building" (day: Day) with scenarios {
  set_time_limit(120s)
  play(day)
}

test "even on a busy day" with scenarios { play(busy_day) }
