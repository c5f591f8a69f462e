// These tests run the real main on a simulated machine.
import tasks
import server/scenarios {
  CommandResult, HostProcess, check_all_or_nothing, check_concurrent, main_host, read_file,
  remove_file, run_command, start_command, wait, write_file,
}
import ./building { Cue, Happening, below_zero, busy_day, cues_for, squeezed }
import ./commands/scenes {
  Errand, boot_id, ending, enter_while_held, ok, refused, run_all, start_at_terminal,
  tear_last_write, while_journal_is_held, with_bank, with_counts, with_no_books, with_stocktake,
}

test "a damaged journal is neither used nor added to" with scenarios {
  with_bank(() => {
    damaged = (read_file("books/journal") else "").replace(`"B"`, `"C"`)
    write_file("books/journal", damaged)
    result = run_command(each("stock", "deliver A 4:1"))
    expect result.exit_code == 3 and result.stderr.contains("entry 1 is damaged")
    expect read_file("books/journal") == damaged
  })
}

test "nor is one whose last few entries are damaged, or whose lines end in CR LF" with scenarios {
  with_bank(() => {
    for _ in 0..3 { _ = ok("deliver A 4:100") }
    (from, to, entry) = each(("4:100", "4:900", 3), ("\n", "\r\n", 1))
    damaged = (read_file("books/journal") else "").replace(from, to)
    write_file("books/journal", damaged)
    result = run_command(each("stock", "log", "add-shelf C"))
    expect result.exit_code == 3 and result.stdout == ""
    expect result.stderr.contains("entry {entry} is damaged")
    expect read_file("books/journal") == damaged
  })
}

test "nor is one whose last entry alone has been changed" with scenarios {
  with_bank(() => {
    _ = ok("handout A 3:10")
    damaged = (read_file("books/journal") else "").replace(`"3:10"`, `"3:11"`)
    write_file("books/journal", damaged)
    result = run_command(each("stock", "deliver B 4:1"))
    expect result.exit_code == 3 and result.stdout == ""
    expect result.stderr.contains("entry 3 is damaged")
    expect read_file("books/journal") == damaged
  })
}

const retry_advice =
  "Once this is put right, look at log. If the movement isn't there, enter it again with --late."

test "a movement that fails on a full disk says what to do" with scenarios {
  with_bank(() => {
    main_host().edit_disk(disk => { disk.free_bytes = 0 })
    result = run_command("handout A 3:5")
    expect result.exit_code == 3 and result.stdout == ""
    expect result.stderr.lines() is [_, advice] and advice == retry_advice
  })
}

type Trouble = full_disk | damaged | shortened | no_journal | no_shelves

fn cause(trouble: Trouble) {
  match trouble {
    :full_disk => main_host().edit_disk(disk => { disk.free_bytes = 0 })
    :damaged => write_file("books/journal", "damaged\n")
    :shortened => write_file("books/journal", "")
    :no_journal => for file in raw_files { remove_file(file) }
    :no_shelves => for file in raw_files { write_file(file, "") }
  }
}

test "so does every movement that exits with 3, and no other command" with scenarios {
  with_bank(() => {
    trouble = each(Trouble.all)
    cause(trouble)
    for errand in Errand.all {
      result = run_command(errand.arguments)
      expect result.exit_code == if trouble == :no_shelves { 1 } else { 3 }
      expect result.stderr.ends_with("\n{retry_advice}\n") == (result.exit_code == 3)
    }

    for command in [
      "begin", "stock", "count A", "add-shelf C", "void 2", "correct 2 4:1", "recheck A 4 3:1",
    ] {
      expect not run_command(command).stderr.contains(retry_advice)
    }
  })
}

// After a fault the journal may have a torn line, and last-entry may be behind. If that were ahead,
// the commands that read the books would fail.
const raw_files: List<Text> = ["books/journal", "books/last-entry"]

test "whatever fails, a close adjusts every shelf once or none" with scenarios {
  with_counts(() => {
    check_all_or_nothing("close", reads: ["stock", "status"], ignored_files: raw_files)
  })
}

fn shortened(whole: Int, recorded: Int) -> Text {
  "stocktake: the journal's whole entries stop at {whole}, but last-entry says that it reached "
    + "{recorded}. Restore a newer journal, or else remove last-entry and enter the lost movements "
    + "again with --late\n"
}

test "an older copy of the journal stops every command, until it's put right" with scenarios {
  with_stocktake(() => {
    _ = ok("start A")
    older = read_file("books/journal") else ""
    _ = ok("handout A 3:10")
    newer = read_file("books/journal") else ""
    write_file("books/journal", older)
    for command in [
      "finish A 4 3:40", "add-shelf C", "deliver A 4:1", "handout A 3:1", "open A 4:1x120",
      "move A B 3:1", "begin", "start B", "count B", "confirm A 4", "status", "close --partial",
      "report", "stock", "log",
    ] {
      result = run_command(command)
      expect result.exit_code == 3 and result.stdout == ""
      expect result.stderr.starts_with(shortened(4, 5))
    }

    expect read_file("books/journal") == older and read_file("books/last-entry") == "5\n"
    if each(true, false) {
      write_file("books/journal", newer)
    } else {
      remove_file("books/last-entry")
      _ = ok("handout A 3:10 --late")
    }

    expect ok("finish A 4 3:40").contains("A: needs a recount")
    expect read_file("books/last-entry") == "6\n"
  })
}

test "so does a recorded entry that now looks torn" with scenarios {
  with_bank(() => {
    whole = read_file("books/journal") else ""
    write_file("books/journal", whole[..whole.size - each(1, 2, 60)])
    expect run_command("begin") == CommandResult { exit_code: 3, stderr: shortened(1, 2) }
  })
}

test "and a journal that's gone altogether isn't begun again" with scenarios {
  with_bank(() => {
    remove_file("books/journal")
    expect run_command(each("stock", "count A", "add-shelf A"))
      == CommandResult { exit_code: 3, stderr: shortened(0, 2) }
    expect read_file("books/journal") is none
  })
}

test "a last-entry that's missing, garbled or behind is renewed by the next entry" with scenarios {
  with_bank(() => {
    texts: List<Text?> = [none, "", "\0\0", "9x\n", "-9\n", "9".repeat(30), "1\n"]
    text = texts[each(0..texts.size)]
    if text is some(left) {
      write_file("books/last-entry", left)
    } else {
      remove_file("books/last-entry")
    }

    expect ok("stock").contains("3:50") and read_file("books/last-entry") == text
    expect ok("begin") == "#3 began a stocktake\n" and read_file("books/last-entry") == "3\n"
  })
}

test "one that can't be renewed doesn't make the entry fail" with scenarios {
  with_bank(() => {
    remove_file("books/last-entry")
    write_file("books/last-entry/in-the-way", "")
    result = run_command("handout A 3:1")
    expect result.exit_code == 0 and result.stdout == "#3 handed out 3:1 from A\n"
    expect result.stderr.starts_with("stocktake: #3 is recorded, but last-entry may be behind")
    expect ok("stock").contains("3:49")
  })
}

// Commands whose answers depend on their order, once A is being counted again.
table Rival | arguments: Str {
  add_shelf | "add-shelf C"
  handout   | "handout A 3:30"
  late      | "handout B 4:1x120 --late"
  move      | "move A B 4:1x120"
  move_back | "move B A 4:1x120"
  void      | "void 2"
  correct   | "correct 2 3:45"
  recount   | "start A --again"
  finish    | "finish A 8 3:20"
  recheck   | "recheck B 5 4:2x120"
  confirm   | "confirm A 8 --before 9"
  close     | "close --partial"
  begin     | "begin"
  stock     | "stock"
}

test "two commands at once act as if one ran after the other" with scenarios {
  set_time_limit(120s)
  with_counts(() => {
    _ = ok("start A --again")
    (first, second) = (each(Rival.all), each(Rival.all))
    check_concurrent(first.arguments, second.arguments, reads: ["stock", "status"])
  })
}

test "a finish doesn't overtake a handout that's waiting for the journal" with scenarios {
  with_stocktake(() => {
    _ = ok("start A")
    results = enter_while_held(["handout A 3:10", "finish A 4 3:40 4:3x120"])
    expect results[1].stdout.contains("A: needs a recount")
    run_all(["confirm A 4 --before 5", "close --partial"])
    expect ok("stock").contains("A      3:40 4:3x120\n")
  })
}

test "a count from a pipe doesn't overtake one either" with scenarios {
  with_stocktake(() => {
    results = enter_while_held(["handout A 3:10", "count A"])
    expect results[1].stdout.ends_with("A: accepted, and agrees with the books.\n")
  })
}

test "and isn't accepted if one overtakes its finish" with scenarios {
  with_stocktake(() => {
    expect enter_while_held(["count A", "handout A 3:10"])[0].stdout.contains("A: needs a recount")
  })
}

test "a close doesn't overtake a late handout" with scenarios {
  with_counts(() => {
    expect enter_while_held(["handout A 3:5 --late", "close"])[1]
      == refused("no count is accepted for A. To close without them, add --partial")
  })
}

test "a count at a terminal takes its turn when done is typed" with scenarios {
  with_stocktake(() => {
    counter = start_at_terminal("count A")
    is_done_first = each(true, false)
    while_journal_is_held(each(true, false), () => {
      if is_done_first { counter.type_text("3:50 4:3x120\rdone\r") }
      wait(4s)
      _ = start_command("handout A 3:10")
      wait(4s)
      if not is_done_first { counter.type_text("3:40 4:3x120\rdone\r") }
      wait(1s)
    })

    expect ending(counter).stdout
      .contains(if is_done_first { "A: accepted, and agrees" } else { "A: needs a recount" })
  })
}

test "a command says so if a suspended one keeps it waiting, and goes on if that's killed"
    with scenarios {
  with_bank(() => {
    var waiting = List<HostProcess>()
    while_journal_is_held(true, () => {
      waiting.push(start_command("handout A 3:1"))
      wait(1s)
      waiting[0].signal(:stop)
    })

    later = start_command("handout A 3:2")
    wait(12s)
    expect ok("stock").contains("3:50")
    waiting[0].signal(:kill)
    expect ending(later) == CommandResult {
      stdout: "#3 handed out 3:2 from A\n",
      stderr: "stocktake: waiting for an earlier command, which may have been suspended\n",
    }
  })
}

// A command that only reads takes no place in the queue.
type Waiter = Rival where it != :stock

table Gap | time: Duration {
  tiny    | 20ms
  short   | 300ms
  long    | 3s
}

// What happens to a command once they're all waiting. A suspended one is continued last of all.
type Fate = waits | killed | suspended

data Arrival { waiter: Waiter, gap: Gap, fate: Fate }
type Arrivals = List<Arrival> where it.size <= 6

test "waiting for the journal changes no answer, and a killed command holds nobody up" (
  arrivals: Arrivals,
  is_shared: Bool,
) with scenarios {
  set_time_limit(120s)
  with_counts(() => {
    _ = ok("start A --again")
    write_file("unhurried/journal", read_file("books/journal") else "")
    var waiting = List<(Arrival, HostProcess)>()
    while_journal_is_held(is_shared, () => {
      for arrival in arrivals {
        waiting.push((arrival, start_command(arrival.waiter.arguments)))
        wait(arrival.gap.time)
      }

      for (arrival, process) in waiting {
        if arrival.fate == :killed { process.signal(:kill) }
        if arrival.fate == :suspended { process.signal(:stop) }
      }
    })

    wait(1s)
    for (arrival, process) in waiting {
      if arrival.fate == :suspended { process.signal(:cont) }
    }

    for (arrival, process) in waiting {
      if arrival.fate == :killed { continue }
      (result, right) = (ending(process), run_command("--dir unhurried {arrival.waiter.arguments}"))
      expect result.stdout == right.stdout and result.exit_code == right.exit_code
    }

    for command in ["stock", "status"] { expect ok(command) == ok("--dir unhurried {command}") }
  })
}

test "whatever fails, a move changes both shelves or neither" with scenarios {
  with_bank(() => {
    check_all_or_nothing("move A B 4:1x120", reads: ["stock"], ignored_files: raw_files)
  })
}

test "and so does its void or its correction" with scenarios {
  set_time_limit(120s)
  with_bank(() => {
    _ = ok("move A B 4:1x120")
    command = each("void 3", "correct 3 3:5")
    check_all_or_nothing(command, reads: ["stock"], ignored_files: raw_files)
  })
}

test "whatever fails, a recheck replaces all of its sizes or none" with scenarios {
  set_time_limit(120s)
  with_counts(() => {
    command = "recheck A 4 3:50 4:3x120"
    check_all_or_nothing(command, reads: ["stock", "status"], ignored_files: raw_files)
  })
}

test "whatever fails, each slip is recorded once, and none that was confirmed is lost"
    with scenarios {
  set_time_limit(120s)
  with_counts(() => {
    commands = ["handout A 3:1 --slip 1", "close", "handout A 3:10 --slip 2"]
    results = simulate(() => tasks.map_index(3, at => run_command(commands[at])))

    // The volunteers can't be sure what went through, so they enter it all again.
    main_host().power_loss()
    for at, command in commands {
      retry = run_command(command)
      if results[at].exit_code == 0 or retry.exit_code != 0 {
        expect retry.exit_code == 1
        expect retry.stderr.contains(
          if command == "close" { "no stocktake" } else { "already recorded" }
        )
      }
    }

    expect run_command("stock").stdout.starts_with("""
      Shelf  Holds
      A      3:34 4:2x120
      B      4:1x120
      """)
  })
}

test "whatever fails, a count is accepted only if no handout is recorded during it" with scenarios {
  set_time_limit(120s)
  with_stocktake(() => {
    _ = ok("start A")
    handout = simulate(() => run_command("handout A 3:10"))
    left = read_file("books/journal") else ""
    is_untouched = left.lines().size == 4 and left.ends_with("\n")
    finish = run_command("finish A 4 3:40 4:3x120")
    expect finish.stdout.contains("A: accepted") == is_untouched
    if handout.exit_code == 0 { expect finish.stdout.contains("A: needs a recount") }
  })
}

test "whatever fails, an entry that the log has shown is never lost" with scenarios {
  with_bank(() => {
    _ = simulate(() => run_command("handout A 3:10"))
    shown = run_command("log").stdout
    main_host().power_loss()
    expect run_command("log").stdout == shown
  })
}

test "an entry whose sync fails is cut back out" with scenarios {
  with_bank(() => {
    before = ok("log")
    fault = "error(Disk.sync_yielding, 1, failed(other))"
    expect simulate(replay: fault, () => run_command("handout A 3:10")).exit_code == 3
    expect ok("log") == before
    _ = ok("deliver B 4:1")
    main_host().power_loss()
    expect ok("log").ends_with(" #3 delivered 4:1 to B\n")
  })
}

fn goods_words(lots: [Lot]) -> Text { lots.map(lot => "{lot}").join(" ") }

// The command by which a volunteer records the event.
fn command_for(event: Event) -> Text {
  match event {
    :shelves_added(shelves) => "add-shelf {names.join(shelves)}"
    :moved(movement) => {
      command = match movement.action {
        :deliver => "deliver {movement.shelf}"
        :handout => "handout {movement.shelf}"
        :open => "open {movement.shelf}"
        :move(to) => "move {movement.shelf} {to}"
      }

      "{command} {goods_words(movement.lots)}{if movement.is_late { " --late" } else { "" }}"
    }
    :begun => "begin"
    :started(shelf, again, at_terminal) =>
      "{if at_terminal { "count" } else { "start" }} {shelf}{if again { " --again" } else { "" }}"
    :finished(shelf, count, []) => "finish {shelf} {count} --empty"
    :finished(shelf, count, found) => "finish {shelf} {count} {goods_words(found)}"
    :rechecked(shelf, count, found) => "recheck {shelf} {count} {goods_words(found)}"
    :confirmed(shelf, count, before, after) => {
      answers = before.map(entry => "--before {entry}") + after.map(entry => "--after {entry}")
      "confirm {shelf} {count} {answers.join(" ")}"
    }
    :closed(is_partial) => if is_partial { "close --partial" } else { "close" }
    :voided(entry) => "void {entry}"
    :corrected(entry, lots) => "correct {entry} {goods_words(lots)}"
    :crashed(_) | :counter_gone(_) => panic("the program has to notice a crash by itself")
  }
}

// Carries out the model's cues with commands, and with crashes that the program has to notice.
type Office { counters: Map<Name, HostProcess> = Map(), restarts: Int = 0, receipt: Text = "" }

// Returns what the command printed.
fn Office.record(edit self, event: Event) -> Text {
  if event is :started(shelf, _, true) {
    counter = start_at_terminal(command_for(event))
    @counters[shelf] = counter
    return counter.stdout()
  }

  if event is :finished(shelf, _, found) and @counters.swap_remove(shelf) is some(counter) {
    counter.type_text(if found.is_empty() { "empty\r" } else { "{goods_words(found)}\rdone\r" })
    expect counter.wait_for_exit(5s) == 0
    return counter.stdout()
  }

  result = run_command(command_for(event))
  expect result.exit_code == 0
  if event is :started(shelf, _, _) { @see_off(shelf) }
  if event is :closed(_) { @see_off_all() }
  result.stdout
}

// A terminal stops by itself once its count can't be finished.
fn Office.see_off(edit self, shelf: Name) {
  if @counters.swap_remove(shelf) is some(counter) { expect counter.wait_for_exit(5s) == 1 }
}

fn Office.see_off_all(edit self) {
  for shelf in @counters.keys() { @see_off(shelf) }
}

fn Office.follow(edit self, cue: Cue) {
  match cue {
    :record(entry, event) => {
      @receipt = @record(event)
      expect @receipt.contains("#{entry} ")
    }
    :recheck_after(entry, event, after) =>
      expect run_command("{command_for(event)} --after {after}").stdout.starts_with("#{entry} ")
    :hear(warnings) => expect below_zero(@receipt) == warnings
    :refuse(event) => expect run_command(command_for(event)).exit_code == 1
    :tear(event) => {
      _ = @record(event)
      tear_last_write(20)
      @see_off_all()
    }
    :restart => {
      main_host().power_loss()
      @counters.clear()
      @restarts += 1
      write_file(boot_id, "restart {@restarts}\n")
    }
    :stop_counter(shelf) => {
      counter = @counters.swap_remove(shelf) else panic("only a terminal's count is stopped")
      counter.signal(:kill)
      expect counter.wait_for_exit(5s) is not none
    }
    :see(stock, findings) => {
      expect squeezed(run_command("stock").stdout) == stock
      expect squeezed(run_command("report").stdout) == findings
    }
  }
}

fn play(day: [Happening]) {
  with_no_books(() => {
    var office = Office {}
    for cue in cues_for(day) { office.follow(cue) }
  })
}

type Day = List<Happening> where it.size <= 20

test "the program agrees with the model of the building" (day: Day) with scenarios {
  set_time_limit(120s)
  play(day)
}

test "even on a busy day" with scenarios { play(busy_day) }
