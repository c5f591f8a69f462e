// Commands that run at the same time, or wait for the journal. A recheck's own races are in
// rechecks.tests.
import server/scenarios {
  CommandResult, HostProcess, check_concurrent, read_file, run_command, start_command, wait,
  write_file,
}
import ./scenes {
  ending, enter_while_held, ok, refused, run_all, start_at_terminal, while_journal_is_held,
  with_bank, with_counts, with_stocktake,
}

// ## Nothing overtakes an earlier command

test "a finish doesn't overtake a handout that's waiting for the journal" with scenarios {
  with_stocktake(() => {
    _ = ok("start A")
    results = enter_while_held(["handout A 3:10", "finish A 4 3:40 4:3x120"])
    expect results[1].stdout.contains("A: needs a recount")
    run_all(["confirm A 4 --before 5", "close --partial"])
    expect ok("stock").contains("A      3:40 4:3x120\n")
  })
}

test "a count from a pipe doesn't overtake a handout that's waiting for the journal"
    with scenarios {
  with_stocktake(() => {
    results = enter_while_held(["handout A 3:10", "count A"])
    expect results[1].stdout.ends_with("A: accepted, and agrees with the books.\n")
  })
}

test "a count from a pipe isn't accepted if a handout gets in before its finish" with scenarios {
  with_stocktake(() => {
    expect enter_while_held(["count A", "handout A 3:10"])[0].stdout.contains("A: needs a recount")
  })
}

test "a close doesn't overtake a late handout" with scenarios {
  with_counts(() => {
    expect enter_while_held(["handout A 3:5 --late", "close"])[1]
      == refused("no count is accepted for A. To close without them, add --partial")
  })
}

test "a count at a terminal takes its turn when done is typed" with scenarios {
  with_stocktake(() => {
    counter = start_at_terminal("count A")
    is_done_first = each(true, false)
    while_journal_is_held(each(true, false), () => {
      if is_done_first { counter.type_text("3:50 4:3x120\rdone\r") }
      wait(4s)
      _ = start_command("handout A 3:10")
      wait(4s)
      if not is_done_first { counter.type_text("3:40 4:3x120\rdone\r") }
      wait(1s)
    })

    expect ending(counter).stdout
      .contains(if is_done_first { "A: accepted, and agrees" } else { "A: needs a recount" })
  })
}

test "a command says so if a suspended one keeps it waiting, and goes on if that's killed"
    with scenarios {
  with_bank(() => {
    var waiting = List<HostProcess>()
    while_journal_is_held(true, () => {
      waiting.push(start_command("handout A 3:1"))
      wait(1s)
      waiting[0].signal(:stop)
    })

    later = start_command("handout A 3:2")
    wait(12s)
    expect ok("stock").contains("3:50")
    waiting[0].signal(:kill)
    expect ending(later) == CommandResult {
      stdout: "#3 handed out 3:2 from A\n",
      stderr: "stocktake: waiting for an earlier command, which may have been suspended\n",
    }
  })
}

// ## Any commands together

// Commands whose answers depend on their order, once A is being counted again.
table Rival | arguments: Str {
  add_shelf | "add-shelf C"
  handout   | "handout A 3:30"
  late      | "handout B 4:1x120 --late"
  move      | "move A B 4:1x120"
  move_back | "move B A 4:1x120"
  void      | "void 2"
  correct   | "correct 2 3:45"
  recount   | "start A --again"
  finish    | "finish A 8 3:20"
  recheck   | "recheck B 5 4:2x120"
  confirm   | "confirm A 8 --before 9"
  close     | "close --partial"
  begin     | "begin"
  stock     | "stock"
}

test "two commands at once act as if one ran after the other" with scenarios {
  set_time_limit(120s)
  with_counts(() => {
    _ = ok("start A --again")
    (first, second) = (each(Rival.all), each(Rival.all))
    check_concurrent(first.arguments, second.arguments, reads: ["stock", "status"])
  })
}

// A command that only reads takes no place in the queue.
type Waiter = Rival where it != :stock

table Gap | time: Duration {
  tiny    | 20ms
  short   | 300ms
  long    | 3s
}

// What happens to a command once they're all waiting. A suspended one is continued last of all.
type Fate = waits | killed | suspended

data Arrival { waiter: Waiter, gap: Gap, fate: Fate }
type Arrivals = List<Arrival> where it.size <= 6

test "waiting for the journal changes no answer, and a killed command holds nobody up" (
  arrivals: Arrivals,
  is_shared: Bool,
) with scenarios {
  set_time_limit(120s)
  with_counts(() => {
    _ = ok("start A --again")
    write_file("unhurried/journal", read_file("books/journal") else "")
    var waiting = List<(Arrival, HostProcess)>()
    while_journal_is_held(is_shared, () => {
      for arrival in arrivals {
        waiting.push((arrival, start_command(arrival.waiter.arguments)))
        wait(arrival.gap.time)
      }

      for (arrival, process) in waiting {
        if arrival.fate == :killed { process.signal(:kill) }
        if arrival.fate == :suspended { process.signal(:stop) }
      }
    })

    wait(1s)
    for (arrival, process) in waiting {
      if arrival.fate == :suspended { process.signal(:cont) }
    }

    for (arrival, process) in waiting {
      if arrival.fate == :killed { continue }
      (result, right) = (ending(process), run_command("--dir unhurried {arrival.waiter.arguments}"))
      expect result.stdout == right.stdout and result.exit_code == right.exit_code
    }

    for command in ["stock", "status"] { expect ok(command) == ok("--dir unhurried {command}") }
  })
}
