// Commands that meet a full or failing disk, a kill or a power cut.
import tasks
import server/scenarios {
  check_all_or_nothing, main_host, read_file, remove_file, run_command, write_file,
}
import ./scenes { Errand, ok, with_bank, with_counts, with_stocktake }

// After a fault the journal may have a torn line, and last-entry may be behind. If that were ahead,
// the commands that read the books would fail.
const raw_files: List<Text> = ["books/journal", "books/last-entry"]

// ## What a volunteer is told

const retry_advice =
  "Once this is put right, look at log. If the movement isn't there, enter it again with --late."

test "a movement that fails on a full disk says what to do" with scenarios {
  with_bank(() => {
    main_host().edit_disk(disk => { disk.free_bytes = 0 })
    result = run_command("handout A 3:5")
    expect result.exit_code == 3 and result.stdout == ""
    expect result.stderr.lines() is [_, advice] and advice == retry_advice
  })
}

type Trouble = full_disk | damaged | shortened | no_journal | no_shelves

fn cause(trouble: Trouble) {
  match trouble {
    :full_disk => main_host().edit_disk(disk => { disk.free_bytes = 0 })
    :damaged => write_file("books/journal", "damaged\n")
    :shortened => write_file("books/journal", "")
    :no_journal => for file in raw_files { remove_file(file) }
    :no_shelves => for file in raw_files { write_file(file, "") }
  }
}

test "every movement that exits with 3 says to enter it again, and no other command does"
    with scenarios {
  with_bank(() => {
    trouble = each(Trouble.all)
    cause(trouble)
    for errand in Errand.all {
      result = run_command(errand.arguments)
      expect result.exit_code == if trouble == :no_shelves { 1 } else { 3 }
      expect result.stderr.ends_with("\n{retry_advice}\n") == (result.exit_code == 3)
    }

    for command in [
      "begin", "stock", "count A", "add-shelf C", "void 2", "correct 2 4:1", "recheck A 4 3:1",
    ] {
      expect not run_command(command).stderr.contains(retry_advice)
    }
  })
}

// ## All or nothing

test "whatever fails, a move changes both shelves or neither" with scenarios {
  with_bank(() => {
    check_all_or_nothing("move A B 4:1x120", reads: ["stock"], ignored_files: raw_files)
  })
}

test "whatever fails, a move's void or correction changes both shelves or neither" with scenarios {
  set_time_limit(120s)
  with_bank(() => {
    _ = ok("move A B 4:1x120")
    command = each("void 3", "correct 3 3:5")
    check_all_or_nothing(command, reads: ["stock"], ignored_files: raw_files)
  })
}

test "whatever fails, a recheck replaces all of its sizes or none" with scenarios {
  set_time_limit(120s)
  with_counts(() => {
    command = "recheck A 4 3:50 4:3x120"
    check_all_or_nothing(command, reads: ["stock", "status"], ignored_files: raw_files)
  })
}

test "whatever fails, a close adjusts every shelf once or none" with scenarios {
  with_counts(() => {
    check_all_or_nothing("close", reads: ["stock", "status"], ignored_files: raw_files)
  })
}

// ## Nothing lost, and nothing twice

test "whatever fails, each slip is recorded once, and none that was confirmed is lost"
    with scenarios {
  set_time_limit(120s)
  with_counts(() => {
    commands = ["handout A 3:1 --slip 1", "close", "handout A 3:10 --slip 2"]
    results = simulate(() => tasks.map_index(3, at => run_command(commands[at])))

    // The volunteers can't be sure what went through, so they enter it all again.
    main_host().power_loss()
    for at, command in commands {
      retry = run_command(command)
      if results[at].exit_code == 0 or retry.exit_code != 0 {
        expect retry.exit_code == 1
        expect retry.stderr.contains(
          if command == "close" { "no stocktake" } else { "already recorded" }
        )
      }
    }

    expect run_command("stock").stdout.starts_with("""
      Shelf  Holds
      A      3:34 4:2x120
      B      4:1x120
      """)
  })
}

test "whatever fails, a count is accepted only if no handout is recorded during it" with scenarios {
  set_time_limit(120s)
  with_stocktake(() => {
    _ = ok("start A")
    handout = simulate(() => run_command("handout A 3:10"))
    left = read_file("books/journal") else ""
    is_untouched = left.lines().size == 4 and left.ends_with("\n")
    finish = run_command("finish A 4 3:40 4:3x120")
    expect finish.stdout.contains("A: accepted") == is_untouched
    if handout.exit_code == 0 { expect finish.stdout.contains("A: needs a recount") }
  })
}

test "whatever fails, an entry that the log has shown is never lost" with scenarios {
  with_bank(() => {
    _ = simulate(() => run_command("handout A 3:10"))
    shown = run_command("log").stdout
    main_host().power_loss()
    expect run_command("log").stdout == shown
  })
}

test "an entry whose sync fails is cut back out" with scenarios {
  with_bank(() => {
    before = ok("log")
    fault = "error(Disk.sync_yielding, 1, failed(other))"
    expect simulate(replay: fault, () => run_command("handout A 3:10")).exit_code == 3
    expect ok("log") == before
    _ = ok("deliver B 4:1")
    main_host().power_loss()
    expect ok("log").ends_with(" #3 delivered 4:1 to B\n")
  })
}
