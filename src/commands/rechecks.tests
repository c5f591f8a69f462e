// Rechecks. The one test that fails the disk under a recheck is in disk_faults.tests.
import server/scenarios { CommandResult, check_concurrent, read_file, run_command, write_file }
import ../journal { Entry }
import ../samples { lots, name }
import ./scenes {
  boot_id, carried_back, enter_while_held, not_a_movement, ok, one_case, refused, run_all,
  still_misplaced, with_counts, with_no_books, with_stocktake,
}

// ## What they record

// The journal has four entries when the scene begins.
fn with_two_full_shelves(scene: fn()) {
  with_no_books(() => {
    run_all(["add-shelf A1 B2", "deliver A1 4:3x120 4:20 3:50", "deliver B2 N:2x100", "begin"])
    scene()
  })
}

test "a recheck replaces all that the count found of its sizes, and of no other" with scenarios {
  with_two_full_shelves(() => {
    stock = ok("stock")
    expect run_command("count A1", input: "4:3x12 4:20\ndone\n").stdout.ends_with("""
      #6 finished count 5 of A1: 4:20 4:3x12
      A1: accepted, with an adjustment of 3:-50 4:3x12 4:-3x120.

      """)
    expect ok("recheck A1 5 4:3x120 4:20")
      == "#7 rechecked count 5 of A1: 4:20 4:3x120\nA1: accepted, with an adjustment of 3:-50.\n"
    expect ok("recheck A1 5 3:30 3:15")
      == "#8 rechecked count 5 of A1: 3:45\nA1: accepted, with an adjustment of 3:-5.\n"
    expect run_command("recheck A1 6 3:50")
      == refused("6 isn't that shelf's current count. See status")
    expect ok("recheck A1 5 4:3x120")
      == "#9 rechecked count 5 of A1: 4:3x120\nA1: accepted, with an adjustment of 3:-5 4:-20.\n"
    expect ok("status").contains("A1     5      accepted, with an adjustment of 3:-5 4:-20\n")
    expect ok("stock") == stock
    expect ok("close --partial") == """
      #10 closed the stocktake

      Diapers by size:
      Size  Expected  Found  Result
      3           50     45  5 short
      4          380    360  20 short

      Shelves that differ from the books:
      Shelf  Adjustment
      A1     3:-5 4:-20

      Left out, with no accepted count: B2

      """
    expect ok("stock").contains("A1     3:45 4:3x120\n")
    expect run_command("recheck A1 5 3:50") == refused("no stocktake is open. To open one: begin")
  })
}

test "only a shelf's current count can be rechecked, once it's finished" with scenarios {
  with_two_full_shelves(() => {
    run_all(["start B2", "start A1", "finish A1 6 3:50", "start A1 --again"])
    if each(true, false) { write_file(boot_id, "second\n") }
    before = read_file("books/journal")
    expect run_command("recheck B2 5 N:2x100")
      == refused("count 5 was never finished, so it can't be rechecked")
    expect run_command("recheck A1 6 3:50")
      == refused("6 isn't that shelf's current count. See status")
    expect run_command("recheck C 6 3:50") == refused("there's no shelf C. To add it: add-shelf C")
    for goods in ["", " 3:0", " --empty"] {
      expect run_command("recheck A1 8{goods}").exit_code == 2
    }

    expect read_file("books/journal") == before
  })
}

test "each recheck has a line of its own in the log, and isn't a movement" with scenarios {
  with_counts(() => {
    run_all(["recheck A 4 3:45", "recheck A 4 5:1 3:2 3:3"])
    expect run_command(each("void 8", "correct 8 3:1")) == not_a_movement(8)
    expect ok("log").lines()[5..].map(line => copy line[line.find_or_end('#')..]) == [
      "#6 finished count 4 of A: 3:45 4:2x120",
      "#7 finished count 5 of B: 4:1x120",
      "#8 rechecked count 4 of A: 3:45",
      "#9 rechecked count 4 of A: 3:5 5:1",
    ]
  })
}

// ## --after

// Count 4 of A found 3:5 for 3:50, and #6 has handed out 3:10 since.
fn with_handout_since_count(scene: fn()) {
  with_stocktake(() => {
    run_all(["start A", "finish A 4 3:5 4:3x120", "handout A 3:10"])
    scene()
  })
}

fn moved_since(entry: Int, movement: Str) -> CommandResult {
  refused(
    "a size that you name has moved: #{entry} {movement}. "
      + "Count again, or add --after {entry} if the counting began after it"
  )
}

fn nothing_moved() -> CommandResult {
  refused("no size that you name has moved since it was counted, so leave out --after")
}

test "a recheck doesn't undo a handout that was made while it was counted" with scenarios {
  with_handout_since_count(() => {
    before = read_file("books/journal")
    expect run_command("recheck A 4 3:50") == moved_since(6, "handed out 3:10 from A")
    expect read_file("books/journal") == before
  })
}

test "a recheck needs --after just if its own sizes have moved since they were counted"
    with scenarios {
  with_handout_since_count(() => {
    expect run_command("recheck A 4 4:3x120 --after 6") == nothing_moved()
    expect ok("recheck A 4 4:3x120")
      == "#7 rechecked count 4 of A: 4:3x120\nA: accepted, with an adjustment of 3:-45.\n"
    for other in [-1, 0, 2, 5, 7, 8] {
      expect run_command("recheck A 4 3:40 --after {other}")
        == moved_since(6, "handed out 3:10 from A")
    }

    for options in ["--after", "--after six", "--after 5 --after=6"] {
      expect run_command("recheck A 4 3:40 {options}").exit_code == 2
    }

    expect run_command("recheck A 5 3:40")
      == refused("5 isn't that shelf's current count. See status")
    expect ok("recheck A 4 3:40 --after 6")
      == "#8 rechecked count 4 of A: 3:40\nA: accepted, and agrees with the books.\n"
    expect run_command("recheck A 4 3:38 --after 6") == nothing_moved()
    expect ok("recheck A 4 3:38")
      == "#9 rechecked count 4 of A: 3:38\nA: accepted, with an adjustment of 3:-2.\n"
  })
}

test "a recheck's --after gives the latest movement of its sizes, by the goods that each has now"
    with scenarios {
  with_handout_since_count(() => {
    recheck = "recheck A 4 3:40 4:3x120"
    run_all(["open A 4:1x120", "handout A 3:5", "void 8"])
    expect run_command("{recheck} --after 6") == moved_since(7, "opened 4:1x120 on A")
    run_all(["move B A 5:1", "deliver B 3:1", "correct 10 3:1"])
    expect run_command("{recheck} --after 7") == moved_since(10, "moved 3:1 from B to A")
    run_all(["correct 10 5:1", "void 7"])
    _ = ok("{recheck} --after 6")

    // That movement was entered before the recheck, whatever its goods turn out to have been.
    run_all(["correct 10 3:1", recheck])
  })
}

test "a recheck that an earlier version recorded without --after stands" with scenarios {
  with_handout_since_count(() => {
    entry = Entry {
      number: 7,
      at: Moment.epoch(),
      boot: "first",
      events: [:rechecked(name("A"), 4, lots("3:50"))],
    }

    line = journal.addition(journal.End { next_number: 7, is_torn: false }, entry)
    write_file("books/journal", concat([read_file("books/journal") else "", line]))
    expect ok("status").contains("A      4      accepted, with an adjustment of 3:10\n")
  })
}

// ## Movements before and after one

test "what moved between a count and its recheck, or later, is neither repeated nor undone"
    with scenarios {
  with_counts(() => {
    run_all(["handout A 3:10 4:1x120", "open A 4:1x120", "deliver A 5:7"])
    expect ok("recheck A 4 3:40 --after 8")
      .ends_with("A: accepted, with an adjustment of 4:-1x120.\n")
    expect ok("recheck A 4 4:120 4:1x120 5:7 --after 10").ends_with("agrees with the books.\n")
    _ = ok("handout A 3:1")
    expect ok("close").contains("3           40     40  even\n")
    expect ok("stock").contains("A      3:39 4:120 4:1x120 5:7\n")
  })
}

test "a recheck settles no overlap, whose answer then only goes for the other sizes"
    with scenarios {
  with_stocktake(() => {
    run_all(["start A", "handout A 3:10 4:1x120", "finish A 4 3:5 4:2x120"])
    expect ok("recheck A 4 3:40 --after 5") == """
      #7 rechecked count 4 of A: 3:40
      A: needs a recount, since a movement overlaps it.
        #5 handed out 3:10 4:1x120 from A
      To recount: start A
      Or, if you're sure whether each came before or after you counted those diapers:
        confirm A 4 --before/--after 5

      """
    (answer, cases) = each(("--before", 2), ("--after", 1))
    run_all(["confirm A 4 {answer} 5", "close --partial"])
    expect ok("stock").contains("A      3:40 4:{cases}x120\n")
  })
}

test "a slip that's entered after a recheck may have come before it, or after" with scenarios {
  with_counts(() => {
    _ = ok("recheck A 4 3:40")
    expect ok("handout A 3:10 --late").contains("A: needs a recount")
    (answer, left) = each(("--before", 40), ("--after", 30))
    run_all(["confirm A 4 {answer} 9", "close"])
    expect ok("stock").contains("A      3:{left} 4:2x120\n")
  })
}

test "a slip from between a count and its recheck is settled by rechecking again" with scenarios {
  with_counts(() => {
    run_all(["recheck A 4 3:40", "handout A 3:10 4:1x120 --late", "recheck A 4 3:40 --after 9"])
    run_all(["confirm A 4 --after 9", "close"])
    expect ok("stock").contains("A      3:40 4:1x120\n")
  })
}

test "a recheck doesn't overtake a handout, but is refused for it" with scenarios {
  with_counts(() => {
    expect enter_while_held(["handout A 3:10", "recheck A 4 3:40"])[1]
      == moved_since(8, "handed out 3:10 from A")
  })
}

test "a recheck sees a movement that's entered at the same time just if that's first"
    with scenarios {
  with_counts(() => {
    other = each("handout A 3:10", "recheck A 4 3:41 4:1", "close")
    check_concurrent("recheck A 4 3:40", other, reads: ["stock", "status", "report"])
  })
}

// ## Voids and corrections

test "a recheck that saw a movement expects its corrected goods, of its own sizes" with scenarios {
  with_counts(() => {
    run_all(["handout A 3:10 4:1x120", "recheck A 4 3:45 --after 8"])
    expect ok("correct 8 3:5 4:2x120").ends_with("A: accepted, with an adjustment of 4:-1x120.\n")
    expect ok("void 8").ends_with("A: accepted, with an adjustment of 3:-5 4:-1x120.\n")
    run_all(["handout A 3:1", "correct 12 3:2", "close"])
    expect ok("stock").contains("A      3:43 4:2x120\n")
  })
}

test "a recheck expects the corrected goods of an overlap, whatever the answer for it was"
    with scenarios {
  with_stocktake(() => {
    run_all(["start A", "handout A 3:10 4:1x120", "finish A 4 3:5 4:3x120"])
    run_all(["confirm A 4 {each("--before", "--after")} 5", "recheck A 4 3:45 --after 5"])
    expect ok("correct 5 3:5 4:2x120").contains("A: needs a recount")
    (command, cases) = each(("confirm A 4 --after 5", 1), ("void 5", 3))
    run_all([command, "close --partial"])
    expect ok("stock").contains("A      3:45 4:{cases}x120\n")
  })
}

test "a close puts right the sizes of a movement that a recheck saw, and no others" with scenarios {
  with_counts(() => {
    run_all(["handout A 3:10 4:1x120", "recheck A 4 3:45 --after 8", "close"])
    report = ok("report")
    expect ok("correct 8 3:50 4:1x120").ends_with("that #10 closed has already put A right.\n")
    expect ok("correct 8 3:5 4:3x120") == """
      #12 corrected #8 to: handed out 3:5 4:3x120 from A
      The stocktake that #10 closed has already put size 3 on A right.
      The books now show 4:-1x120 on A. Is a delivery, a move or an opened case missing?

      """
    expect ok("stock").contains("A      3:45 4:-1x120\n")
    expect ok("report").starts_with("{report}\nWith corrections since the close:\n")
    expect ok("report").contains("3           45     45  even\n")

    run_all(["begin", "start A", "finish A 14 3:45 4:2x120", "close --partial"])
    expect ok("void 8") == """
      #17 voided #8: handed out 3:5 4:3x120 from A
      The stocktake that #10 closed has already put size 3 on A right.
      The stocktake that #16 closed has already put size 4 on A right.

      """
    expect ok("stock").contains("A      3:45 4:2x120\n")
  })
}

// ## Misplaced cases

test "no case is called found on a shelf whose recheck didn't find it" with scenarios {
  with_no_books(() => {
    run_all(["add-shelf A B", "deliver A 4:3x120", "begin", "start A", "finish A 4 4:2x120"])
    run_all(["start B", "finish B 6 4:1x120 4:5", "move B A 4:1x120"])
    run_all(["recheck B 6 4:6 --after 8", "close"])
    expect ok("report") == """
      The stocktake that #10 closed.

      Diapers by size:
      Size  Expected  Found  Result
      4          240    246  6 over

      Shelves that differ from the books:
      Shelf  Adjustment
      A      4:-1x120
      B      4:6 4:1x120

      """
  })
}

test "a case isn't carried back by a move that the recheck which found it had seen" with scenarios {
  with_stocktake(() => {
    run_all(["start A", "finish A 4 4:2x120 3:50", "deliver B 4:1x120", "start B"])
    run_all(["finish B 7 4:1x120", "move B A 4:1x120", "recheck B 7 4:1x120 --after 9"])
    expect ok("report").ends_with("B      4:1x120\n{still_misplaced}{one_case}")
    run_all(["move B A 4:1x120", "recheck B 7 3:1"])
    expect ok("report").ends_with("B      3:1 4:1x120\n{carried_back}{one_case}")
  })
}
