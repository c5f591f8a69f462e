// Voids and corrections. Those that a recheck has a part in are in rechecks.tests.
import server/scenarios { read_file, run_command, write_file }
import ./scenes {
  boot_id, not_a_movement, ok, refused, run_all, with_bank, with_counts, with_no_books,
  with_stocktake,
}

// ## What they record

test "a voided movement never happened, and its slip can be used again" with scenarios {
  with_bank(() => {
    before = ok("stock")
    _ = ok("open A 4:1x120 --slip 7 --late")
    expect ok("void 3") == "#4 voided #3: opened 4:1x120 on A, slip 7, entered late\n"
    expect ok("stock") == before
    _ = ok("handout A 3:1 --slip 7")

    // Voiding it again doesn't free the slip from its new movement.
    expect run_command("void 3") == refused("#3 has already been voided, by #4")
    expect run_command("handout A 3:1 --slip 7") == refused("slip 7 is already recorded, as #5")
  })
}

test "only a movement can be voided" with scenarios {
  with_stocktake(() => {
    _ = ok("void 2")
    before = read_file("books/journal")
    for entry in [-1, 0, 1, 3, 4, 5] { expect run_command("void {entry}") == not_a_movement(entry) }
    for command in ["void", "void two", "void 2 4:1"] { expect run_command(command).exit_code == 2 }
    expect read_file("books/journal") == before
  })
}

test "a corrected movement keeps all but its goods, and can be corrected again or voided"
    with scenarios {
  with_bank(() => {
    _ = ok("move A B 4:1x120 --slip 7 --late")
    expect ok("correct 3 3:5")
      == "#4 corrected #3 to: moved 3:5 from A to B, slip 7, entered late\n"
    expect ok("stock").contains("A      3:45 4:3x120\nB      3:5\n")
    expect run_command("handout A 3:1 --slip 7") == refused("slip 7 is already recorded, as #3")
    _ = ok("correct 3 3:6 4:2x120")
    expect ok("stock").contains("A      3:44 4:1x120\nB      3:6 4:2x120\n")
    expect ok("void 3") == "#6 voided #3: moved 3:6 4:2x120 from A to B, slip 7, entered late\n"
    expect ok("stock").contains("A      3:50 4:3x120\nB      nothing\n")
  })
}

test "a correction that changes nothing, or makes no sense, records nothing" with scenarios {
  with_bank(() => {
    run_all(["open A 4:1x120", "correct 3 4:2x120", "handout A 3:1", "void 5"])
    before = read_file("books/journal")
    for entry in [0, 1, 4, 6, 7] {
      expect run_command("correct {entry} 4:1x120") == not_a_movement(entry)
    }

    expect run_command("correct 5 3:2") == refused("#5 has already been voided, by #6")
    expect run_command("correct 3 4:2x120") == refused("#3 already has those goods")
    expect run_command("correct 2 3:50x1 4:1x120 4:2x120") == refused("#2 already has those goods")
    expect run_command("correct 3 4:1x120 4:5")
      == refused("only cases can be opened, such as 4:1x120")
    for command in ["correct 3", "correct 3 4:0"] { expect run_command(command).exit_code == 2 }
    expect read_file("books/journal") == before

    // As many diapers in other packs are other goods.
    _ = ok("correct 2 3:50 4:3x60 4:2x90")
  })
}

test "the log keeps a movement's line, and names its latest void or correction" with scenarios {
  with_bank(() => {
    write_file(boot_id, "second\n")
    run_all(["handout A 3:1 --slip 7", "correct 2 4:1", "correct 3 3:2", "correct 2 4:2", "void 3"])
    expect ok("log").lines().map(line => copy line[line.find_or_end('#')..]) == [
      "#1 added A B",
      "#2 delivered 4:3x120 3:50 to A (corrected by #6)",
      "#3 noticed that the machine restarted",
      "#3 handed out 3:1 from A, slip 7 (voided by #7)",
      "#4 corrected #2 to: delivered 4:1 to A",
      "#5 corrected #3 to: handed out 3:2 from A, slip 7",
      "#6 corrected #2 to: delivered 4:2 to A",
      "#7 voided #3: handed out 3:2 from A, slip 7",
    ]
  })
}

// ## While a count is open

// Count 4 of A1 is finished, and the opening in #5 overlaps it.
fn with_overlapping_opening(scene: fn()) {
  with_no_books(() => {
    run_all(["add-shelf A1", "deliver A1 4:3x120", "begin", "start A1"])
    run_all(["open A1 4:1x120 --slip 31", "finish A1 4 4:3x120"])
    scene()
  })
}

test "a count is accepted once its only overlap is voided" with scenarios {
  with_overlapping_opening(() => {
    expect ok("void 5") == """
      #7 voided #5: opened 4:1x120 on A1, slip 31
      A1: accepted, and agrees with the books.

      """
  })
}

test "a count that a crash has interrupted isn't accepted once its only overlap is voided"
    with scenarios {
  with_stocktake(() => {
    run_all(["start A", "handout A 3:1"])
    write_file(boot_id, "second\n")
    expect ok("void 5") == "#6 voided #5: handed out 3:1 from A\n"
    expect ok("status").contains("A      4      needs a recount, since the machine restarted")
  })
}

test "a count that saw a movement expects its corrected goods" with scenarios {
  with_overlapping_opening(() => {
    _ = ok("void 5")
    expect ok("correct 2 4:4x120") == """
      #8 corrected #2 to: delivered 4:4x120 to A1
      A1: accepted, with an adjustment of 4:-1x120.

      """
  })
}

test "correcting a confirmed overlap withdraws its answer" with scenarios {
  with_no_books(() => {
    run_all(["add-shelf A1", "deliver A1 3:50 4:50", "begin", "start A1", "handout A1 3:10"])
    run_all(["finish A1 4 3:50 4:40", "confirm A1 4 {each("--before", "--after")} 5"])
    expect ok("correct 5 4:10") == """
      #8 corrected #5 to: handed out 4:10 from A1
      A1: needs a recount, since a movement overlaps it.
        #5 handed out 4:10 from A1
      To recount: start A1
      Or, if you're sure whether each came before or after you counted those diapers:
        confirm A1 4 --before/--after 5

      """
    expect ok("confirm A1 4 --before 5") == """
      #9 confirmed count 4 of A1: #5 came before it
      A1: accepted, and agrees with the books.

      """
  })
}

test "correcting an overlap leaves the other answers, and the overlaps stay in entry order"
    with scenarios {
  with_stocktake(() => {
    run_all([
      "start A",
      "handout A 3:1",
      "handout A 3:2",
      "handout A 3:3",
      "finish A 4 4:3x120 3:23",
    ])
    run_all(["confirm A 4 --before 5 --before 6 --after 7", "handout A 3:4 --late"])
    run_all(["correct 7 3:30", "correct 10 3:15"])
    expect ok("correct 5 3:10").contains("""
      A: needs a recount, since a movement overlaps it.
        #5 handed out 3:10 from A
        #7 handed out 3:30 from A
        #10 handed out 3:15 from A, entered late
      To recount
      """)
    expect ok("confirm A 4 --before 5 --after 7 --before 10").ends_with("agrees with the books.\n")
  })
}

test "a correction tells of each shelf, source first, and then of what it took below zero"
    with scenarios {
  with_stocktake(() => {
    run_all(["move A B 3:10", "handout B 3:10 4:5", "start A", "finish A 6 3:40 4:2x120"])
    run_all(["start B", "finish B 8 --empty", "handout B 3:1 --late"])
    expect ok("correct 4 4:1x120 5:1").starts_with("""
      #11 corrected #4 to: moved 4:1x120 5:1 from A to B
      A: accepted, with an adjustment of 3:-10 5:1.
      B: needs a recount, since a movement overlaps it.
      """)
    run_all(["handout A 3:45 4:1x120", "handout B 4:1x120"])
    expect ok("correct 4 3:20").ends_with("""
        confirm B 8 --before/--after 10
      With its count, A would hold 3:-5. Is a delivery, a move or an opened case missing?
      The books now show 4:-1x120 on B. Is a delivery, a move or an opened case missing?

      """)
  })
}

// ## After a close

test "voiding a move leaves alone the end that a close has put right" with scenarios {
  with_no_books(() => {
    run_all(["add-shelf A1 B2", "deliver A1 4:10x120", "move A1 B2 4:2x120", "handout B2 4:1x120"])
    run_all(["begin", "start A1", "finish A1 6 4:10x120", "close --partial"])
    expect ok("void 3") == """
      #9 voided #3: moved 4:2x120 from A1 to B2
      The stocktake that #8 closed has already put A1 right.
      The books now show 4:-1x120 on B2. Is a delivery, a move or an opened case missing?

      """
    expect ok("stock") == """
      Shelf  Holds
      A1     4:10x120
      B2     4:-1x120

      Size  Diapers
      4       1,080

      """
  })
}

test "a mistake that a close has put right only changes the end of its report" with scenarios {
  with_no_books(() => {
    run_all(["add-shelf A1", "deliver A1 4:20x120 --slip D7", "begin", "start A1"])
    run_all(["finish A1 4 4:2x120", "close", "handout A1 4:1x120"])
    stock = ok("stock")
    expect ok("correct 2 4:3x120") == """
      #8 corrected #2 to: delivered 4:3x120 to A1, slip D7
      The stocktake that #6 closed has already put A1 right.

      """
    expect ok("stock") == stock
    expect ok("report") == """
      The stocktake that #6 closed.

      Diapers by size:
      Size  Expected  Found  Result
      4        2,400    240  2,160 short

      Shelves that differ from the books:
      Shelf  Adjustment
      A1     4:-18x120

      With corrections since the close:

      Diapers by size:
      Size  Expected  Found  Result
      4          360    240  120 short

      Shelves that differ from the books:
      Shelf  Adjustment
      A1     4:-1x120

      """
  })
}

test "a correction only changes the first close's report, and not once they cancel out"
    with scenarios {
  with_counts(() => {
    run_all([
      "add-shelf C", "close --partial", "begin", "start A", "finish A 11 3:45", "close --partial",
    ])
    (first, second) = (ok("report 9"), ok("report 13"))
    expect ok("correct 2 4:3x120 3:45").ends_with("that #9 closed has already put A right.\n")
    expect ok("report 13") == second
    expect ok("report 9") == first + """

      With corrections since the close:

      Diapers by size:
      Size  Expected  Found  Result
      3           45     45  even
      4          360    360  even

      Shelves that differ from the books:
      Shelf  Adjustment
      A      4:-1x120
      B      4:1x120

      """
    _ = ok("correct 2 4:3x120 3:50")
    expect ok("report 9") == first
  })
}
