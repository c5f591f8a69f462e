// Paper slips: a number is only recorded once, and a movement may be entered after it happened.
import server/scenarios { read_file, run_command }
import ../samples { Few }
import ./scenes {
  Errand, ok, refused, run_all, with_bank, with_counts, with_no_books, with_stocktake,
}

// ## --slip

test "a slip is recorded once, however often it's tried" with scenarios {
  with_bank(() => {
    expect ok("handout A 3:5 --slip t-17") == "#3 handed out 3:5 from A, slip T-17\n"
    expect run_command("handout A 3:5 --slip T-17")
      == refused("slip T-17 is already recorded, as #3")
    expect ok("stock").contains("3:45")
  })
}

test "a second --slip is refused" with scenarios {
  with_bank(() => {
    result = run_command("handout A 3:5 --slip 1 --slip 2")
    expect result.exit_code == 2 and result.stdout == "" and result.stderr.contains("--slip")
    expect ok("handout A 3:5 --slip 2") == "#3 handed out 3:5 from A, slip 2\n"

    // Other options may be repeated, and a shelf's name isn't an option.
    _ = ok("--dir elsewhere --dir books handout A 3:5 --late --late")
    _ = ok("add-shelf -- --slip")
    _ = ok("deliver --slip 3 -- --slip 3:5")
  })
}

data Slip { number: Few, is_joined: Bool }

test "a movement records every slip that it names, or else nothing" (
  errand: Errand,
  slips: List<Slip>,
) with scenarios {
  with_bank(() => {
    before = read_file("books/journal")
    words = slips.map(slip => "--slip{if slip.is_joined { "=" } else { " " }}{slip.number}")
    result = run_command("{errand.arguments} {words.join(" ")}")
    if result.exit_code == 0 {
      for slip in slips {
        expect run_command("deliver B 3:1 --slip {slip.number}")
          == refused("slip {slip.number} is already recorded, as #3")
      }
    } else {
      expect read_file("books/journal") == before
    }

    expect result.exit_code == if slips.size <= 1 { 0 } else { 2 }
  })
}

// ## --late

test "a slip that's entered after the count isn't taken off twice" with scenarios {
  with_counts(() => {
    expect ok("handout A 3:5 --late").contains("A: needs a recount")
    expect run_command("close").exit_code == 1
    expect ok("confirm A 4 --before 8").ends_with("with an adjustment of 4:-1x120.\n")
    _ = ok("close")
    expect ok("stock").contains("A      3:45 4:2x120\n")
    expect ok("move A B 4:1x120 --late")
      .contains("The stocktake that #10 closed counted B, and adjusted it by 4:1x120.")
  })
}

test "a late delivery that's confirmed to have come before a count isn't added twice"
    with scenarios {
  with_stocktake(() => {
    // 36 of these come back before the count, but that's only entered after it.
    run_all(["handout A 3:40", "start A", "finish A 5 4:3x120 3:46"])
    expect ok("deliver A 3:36 --late").contains("A: needs a recount")
    expect ok("confirm A 5 --before 7").ends_with("agrees with the books.\n")
    _ = ok("close --partial")
    expect ok("stock").contains("A      3:46 4:3x120\n")
  })
}

test "a slip that turns up after the close gets its warning, whatever has begun since"
    with scenarios {
  with_counts(() => {
    _ = ok("close")
    _ = ok("begin")
    _ = ok(each("close --partial", "start A"))
    expect ok("handout A 3:5 --late").contains("it's now in the books twice")
  })
}

test "a late slip's warning names the shelf's last count, even if that agreed with the books"
    with scenarios {
  with_counts(() => {
    run_all(["close", "begin", "start B", "finish B 10 4:1x120", "close --partial"])
    expect ok("deliver B 4:5 --late") == """
      #13 delivered 4:5 to B, entered late
      The stocktake that #12 closed counted B, and adjusted it by nothing. If this movement came before that count, it's now in the books twice, and B needs another.

      """
  })
}

test "a late entry goes to the stock, even if it replaces one that a close has put right"
    with scenarios {
  with_no_books(() => {
    run_all(["add-shelf A B", "deliver A 3:50", "deliver B 3:50", "handout A 3:10", "begin"])
    run_all(["start A", "finish A 6 3:50", "start B", "finish B 8 3:40", "close", "void 4"])
    expect ok("handout B 3:10 --late").contains("it's now in the books twice")
    expect ok("stock").contains("A      3:50\nB      3:30\n")
    expect ok("report").contains("3          100     90  10 short\n")
  })
}
