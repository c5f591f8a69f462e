// Deliveries, handouts, openings and moves, and the warning of stock below zero.
import server/scenarios { read_file, run_command }
import ./scenes { ok, refused, with_bank, with_misplaced_cases }

test "movements show in the stock and the log" with scenarios {
  with_bank(() => {
    expect ok("open a 4:1x120") == "#3 opened 4:1x120 on A\n"
    expect ok("move A B 4:1x120") == "#4 moved 4:1x120 from A to B\n"
    expect ok("handout A 4:20 3:50") == "#5 handed out 4:20 3:50 from A\n"
    expect ok("stock") == """
      Shelf  Holds
      A      4:100 4:1x120
      B      4:1x120

      Size  Diapers
      4         340

      """
    expect ok("log").lines()[1].ends_with(" #2 delivered 4:3x120 3:50 to A")
  })
}

test "a movement that's refused, mistyped or for the wrong folder records nothing" with scenarios {
  with_bank(() => {
    before = read_file("books/journal")
    expect run_command("handout C 4:1") == refused("there's no shelf C. To add it: add-shelf C")
    expect run_command(each("handout A", "handout A 4:0", "handout A four")).exit_code == 2
    expect run_command("--dir elsewhere handout A 4:1").exit_code == 3
    expect read_file("books/journal") == before and read_file("elsewhere/journal") is none
  })
}

test "a handout beyond the books is recorded with a warning" with scenarios {
  with_bank(() => {
    expect ok("handout B 4:10") == """
      #3 handed out 4:10 from B
      The books now show 4:-10 on B. Is a delivery, a move or an opened case missing?

      """
  })
}

test "the warning of stock below zero goes by the shelf's accepted count" with scenarios {
  with_misplaced_cases(() => {
    expect ok("move B A 4:1x120") == "#8 moved 4:1x120 from B to A\n"
    expect ok("handout A 4:3x120") == """
      #9 handed out 4:3x120 from A
      With its count, A would hold 4:-1x120. Is a delivery, a move or an opened case missing?

      """
    expect ok("stock").contains("A      3:50 4:1x120\nB      4:-1x120\n")

    // A late movement puts the count back in doubt, so it's judged by the books.
    expect ok("handout B 4:1x120 --late").contains("The books now show 4:-2x120 on B.")
  })
}
