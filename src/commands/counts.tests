// Counts by `start` and `finish`, and what keeps one from being accepted.
import server/scenarios { CommandResult, run_command, write_file }
import ./scenes { boot_id, ok, refused, run_all, tear_last_write, with_counts, with_stocktake }

test "a stocktake from start to close, with a recount" with scenarios {
  with_stocktake(() => {
    expect ok("start A") == "#4 started counting A\nWhen you've counted it: finish A 4 GOODS...\n"
    expect ok("handout A 3:10")
      == "#5 handed out 3:10 from A\nA is being counted. Tell the counter about this.\n"
    expect ok("finish A 4 4:2x120 3:50").contains("A: needs a recount")
    expect ok("status") == """
      Shelf  Count  Status
      A      4      needs a recount, since a movement overlaps it
      B      -      not counted

      The count of A overlaps:
        #5 handed out 3:10 from A
      To recount: start A
      Or, if you're sure whether each came before or after you counted those diapers:
        confirm A 4 --before/--after 5

      """
    expect run_command("close")
      == refused("no count is accepted for A B. To close without them, add --partial")

    _ = ok("start A")
    expect ok("finish A 7 4:2x120 3:40") == """
      #8 finished count 7 of A: 3:40 4:2x120
      A: accepted, with an adjustment of 4:-1x120.

      """
    _ = ok("start B")
    expect run_command(each("finish B 9", "finish B 9 4:1 --empty")).exit_code == 2
    expect ok("finish B 9 --empty").ends_with("B: accepted, and agrees with the books.\n")
    _ = ok("handout A 3:15")
    _ = ok("close")
    expect ok("stock").contains("A      3:25 4:2x120\n")
    expect ok("status") == "No stocktake is open.\n"
  })
}

test "a confirmation says which movements the counter saw" with scenarios {
  with_stocktake(() => {
    run_all(["start A", "handout A 3:10", "open A 4:1x120", "finish A 4 4:3x120 3:38"])
    expect run_command("confirm A 4 --before 5")
      == refused("give either --before or --after for each of these entries, and for no other: 5 6")
    expect ok("confirm A 4 --before 5 --after 6") == """
      #8 confirmed count 4 of A: #5 came before it, #6 came after it
      A: accepted, with an adjustment of 3:-2.

      """
    _ = ok("close --partial")
    expect ok("stock").contains("A      3:38 4:120 4:2x120\n")
  })
}

test "a restart spoils the count that was under way, and no other" with scenarios {
  with_counts(() => {
    _ = ok("start B --again")
    write_file(boot_id, "second\n")
    expect ok("status") == """
      Shelf  Count  Status
      A      4      accepted, with an adjustment of 3:-5 4:-1x120
      B      8      needs a recount, since the machine restarted

      """
    expect run_command("finish B 8 4:1")
      == refused("the machine restarted during count 8, so start a recount")
    expect run_command("confirm B 8").exit_code == 1

    _ = ok("start B")
    expect ok("finish B 9 4:1").contains("B: accepted")
    expect ok("log").contains("#9 noticed that the machine restarted\n")
  })
}

test "a torn write spoils the count that was under way, since it may have been a movement"
    with scenarios {
  with_stocktake(() => {
    _ = ok("start A")
    _ = ok("handout A 3:10")
    tear_last_write(each(1, 2, 60))
    expect run_command("deliver B 4:1") == CommandResult {
      stdout: "#5 delivered 4:1 to B\n",
      stderr: "stocktake: the last write was cut short. If it was a movement, redo it with --late\n",
    }

    expect run_command("finish A 4 3:40")
      == refused("a write to the journal was cut short during count 4, so start a recount")
    expect ok("stock").contains("3:50")
  })
}
