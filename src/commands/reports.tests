// The report of a stocktake, and its tables of misplaced cases.
import server/scenarios { run_command }
import ./scenes {
  carried_back, ok, one_case, refused, run_all, still_misplaced, with_counts, with_misplaced_cases,
  with_no_books, with_stocktake,
}

test "the report shows shortages and misplaced cases, before the close and after" with scenarios {
  findings = """

    Diapers by size:
    Size  Expected  Found  Result
    3           50     45  5 short
    4          360    360  even

    Shelves that differ from the books:
    Shelf  Adjustment
    A      3:-5 4:-1x120
    B      4:1x120

    Likely misplaced (if you carry them back, record a move):
    Cases    Missing from  Found on
    4:1x120  A             B

    Left out, with no accepted count: C

    """
  with_counts(() => {
    _ = ok("add-shelf C")
    expect ok("report")
      == "The stocktake is still open, so nothing has been adjusted yet.\n{findings}"
    expect ok("close --partial") == "#9 closed the stocktake\n{findings}"
    expect ok("report") == "The stocktake that #9 closed.\n{findings}"
    _ = ok("begin")
    expect ok("report 9") == "The stocktake that #9 closed.\n{findings}"
    expect run_command("report 8") == refused("#8 didn't close a stocktake. See log")
  })
}

test "no case is called found on a shelf that was counted empty" with scenarios {
  with_no_books(() => {
    run_all(["add-shelf A B C", "deliver A 4:3x120", "handout B 4:1x120", "begin"])
    run_all(["start A", "finish A 5 4:2x120", "start B", "finish B 7 --empty"])
    run_all(["start C", "finish C 9 4:1x120"])
    expect ok("close") == """
      #11 closed the stocktake

      Diapers by size:
      Size  Expected  Found  Result
      4          240    360  120 over

      Shelves that differ from the books:
      Shelf  Adjustment
      A      4:-1x120
      B      4:1x120
      C      4:1x120
      {still_misplaced}4:1x120  A             C

      """
  })
}

test "a case that's been carried back is reported apart, until the close" with scenarios {
  findings = """

    Diapers by size:
    Size  Expected  Found  Result
    3           50     50  even
    4          360    360  even

    Shelves that differ from the books:
    Shelf  Adjustment
    A      4:-2x120
    B      4:2x120
    {still_misplaced}{one_case}{carried_back}{one_case}
    """
  with_misplaced_cases(() => {
    _ = ok("move B A 4:1x120")
    expect ok("report")
      == "The stocktake is still open, so nothing has been adjusted yet.\n{findings}"
    expect ok("close") == "#9 closed the stocktake\n{findings}"
    _ = ok("move B A 4:1x120")
    expect ok("report") == "The stocktake that #9 closed.\n{findings}"
  })
}

test "a case is called carried back even if that was before its own shelf was counted"
    with scenarios {
  with_stocktake(() => {
    run_all(["start B", "finish B 4 4:1x120", "move B A 4:1x120"])
    run_all(["start A", "finish A 7 4:3x120 3:50"])
    expect ok("close").ends_with("A      4:-1x120\nB      4:1x120\n{carried_back}{one_case}")
  })
}

test "a case isn't called carried back for a move that the count which found it had seen"
    with scenarios {
  with_stocktake(() => {
    run_all(["deliver B 4:1x120", "start B", "move B A 4:1x120", "finish B 5 4:1x120"])
    run_all(["confirm B 5 --before 6", "start A", "finish A 9 4:3x120 3:50"])
    expect ok("close").ends_with("A      4:-1x120\nB      4:1x120\n{still_misplaced}{one_case}")
  })
}

test "the carried-back table follows corrections and voids, but only until the close"
    with scenarios {
  with_misplaced_cases(() => {
    run_all(["move B A 4:2x120", "correct 8 4:1x120", "move B A 4:1x120", "void 10"])
    expect ok("report").ends_with("{still_misplaced}{one_case}{carried_back}{one_case}")
    _ = ok("close")
    report = ok("report")
    expect ok("void 8") == "#13 voided #8: moved 4:1x120 from B to A\n"
    expect ok("report") == report and ok("stock").contains("B      4:2x120\n")
  })
}
