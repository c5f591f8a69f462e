// Journals as an earlier version wrote them, before the machine was last restarted.
import server/scenarios { CommandResult, run_command, write_file }
import ./scenes { ok, refused, with_no_books }

const open_stocktake: List<Text> = [
  `1560ea41 {"number":1,"at":"2027-01-04T15:00:00Z","boot":"earlier","events":[{"shelves_added":["A","B","C"]}]}`,
  `f610c17a {"number":2,"at":"2027-01-04T15:00:00Z","boot":"earlier","events":[{"moved":{"action":"deliver","shelf":"A","lots":["3:50","4:3x120"]}}]}`,
  `835c7b57 {"number":3,"at":"2027-01-04T15:00:00Z","boot":"earlier","events":["begun"]}`,
  `6330fde3 {"number":4,"at":"2027-01-04T15:00:00Z","boot":"earlier","events":[{"started":["A",false,false]}]}`,
  `db453241 {"number":5,"at":"2027-01-04T15:00:00Z","boot":"earlier","events":[{"moved":{"action":"handout","shelf":"A","lots":["3:10"]}}]}`,
  `12047e20 {"number":6,"at":"2027-01-04T15:00:00Z","boot":"earlier","events":[{"moved":{"action":"open","shelf":"A","lots":["4:1x120"]}}]}`,
  `46ebb0ea {"number":7,"at":"2027-01-04T15:00:00Z","boot":"earlier","events":[{"finished":["A",4,["3:38","4:3x120"]]}]}`,
  `5672b04a {"number":8,"at":"2027-01-04T15:00:00Z","boot":"earlier","events":[{"started":["B",false,false]}]}`,
]

test "a stocktake that was left open in an old journal is carried on to its close" with scenarios {
  with_no_books(() => {
    write_file("books/journal", open_stocktake.join("\n") + "\n")
    expect ok("status") == """
      Shelf  Count  Status
      A      4      needs a recount, since a movement overlaps it
      B      8      needs a recount, since the machine restarted
      C      -      not counted

      The count of A overlaps:
        #5 handed out 3:10 from A
        #6 opened 4:1x120 on A
      To recount: start A
      Or, if you're sure whether each came before or after you counted those diapers:
        confirm A 4 --before/--after 5 --before/--after 6

      """
    expect ok("confirm A 4 --before 5 --after 6") == """
      #9 confirmed count 4 of A: #5 came before it, #6 came after it
      A: accepted, with an adjustment of 3:-2.

      """
    expect run_command("count B", input: "3:9\nundo\nempty") == CommandResult {
      stdout: """
        #10 started counting B
        Type what you find, such as 4:3x120 4:37. Then type done, or undo to take back a line.
        So far: 3:9
        So far: nothing
        #11 finished count 10 of B: nothing
        B: accepted, and agrees with the books.

        """,
    }

    expect ok("close --partial") == """
      #12 closed the stocktake

      Diapers by size:
      Size  Expected  Found  Result
      3           40     38  2 short
      4          360    360  even

      Shelves that differ from the books:
      Shelf  Adjustment
      A      3:-2

      Left out, with no accepted count: C

      """
    expect ok("handout a 3:2 --late --slip t-7") == """
      #13 handed out 3:2 from A, slip T-7, entered late
      The stocktake that #12 closed counted A, and adjusted it by 3:-2. If this movement came before that count, it's now in the books twice, and A needs another.

      """
    expect run_command("handout A 3:2 --late --slip T-7")
      == refused("slip T-7 is already recorded, as #13")
  })
}

const torn_after_close: List<Text> = [
  `a4659647 {"number":1,"at":"2027-01-04T15:00:00Z","boot":"earlier","events":[{"shelves_added":["A"]}]}`,
  `f610c17a {"number":2,"at":"2027-01-04T15:00:00Z","boot":"earlier","events":[{"moved":{"action":"deliver","shelf":"A","lots":["3:50","4:3x120"]}}]}`,
  `835c7b57 {"number":3,"at":"2027-01-04T15:00:00Z","boot":"earlier","events":["begun"]}`,
  `6330fde3 {"number":4,"at":"2027-01-04T15:00:00Z","boot":"earlier","events":[{"started":["A",false,false]}]}`,
  `5fbdd773 {"number":5,"at":"2027-01-04T15:00:00Z","boot":"earlier","events":[{"finished":["A",4,["3:50","4:3x120"]]}]}`,
  `57b63e8d {"number":6,"at":"2027-01-04T15:00:00Z","boot":"earlier","events":[{"moved":{"action":"handout","shelf":"A","lots":["3:10","4:1x120"]}}]}`,
  `e09da58e {"number":7,"at":"2027-01-04T15:00:00Z","boot":"earlier","events":[{"rechecked":["A",4,["3:40"]]}]}`,
  `b74772a1 {"number":8,"at":"2027-01-04T15:00:00Z","boot":"earlier","events":[{"closed":false}]}`,
  `0badc0de {"number":9,"at`,
]

test "a void goes size by size in an old journal that has a recheck, and ends in a torn write"
    with scenarios {
  with_no_books(() => {
    write_file("books/journal", torn_after_close.join("\n"))
    expect run_command("void 6") == CommandResult {
      stdout: """
        #9 voided #6: handed out 3:10 4:1x120 from A
        The stocktake that #8 closed has already put size 3 on A right.

        """,
      stderr: "stocktake: the last write was cut short. If it was a movement, redo it with --late\n",
    }

    expect ok("stock") == """
      Shelf  Holds
      A      3:40 4:3x120

      Size  Diapers
      3          40
      4         360

      """
  })
}
