// The `count` command, at a terminal and from a pipe.
import server/scenarios { CommandResult, run_command, start_command }
import ./scenes { ok, refused, run_all, start_at_terminal, wait_for, with_stocktake }

// ## While it runs

test "a count whose terminal is stopped needs a recount" with scenarios {
  with_stocktake(() => {
    (counter, other) = (start_at_terminal("count A"), start_at_terminal("count B"))
    counter.signal(each(:kill, :int, :hup))
    expect counter.wait_for_exit(5s) is not none
    expect ok("status") == """
      Shelf  Count  Status
      A      4      needs a recount, since its terminal stopped
      B      5      being counted

      """
    expect run_command("finish A 4 3:1").exit_code == 1
    expect run_command("count A", input: "3:50 4:3x120\ndone").stdout.contains("A: accepted")
    other.type_text("empty\r")
    expect other.wait_for_exit(5s) == 0
    _ = ok("close")
  })
}

test "the counter hears at once of a movement on the shelf" with scenarios {
  with_stocktake(() => {
    counter = start_at_terminal("count B")
    _ = ok("handout A 3:1")
    _ = ok("move A B 3:2")
    wait_for(counter, "#6 moved 3:2 from A to B. Note whether you've counted those yet.")
    _ = ok("handout B 3:1")
    wait_for(counter, "#7 handed out")
    counter.type_text("3:2\rdone\r")
    expect counter.wait_for_exit(5s) == 0
    expect counter.stdout().count("Note whether") == 2
    expect counter.stdout().contains("confirm B 4 --before/--after 6 --before/--after 7")
  })
}

test "the counter hears of each void or correction of an overlap, and of later movements"
    with scenarios {
  with_stocktake(() => {
    _ = ok("deliver B 3:9")
    counter = start_at_terminal("count B")
    run_all(["handout A 3:1", "move A B 3:2", "correct 7 3:3"])
    wait_for(counter, "#8 corrected")

    // Neither #4 nor #6 overlaps the count.
    run_all(["correct 4 3:8", "void 6", "void 7", "handout B 3:1", "void 12", "handout B 3:2"])
    wait_for(counter, "#14 handed out")
    expect counter.stdout().lines()[2..] == [
      "#7 moved 3:2 from A to B. Note whether you've counted those yet.",
      "#8 corrected #7 to: moved 3:3 from A to B",
      "#11 voided #7: moved 3:3 from A to B",
      "#12 handed out 3:1 from B. Note whether you've counted those yet.",
      "#13 voided #12: handed out 3:1 from B",
      "#14 handed out 3:2 from B. Note whether you've counted those yet.",
    ]

    _ = ok("void 14")
    counter.type_text("3:8\rdone\r")
    expect counter.wait_for_exit(5s) == 0
    expect counter.stdout().contains("B: accepted, and agrees with the books.")
  })
}

test "count stops if someone takes the count over, or closes the stocktake" with scenarios {
  with_stocktake(() => {
    counter = start_at_terminal("count A")
    _ = ok(each("start A --again", "close --partial"))
    expect counter.wait_for_exit(5s) == 1
  })
}

// ## At a terminal

const not_finished = "Not finished yet, since these lines weren't taken:\n"

test "a count is typed in at a terminal, where a mistake can be taken back" with scenarios {
  with_stocktake(() => {
    counter = start_at_terminal("count A")
    expect ok("status").contains("A      4      being counted")
    expect run_command("count A --again")
      == refused("a terminal is counting A. To take over: start A --again")

    counter.type_text("done\r4:1x120 3:50\r3:1 oops\r4:9x120\rundo\r4:2x120\rdone\r")
    wait_for(counter, "{not_finished}  3:1 oops\nAdd")
    counter.type_text("done\r")
    expect counter.wait_for_exit(5s) == 0
    expect counter.stdout().count("That line wasn't taken") == 2
    expect ok("status").contains("A      4      accepted, and agrees with the books")
  })
}

test "count doesn't drop a pasted line that it can't read, without asking" with scenarios {
  with_stocktake(() => {
    counter = start_at_terminal("count A")
    counter.type_text("4:3x120\r3:5O\r\u{1b}[A\rdone\r")
    expect counter.wait_for_exit(1s) is none
    expect counter.stdout().ends_with(
      "{not_finished}  3:5O\n  \u{fffd}[A\nAdd what's missing, or type done to finish without them.\n"
    )

    (keys, verdict) = each(("3:50\rdone\r", "agrees with the books"), ("done\r", "of 3:-50"))
    counter.type_text(keys)
    expect counter.wait_for_exit(5s) == 0 and counter.stdout().ends_with("{verdict}.\n")
  })
}

// ## From a pipe

test "a count from a pipe is given up if it's cut off, or a line can't be read" with scenarios {
  with_stocktake(() => {
    result = run_command("count A", input: each("", "3:50\n4:3", "3:50\n4;3x120\ndone\n"))
    expect result.exit_code == 1 and result.stderr.contains("the count was given up")
    expect ok("status").contains("A      4      needs a recount")
  })
}

test "whatever follows the input's last line break is a line of its own, even if it's blank"
    with scenarios {
  with_stocktake(() => {
    (last, total) = each(("", "3:50"), ("3:1", "3:51"))
    result = run_command("count A", input: "3:50\n{last}")
    expect result.stdout.ends_with("a line.\nSo far: 3:50\nSo far: {total}\n")
    expect result.stderr == "stocktake: the count was given up: the input ended before done\n"
  })
}

test "count doesn't drop the piped lines that follow done" with scenarios {
  with_stocktake(() => {
    expect run_command("count A", input: "3:50\ndone\n4:3x120\ndone\n") == CommandResult {
      exit_code: 1,
      stdout: """
        #4 started counting A
        Type what you find, such as 4:3x120 4:37. Then type done, or undo to take back a line.
        So far: 3:50

        """,
      stderr: "stocktake: the count was given up: there's more input after done or empty\n",
    }

    expect ok("status").contains("A      4      needs a recount")
  })
}

test "count waits for piped lines that are slow to come, and hears of movements meanwhile"
    with scenarios {
  with_stocktake(() => {
    counter = start_command("count B")
    counter.type_text("empty\n")
    expect counter.wait_for_exit(1s) is none
    _ = ok("deliver B 3:1")
    wait_for(counter, "#5 delivered")
    (rest, exit_code) = each(("", 0), (" \r\n\n", 0), ("3:1", 1))
    counter.type_text(rest)
    counter.close_input()
    expect counter.wait_for_exit(5s) == exit_code
    expect ok("status").contains("B      4      needs a recount")
  })
}

// ## Every sheet of four lines

table Line | typed: Str {
  goods    | "3:5"
  typo     | "3:5O"
  blank    | " "
  undo     | "undo"
  done     | "done"
  empty    | "empty"
}

fn each_sheet() -> List<Line> { List.filled_by(4, _ => each(Line.all)) }

// The lines of goods that haven't been taken back.
fn kept(lines: [Line]) -> Int {
  var count = 0
  for line in lines {
    if line == :goods { count += 1 }
    if line == :undo and count > 0 { count -= 1 }
  }

  count
}

fn ending_for(lines: [Line]) -> Line {
  if kept(lines) == 0 { :empty } else { :done }
}

fn is_finished_with(output: Str, lines: [Line]) -> Bool {
  output.contains(
    "count 4 of A: {if kept(lines) == 0 { "nothing" } else { "3:{kept(lines) * 5}" }}\n"
  )
}

test "a count from a pipe is finished with every line that it's given, or not at all"
    with scenarios {
  set_time_limit(120s)
  with_stocktake(() => {
    sheet = each_sheet()
    input = sheet.map(line => copy line.typed).join("\n") + each("", "\n")
    result = run_command("count A", input: input)
    var lines = sheet.filter(line => line != :blank)
    last = lines.pop()
    if last == ending_for(lines) and lines.all(line => line is :goods | :undo) {
      expect result.exit_code == 0 and is_finished_with(result.stdout, lines)
    } else {
      expect result.exit_code == 1 and ok("status").contains("A      4      needs a recount")
    }
  })
}

test "a count at a terminal only finishes once it has asked about every unreadable line"
    with scenarios {
  set_time_limit(120s)
  with_stocktake(() => {
    counter = start_at_terminal("count A")
    sheet = each_sheet() + [:done, :empty, :done, :done]
    var unasked = ""
    for at, line in sheet {
      shown = counter.stdout().size
      counter.type_text("{line.typed}\r")
      if line == ending_for(sheet[..at]) and unasked == "" {
        expect counter.wait_for_exit(5s) == 0 and is_finished_with(counter.stdout(), sheet[..at])
        return
      }

      expect counter.wait_for_exit(200ms) is none
      if line is :done | :empty and unasked != "" {
        expect counter.stdout()[shown..].starts_with("{not_finished}{unasked}Add what's missing")
        unasked = ""
      } else if line is :typo | :empty {
        unasked.add("  {line.typed}\n")
      }
    }

    panic("the counter can't finish")
  })
}
