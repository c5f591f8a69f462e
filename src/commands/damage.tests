// A journal that has been damaged, or has lost entries.
import server/scenarios { CommandResult, read_file, remove_file, run_command, write_file }
import ./scenes { ok, with_bank, with_stocktake }

// ## Damage

test "a damaged journal is neither used nor added to" with scenarios {
  with_bank(() => {
    damaged = (read_file("books/journal") else "").replace(`"B"`, `"C"`)
    write_file("books/journal", damaged)
    result = run_command(each("stock", "deliver A 4:1"))
    expect result.exit_code == 3 and result.stderr.contains("entry 1 is damaged")
    expect read_file("books/journal") == damaged
  })
}

test "a journal is refused if its last few entries are damaged, or its lines end in CR LF"
    with scenarios {
  with_bank(() => {
    for _ in 0..3 { _ = ok("deliver A 4:100") }
    (from, to, entry) = each(("4:100", "4:900", 3), ("\n", "\r\n", 1))
    damaged = (read_file("books/journal") else "").replace(from, to)
    write_file("books/journal", damaged)
    result = run_command(each("stock", "log", "add-shelf C"))
    expect result.exit_code == 3 and result.stdout == ""
    expect result.stderr.contains("entry {entry} is damaged")
    expect read_file("books/journal") == damaged
  })
}

test "a journal is refused if its last entry alone has been changed" with scenarios {
  with_bank(() => {
    _ = ok("handout A 3:10")
    damaged = (read_file("books/journal") else "").replace(`"3:10"`, `"3:11"`)
    write_file("books/journal", damaged)
    result = run_command(each("stock", "deliver B 4:1"))
    expect result.exit_code == 3 and result.stdout == ""
    expect result.stderr.contains("entry 3 is damaged")
    expect read_file("books/journal") == damaged
  })
}

// ## last-entry

fn shortened(whole: Int, recorded: Int) -> Text {
  "stocktake: the journal's whole entries stop at {whole}, but last-entry says that it reached "
    + "{recorded}. Restore a newer journal, or else remove last-entry and enter the lost movements "
    + "again with --late\n"
}

test "an older copy of the journal stops every command, until it's put right" with scenarios {
  with_stocktake(() => {
    _ = ok("start A")
    older = read_file("books/journal") else ""
    _ = ok("handout A 3:10")
    newer = read_file("books/journal") else ""
    write_file("books/journal", older)
    for command in [
      "finish A 4 3:40", "add-shelf C", "deliver A 4:1", "handout A 3:1", "open A 4:1x120",
      "move A B 3:1", "begin", "start B", "count B", "confirm A 4", "status", "close --partial",
      "report", "stock", "log",
    ] {
      result = run_command(command)
      expect result.exit_code == 3 and result.stdout == ""
      expect result.stderr.starts_with(shortened(4, 5))
    }

    expect read_file("books/journal") == older and read_file("books/last-entry") == "5\n"
    if each(true, false) {
      write_file("books/journal", newer)
    } else {
      remove_file("books/last-entry")
      _ = ok("handout A 3:10 --late")
    }

    expect ok("finish A 4 3:40").contains("A: needs a recount")
    expect read_file("books/last-entry") == "6\n"
  })
}

test "a recorded entry that now looks torn stops a command, and isn't left out" with scenarios {
  with_bank(() => {
    whole = read_file("books/journal") else ""
    write_file("books/journal", whole[..whole.size - each(1, 2, 60)])
    expect run_command("begin") == CommandResult { exit_code: 3, stderr: shortened(1, 2) }
  })
}

test "a journal that's gone altogether isn't begun again" with scenarios {
  with_bank(() => {
    remove_file("books/journal")
    expect run_command(each("stock", "count A", "add-shelf A"))
      == CommandResult { exit_code: 3, stderr: shortened(0, 2) }
    expect read_file("books/journal") is none
  })
}

test "a last-entry that's missing, garbled or behind is renewed by the next entry" with scenarios {
  with_bank(() => {
    texts: List<Text?> = [none, "", "\0\0", "9x\n", "-9\n", "9".repeat(30), "1\n"]
    text = texts[each(0..texts.size)]
    if text is some(left) {
      write_file("books/last-entry", left)
    } else {
      remove_file("books/last-entry")
    }

    expect ok("stock").contains("3:50") and read_file("books/last-entry") == text
    expect ok("begin") == "#3 began a stocktake\n" and read_file("books/last-entry") == "3\n"
  })
}

test "a last-entry that can't be renewed doesn't make the entry fail" with scenarios {
  with_bank(() => {
    remove_file("books/last-entry")
    write_file("books/last-entry/in-the-way", "")
    result = run_command("handout A 3:1")
    expect result.exit_code == 0 and result.stdout == "#3 handed out 3:1 from A\n"
    expect result.stderr.starts_with("stocktake: #3 is recorded, but last-entry may be behind")
    expect ok("stock").contains("3:49")
  })
}
