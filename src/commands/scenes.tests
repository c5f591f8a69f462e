// What the tests in this folder share. They run the real main on a simulated machine, and each file
// has one subject.
import io
import server/scenarios {
  CommandResult, HostProcess, becomes_true, main_host, read_file, run_command, start_command, wait,
  write_file,
}
import ../main

// ## Running commands

// Runs a command that has to succeed, and returns what it printed.
pub fn ok(arguments: Str) -> Text {
  result = run_command(arguments)
  expect result.stderr == "" and result.exit_code == 0
  result.stdout
}

pub fn run_all(commands: [Str]) {
  for command in commands { _ = ok(command) }
}

pub fn wait_for(process: HostProcess, text: Str) {
  expect becomes_true(5s, () => process.stdout().contains(text))
}

// Starts a `count`, and waits until it's ready for the figures.
pub fn start_at_terminal(arguments: Str) -> HostProcess {
  process = start_command(arguments, has_terminal: true)
  wait_for(process, "Type what you find")
  process
}

pub fn ending(process: HostProcess) -> CommandResult {
  exit_code = process.wait_for_exit(5s) else panic("a command is still waiting")
  CommandResult { exit_code, stdout: process.stdout(), stderr: process.stderr() }
}

// One movement of each kind.
pub table Errand | arguments: Str {
  deliver        | "deliver A 3:5"
  handout        | "handout A 3:5"
  open           | "open A 4:1x120"
  move           | "move A B 3:5"
}

// ## What they answer

pub fn refused(message: Str) -> CommandResult {
  CommandResult { exit_code: 1, stderr: "stocktake: {message}\n" }
}

pub fn not_a_movement(entry: Int) -> CommandResult {
  refused("#{entry} isn't a movement. Give the number of the original, from log")
}

// Pieces of a report.
const columns = "Cases    Missing from  Found on\n"
pub const still_misplaced = "\nLikely misplaced (if you carry them back, record a move):\n{columns}"
pub const carried_back = "\nLikely misplaced, and carried back since:\n{columns}"
pub const one_case = "4:1x120  A             B\n"

// ## Where a scene begins

pub const boot_id = "/proc/sys/kernel/random/boot_id"

// Nothing has been recorded when the scene begins.
pub fn with_no_books(scene: fn()) {
  scenarios.run(main.main, autostart: false, files: [(boot_id, "first\n")], scene)
}

// The journal has two entries when the scene begins.
pub fn with_bank(scene: fn()) {
  with_no_books(() => {
    run_all(["add-shelf A B", "deliver A 4:3x120 3:50"])
    scene()
  })
}

// The journal has three entries when the scene begins.
pub fn with_stocktake(scene: fn()) {
  with_bank(() => {
    _ = ok("begin")
    scene()
  })
}

// Counts 4 of A and 5 of B are accepted, and differ from the books. There are seven entries.
pub fn with_counts(scene: fn()) {
  with_stocktake(() => {
    run_all(["start A", "start B", "finish A 4 4:2x120 3:45", "finish B 5 4:1x120"])
    scene()
  })
}

// Two of A's three cases have been found on B, whose books are empty. There are seven entries.
pub fn with_misplaced_cases(scene: fn()) {
  with_stocktake(() => {
    run_all(["start A", "finish A 4 4:1x120 3:50", "start B", "finish B 6 4:2x120"])
    scene()
  })
}

// ## What can get in the way

// Leaves the files as if the last command had crashed that many bytes short of writing its entry.
pub fn tear_last_write(bytes: Int) {
  whole = read_file("books/journal") else ""
  write_file("books/journal", whole[..whole.size - bytes])
  number = (read_file("books/last-entry") else "").trim().to_int() else panic("nothing is recorded")
  write_file("books/last-entry", "{number - 1}\n")
}

// Holds the journal as a slow command would, if it only reads or if it records.
pub fn while_journal_is_held(is_shared: Bool, scene: fn()) {
  main_host().run_function(() => {
    _lock = io.lock("books/", shared: is_shared)
    scene()
  })
}

// Enters the commands one by one, and returns how each ended once the journal was free.
pub fn enter_while_held(commands: [Str]) -> List<CommandResult> {
  gap = each(20ms, 300ms, 1s, 4s)
  var waiting = List<HostProcess>()
  while_journal_is_held(each(true, false), () => {
    for command in commands {
      waiting.push(start_command(command, piped_input: "3:40 4:3x120\ndone\n"))
      wait(gap)
    }
  })

  waiting.map(process => ending(process))
}
