// A live count: the `count` command starts it, reads what's found a line at a time, and finishes
// it. The lines are typed at a terminal, or else come from a pipe or a file.
//
// Nothing is cleaned up if it's stopped, by Ctrl-C or by anything else. The kernel releases its
// lock, and the next command sees from that that the count was interrupted.
import file_watch { TreeWatch }
import io
import printf
import tasks
import unix
import ./books { Event }
import ./goods { Lot }
import ./journal { Entry }
import ./names { Name }
import ./refusal { Refusal }
import ./store
import ./tally { Tally }
import ./views

const instructions =
  "Type what you find, such as 4:3x120 4:37. Then type done, or undo to take back a line.\n"

// Counts a shelf, and returns the last thing to print.
pub fn run(folder: Path, shelf: Name, again: Bool) -> Text {
  watch = store.watch(folder)
  (number, _presence) = store.start_live_count(folder, shelf, again)
  io.write_stdout("#{number} started counting {shelf}\n{instructions}")

  var input = Input { folder, shelf, count: number, watch, announced: number }
  found = if Terminal.is_terminal(:input) {
    read_terminal(edit input)
  } else {
    read_pipe(edit input)
  }

  event = Event.finished(shelf, number, found)
  (entry, books) = store.record(folder, event)
  views.receipt(entry, event, books)
}

// Someone is there to retype a line that isn't taken. Nothing is read once they're done.
fn read_terminal(edit input: Input) -> List<Lot> {
  var sheet = Sheet {}
  loop {
    match sheet.enter(input.required_line()) {
      :done => return sheet.found()
      :carry_on(text) => io.write_stdout(text)
      :not_taken(why) => io.write_stdout("That line wasn't taken: {why}.\n")
    }
  }
}

// Nobody is there to retype a line, and without it the count would be short. So it's given up
// unless every line is taken, right to the input's end.
fn read_pipe(edit input: Input) -> List<Lot> {
  var sheet = Sheet {}
  loop {
    match sheet.enter(input.required_line()) {
      :done => break
      :carry_on(text) => io.write_stdout(text)
      :not_taken(why) => fail Refusal.abandoned(why)
    }
  }

  while input.next_line() is some(line) {
    if not line.is_blank() {
      fail Refusal.abandoned("there's more input after done or empty")
    }
  }

  sheet.found()
}

// ## What the lines mean

// What the counter has entered so far.
type Sheet {
  lines: List<List<Lot>> = [],
  unreadable_lines: List<Text> = [],  // Those that the counter hasn't been asked about yet.
}

type Reply = carry_on(Text) | not_taken(Text) | done

fn Sheet.found(self) -> List<Lot> { @lines.flat_map(lots => copy lots) }

fn Sheet.enter(edit self, line: Str) -> Reply {
  match line.trim().lower_ascii() {
    // If the lines were pasted, the counter has had no chance to see that some weren't taken.
    "done" | "empty" if not @unreadable_lines.is_empty() => return :carry_on(@ask_again())
    "done" if @lines.is_empty() => return :not_taken("for a shelf with nothing on it, type empty")
    "done" => return :done
    "empty" if @lines.is_empty() => return :done
    "undo" => _ = @lines.pop()
    "" => {}
    else => {
      var lots = List<Lot>()
      for word in line.words() {
        lot = Lot.read(word) else {
          @unreadable_lines.push(line.trim())
          return :not_taken("write goods as 4:3x120 or 4:37")
        }

        lots.push(lot)
      }

      @lines.push(lots)
    }
  }

  :carry_on("So far: {Tally.of(@found())}\n")
}

fn Sheet.ask_again(edit self) -> Text {
  var text = "Not finished yet, since these lines weren't taken:\n"
  for line in replace(edit @unreadable_lines, []) {
    text.add("  {printf.replace_control_chars(line)}\n")
  }

  ending = if @lines.is_empty() { "empty" } else { "done" }
  text + "Add what's missing, or type {ending} to finish without them.\n"
}

// ## Waiting for them

// Standard input as lines. While it waits for one, it follows the journal for news of the count.
type Input {
  folder: Path,
  shelf: Name,
  count: Int,
  watch: TreeWatch,
  announced: Int,  // The last entry that has been looked at for news.
  lines: Deque<Text> = Deque(),
  unfinished_line: List<u8> = [],
  has_ended: Bool = false,
}

fn Input.required_line(edit self) -> Text {
  @next_line() else fail Refusal.abandoned("the input ended before done")
}

// This is none once the input has ended.
fn Input.next_line(edit self) -> Text? {
  while @lines.is_empty() and not @has_ended { @wait() }
  @lines.pop_front()
}

// Waits for more input or a change to the journal.
fn Input.wait(edit self) {
  (wake, read) = tasks.race(() => next_change(edit @watch), () => Stdin.read(4096))
  match wake {
    :changed => @announce_overlaps()
    :nothing => {}
    :failed(e) => fail e
  }

  match read {
    :ok(bytes) => for byte in bytes {
      if byte == '\n' { @end_line() } else { @unfinished_line.push(byte) }
    }
    // The last line needs no line break, so `done` counts without one.
    :closed => {
      @end_line()
      @has_ended = true
    }
    :timed_out | :canceled => {}
    :failed(_) | :malformed => fail Refusal.abandoned("the input can't be read")
  }
}

fn Input.end_line(edit self) {
  @lines.push_back(replace(edit @unfinished_line, []).utf8_lossy())
}

// Tells the counter what has happened on the shelf, while it's still easy to remember what had been
// counted by then. Fails if the count can't be finished any more.
fn Input.announce_overlaps(edit self) {
  var news = List<Entry>()
  books = store.load(@folder, entry => if entry.number > @announced { news.push(entry) })
  count = books.shelves.get(@shelf)?.count else fail Refusal.abandoned("the stocktake was closed")
  if count.number() != @count {
    fail Refusal.abandoned("count {count.number()} has taken over")
  }

  count.check_under_way()
  for entry in news {
    for event in entry.events {
      if views.announcement(entry.number, event, books, @shelf, @count) is some(line) {
        io.write_stdout(line)
      }
    }

    @announced = entry.number
  }
}

// A side of a race can't fail, so this returns its failure.
fn next_change(edit watch: TreeWatch) -> Wake {
  changes = watch.next() catch e { return :failed(e) }
  if changes is none { :nothing } else { :changed }
}

type Wake = changed | nothing | failed(io.Error)
