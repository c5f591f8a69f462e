// A count that's typed in at the shelf, as it's made.
//
// Nothing is cleaned up if it's stopped, by Ctrl-C or by anything else. The kernel releases its
// lock, and the next command sees from that that the count was interrupted.
import file_watch { TreeWatch }
import io
import printf
import tasks
import unix
import ./books { Event }
import ./goods { Lot }
import ./journal { Entry }
import ./names { Name }
import ./refusal { Refusal }
import ./store
import ./tally { Tally }
import ./views

const instructions =
  "Type what you find, such as 4:3x120 4:37. Then type done, or undo to take back a line.\n"

// What the counter has typed so far.
type Sheet {
  lines: List<List<Lot>> = [],
  unreadable_lines: List<Text> = [],  // Those that the counter hasn't been asked about yet.
  unfinished_line: List<u8> = [],
  is_done: Bool = false,
}

type Reply = carry_on(Text) | not_taken(Text) | done

fn Sheet.found(self) -> List<Lot> { @lines.flat_map(lots => copy lots) }

fn Sheet.enter(edit self, line: Str) -> Reply {
  match line.trim().lower_ascii() {
    // If the lines were pasted, the counter has had no chance to see that some weren't taken.
    "done" | "empty" if not @unreadable_lines.is_empty() => return :carry_on(@ask_again())
    "done" if @lines.is_empty() => return :not_taken("for a shelf with nothing on it, type empty")
    "done" => return :done
    "empty" if @lines.is_empty() => return :done
    "undo" => _ = @lines.pop()
    "" => {}
    else => {
      var lots = List<Lot>()
      for word in line.words() {
        lot = Lot.read(word) else {
          @unreadable_lines.push(line.trim())
          return :not_taken("write goods as 4:3x120 or 4:37")
        }

        lots.push(lot)
      }

      @lines.push(lots)
    }
  }

  :carry_on("So far: {Tally.of(@found())}\n")
}

fn Sheet.ask_again(edit self) -> Text {
  var text = "Not finished yet, since these lines weren't taken:\n"
  for line in replace(edit @unreadable_lines, []) {
    text.add("  {printf.replace_control_chars(line)}\n")
  }

  ending = if @lines.is_empty() { "empty" } else { "done" }
  text + "Add what's missing, or type {ending} to finish without them.\n"
}

// Takes the next piece of input. Returns true if the count is to be finished without waiting for
// the input's end, which is only so at a terminal.
fn Sheet.feed(edit self, input: [u8]) -> Bool {
  for byte in input {
    if byte != '\n' {
      @unfinished_line.push(byte)
      continue
    }

    line = replace(edit @unfinished_line, []).utf8_lossy()
    if @is_done {
      if line.is_blank() { continue }
      fail Refusal.abandoned("there's more input after done or empty")
    }

    match @enter(line) {
      :done if Terminal.is_terminal(:input) => return true
      :done => @is_done = true
      :carry_on(text) => io.write_stdout(text)
      // Nobody is there to retype a line from a pipe, and without it the count would be short.
      :not_taken(why) if not Terminal.is_terminal(:input) => fail Refusal.abandoned(why)
      :not_taken(why) => io.write_stdout("That line wasn't taken: {why}.\n")
    }
  }

  false
}

// Tells the counter what has happened on the shelf since the entry `announced`, while it's still
// easy to remember what had been counted by then. Fails if the count can't be finished any more.
// Returns the last entry's number.
fn announce_overlaps(folder: Path, shelf: Name, number: Int, announced: Int) -> Int {
  var news = List<Entry>()
  books = store.load(folder, entry => if entry.number > announced { news.push(entry) })
  count = books.shelves.get(shelf)?.count else fail Refusal.abandoned("the stocktake was closed")
  if count.number() != number {
    fail Refusal.abandoned("count {count.number()} has taken over")
  }

  count.check_under_way()
  for entry in news {
    for event in entry.events {
      if views.announcement(entry.number, event, books, shelf, number) is some(line) {
        io.write_stdout(line)
      }
    }
  }

  news.last()?.number else announced
}

// A side of a race can't fail, so this returns its failure.
fn next_change(edit watch: TreeWatch) -> Wake {
  changes = watch.next() catch e { return :failed(e) }
  if changes is none { :nothing } else { :changed }
}

type Wake = changed | nothing | failed(io.Error)

// Counts a shelf, and returns the last thing to print.
pub fn run(folder: Path, shelf: Name, again: Bool) -> Text {
  var watch = store.watch(folder)
  (number, _presence) = store.start_at_terminal(folder, shelf, again)
  io.write_stdout("#{number} started counting {shelf}\n{instructions}")

  var sheet = Sheet {}, announced = number
  loop {
    (wake, input) = tasks.race(() => next_change(edit watch), () => Stdin.read(4096))
    match wake {
      :changed => announced = announce_overlaps(folder, shelf, number, announced)
      :nothing => {}
      :failed(e) => fail e
    }

    match input {
      :ok(bytes) => if sheet.feed(bytes) { break }
      :closed => if sheet.feed("\n") or sheet.is_done {
        break
      } else {
        fail Refusal.abandoned("the input ended before done")
      }
      :timed_out | :canceled => {}
      :failed(_) | :malformed => fail Refusal.abandoned("the input can't be read")
    }
  }

  event = Event.finished(shelf, number, sheet.found())
  (entry, books) = store.record(folder, event)
  views.receipt(entry, event, books)
}
