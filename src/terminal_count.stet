// A count that's typed in at the shelf, as it's made.
//
// Nothing is cleaned up if it's stopped, by Ctrl-C or by anything else. The kernel releases its
// lock, and the next command sees from that that the count was interrupted.
import io
import unix
import ./books { Event }
import ./goods { Lot }
import ./names { Name }
import ./refusal { Refusal }
import ./store
import ./tally { Tally }
import ./views

const instructions =
  "Type what you find, such as 4:3x120 4:37. Then type done, or undo to take back a line.\n"

// What the counter has typed so far.
type Sheet { lines: List<List<Lot>> = [], unfinished_line: List<u8> = [] }

type Reply = carry_on(Text) | unreadable(Text) | done

fn Sheet.found(self) -> List<Lot> { @lines.flat_map(lots => copy lots) }

fn Sheet.enter(edit self, line: Str) -> Reply {
  match line.trim().lower_ascii() {
    "done" if @lines.is_empty() => return :unreadable("for a shelf with nothing on it, type empty")
    "done" => return :done
    "empty" if @lines.is_empty() => return :done
    "undo" => _ = @lines.pop()
    "" => {}
    else => {
      var lots = List<Lot>()
      for word in line.words() {
        lots.push(Lot.read(word) else return :unreadable("write goods as 4:3x120 or 4:37"))
      }

      @lines.push(lots)
    }
  }

  :carry_on("So far: {Tally.of(@found())}\n")
}

// Takes the next piece of input. Returns true once the counter is done.
fn Sheet.feed(edit self, input: [u8]) -> Bool {
  for byte in input {
    if byte != '\n' {
      @unfinished_line.push(byte)
      continue
    }

    match @enter(replace(edit @unfinished_line, []).utf8_lossy()) {
      :done => return true
      :carry_on(text) => io.write_stdout(text)
      // Nobody is there to retype a line from a pipe, and without it the count would be short.
      :unreadable(why) if not Terminal.is_terminal(:input) => fail Refusal.abandoned(why)
      :unreadable(why) => io.write_stdout("That line wasn't taken: {why}.\n")
    }
  }

  false
}

// Counts a shelf, and returns the last thing to print.
pub fn run(folder: Path, shelf: Name, again: Bool) -> Text {
  (number, _presence) = store.start_at_terminal(folder, shelf, again)
  io.write_stdout("#{number} started counting {shelf}\n{instructions}")

  var sheet = Sheet {}
  loop {
    input = io.read_stdin_chunk()
    if sheet.feed(input else "\n".bytes) { break }
    if input is none { fail Refusal.abandoned("the input ended before done") }
  }

  event = Event.finished(shelf, number, sheet.found())
  (entry, books) = store.record(folder, event)
  views.receipt(entry, event, books)
}
