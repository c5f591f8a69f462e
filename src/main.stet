// stocktake: counts a diaper bank's shelves while its doors are open.
import cli
import io
import settings
import system
import zone
import ./books { Event }
import ./goods { Lot }
import ./journal { Entry }
import ./movement { Action, Movement }
import ./names { Name }
import ./options { Command, Options, Paper }
import ./refusal { Refusal }
import ./report
import ./store
import ./live_count
import ./views

// Nobody is given a receipt for anything but what has just been recorded.
claim before views.receipt(number, event, _) {
  (last store.record(_, recorded) returned saved and recorded == event and saved.0 == number)
    or (last store.record_recheck(_, recheck, _) returned saved
      and recheck == event
      and saved.0 == number)
}

// The crashes that a command noticed are saved with its event, or the next would trust their
// counts.
claim before journal.addition(_, entry) {
  last store.catch_up(_, _, _) returned noticed
    and last store.Draft.add(_, event) returned _
    and entry.events == noticed.next.events + [event]
}

// last-entry never gets ahead of what's on the disk, or a crash could make the journal look short.
claim before store.renew_last_entry(_, number) {
  last store.Draft.add(_, event) returned _ and store.is_saved(number, event)
}

fn record(folder: Path, event: Event) -> Text {
  proved require event is not :rechecked(_, _, _)

  (number, books) = store.record(folder, event)
  views.receipt(number, event, books)
}

fn record_recheck(folder: Path, recheck: Event, after: Int?) -> Text {
  (number, books) = store.record_recheck(folder, recheck, after)
  views.receipt(number, recheck, books)
}

fn moved(action: Action, shelf: Name, lots: List<Lot>, paper: Paper) -> Event {
  :moved(Movement { action, shelf, lots, is_late: paper.late, slip: paper.slip })
}

fn show_log(folder: Path) -> Text {
  local = zone.local(system.time_zone())
  var entries = List<Entry>()
  books = store.load(folder, entry => entries.push(entry))
  views.log(entries, books, local)
}

// Returns what to print. That's done afterward, so that a slow reader can't hold the journal's
// lock.
fn run(folder: Path, command: Command) -> Text {
  match command {
    :add_shelf(names) => {
      store.create(folder)
      record(folder, :shelves_added(names))
    }
    :deliver(shelf, lots, paper) => record(folder, moved(:deliver, shelf, lots, paper))
    :handout(shelf, lots, paper) => record(folder, moved(:handout, shelf, lots, paper))
    :open(shelf, lots, paper) => record(folder, moved(:open, shelf, lots, paper))
    :move(shelf, to, lots, paper) => record(folder, moved(:move(to), shelf, lots, paper))
    :void(entry) => record(folder, :voided(entry))
    :correct(entry, lots) => record(folder, :corrected(entry, lots))
    :begin => record(folder, :begun)
    :start(shelf, options) => record(folder, :started(shelf, options.again, false))
    :finish(shelf, count, options) => record(folder, :finished(shelf, count, options.found))
    :count(shelf, options) => live_count.run(folder, shelf, options.again)
    :recheck(shelf, count, found, options) =>
      record_recheck(folder, :rechecked(shelf, count, found), options.after)
    :confirm(shelf, count, answers) =>
      record(folder, :confirmed(shelf, count, answers.before, answers.after))
    :status => views.status(store.load(folder, _ => {}))
    :close(options) => record(folder, :closed(options.partial))
    :report(close) => report.choose(store.load(folder, _ => {}), close)
    :stock => views.stock(store.load(folder, _ => {}))
    :log => show_log(folder)
  }
}

fn report_error(exit_code: u8, message: Str) -> u8 {
  io.report(exit_code, "stocktake: {system.unquoted_line(message)}")
}

fn report_trouble(command: Command, message: Str) -> u8 {
  exit_code = report_error(3, message)
  if command.is_movement() {
    Log.line(
      "Once this is put right, look at log. If the movement isn't there, enter it again with --late."
    )
  }

  exit_code
}

fn main() -> u8 {
  options = Options.read() catch e { return cli.report(e) }
  folder = options.dir?.path() else settings.path("STOCKTAKE_DIR") else "books"
  output = run(folder, options.command) catch e {
    return match e {
      Refusal(refusal) => report_error(1, "{refusal}")
      else => report_trouble(options.command, "{e}")
    }
  }

  io.write_stdout(output) catch e { return report_error(4, "done, but the output was lost: {e}") }
  0
}
