// The command line. The comments on these types are the text of --help.
import cli
import ./goods { Lot }
import ./names { Name }

// Keeps a diaper bank's books, and counts its shelves while orders are still being filled.
// Goods are written as 4:3x120 (3 cases of 120 in size 4) or 4:37 (37 loose).
pub data Options {
  dir: cli.File?,  // the journal's folder (default: $STOCKTAKE_DIR, or else ./books)
  command: Command,
}

pub type Command =
  | add_shelf(shelves: Names)  // add empty shelves
  | deliver(shelf: Name, goods: Goods, Paper)  // record a delivery to a shelf
  | handout(shelf: Name, goods: Goods, Paper)  // record what was taken for an order
  | open(shelf: Name, cases: Goods, Paper)  // record that cases were opened
  | move(from: Name, to: Name, goods: Goods, Paper)  // record a move between shelves
  | void(entry: Int)  // say that a movement never happened
  | correct(entry: Int, goods: Goods)  // say that a movement had these goods instead
  | begin  // open a stocktake
  | start(shelf: Name, Start)  // start counting a shelf, and get the count's number
  | finish(shelf: Name, count: Int, Finish)  // record all that the count found
  | count(shelf: Name, Start)  // start and finish a count, typing it in as you go
  // record sizes that you've just counted again
  | recheck(shelf: Name, count: Int, goods: Goods, Recheck)
  | confirm(shelf: Name, count: Int, Confirm)  // accept a count that overlaps movements
  | status  // show how each shelf's count stands
  | close(Close)  // make the accepted counts' adjustments, and report
  | report(close: Int?)  // show the latest stocktake's report, or an earlier close's
  | stock  // show what the books have on each shelf
  | log  // show the journal

pub fn Command.is_movement(self) -> Bool {
  self is :deliver(_, _, _) | :handout(_, _, _) | :open(_, _, _) | :move(_, _, _, _)
}

pub data Paper {
  late: Bool,   // it happened earlier, perhaps before the shelf was counted
  slip: Name?,  // a number of your own, which is recorded only once, so that it's safe to retry
}

pub data Start {
  again: Bool,  // throw away the count that the shelf has
}

pub data Finish {
  found: List<Lot>,
  empty: Bool,  // the shelf has nothing on it
} where found.is_empty() == empty, "give either the goods that you found, or --empty"

pub data Recheck {
  after: Int?,  // the latest movement of those sizes, if you began counting them after it
}

pub data Confirm {
  before: List<Int>,  // a movement that came before you counted or last rechecked those diapers
  after: List<Int>,   // a movement that came after you counted them
}

pub data Close {
  partial: Bool,  // leave the shelves that have no accepted count as they are
}

pub type Names = List<Name> where it.size > 0
pub type Goods = List<Lot> where it.size > 0

pub Options is cli.Cli { dir as "--dir FOLDER", command as "COMMAND" }
pub Finish is cli.Cli { found as "GOODS" }
pub Recheck is cli.Cli { after as "--after ENTRY" }
pub Confirm is cli.Cli { before as "--before ENTRY", after as "--after ENTRY" }

pub fn Options.read() -> Options {
  options = cli.read<Options>("stocktake")

  // The parser keeps only an option's last value. It can refuse repeats, but only for all options
  // at once, and with a List the help would say that the option can be repeated.
  if is_repeated("--slip") {
    fail cli.invalid("stocktake", "--slip can only be given once")
  }

  if options.command is :recheck(_, _, _, _) and is_repeated("--after") {
    fail cli.invalid("stocktake", "--after can only be given once")
  }

  options
}

fn is_repeated(option: Str) -> Bool {
  args = Env.args()
  before_dashes = args[..args.find_where(arg => arg == "--") else args.size]
  before_dashes.count(arg => arg == option or arg.starts_with("{option}=")) > 1
}
