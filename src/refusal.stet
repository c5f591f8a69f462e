// The reasons why something can't be recorded, in a volunteer's words.
import ./crash { Crash }
import ./movement { Movement }
import ./names { Name }

pub type Refusal =
  | unknown_shelf(Name)
  | shelf_exists(Name)
  | same_shelf
  | not_a_case
  | slip_recorded(slip: Name, entry: Int)
  | no_stocktake
  | stocktake_open
  | being_counted(Int)
  | already_counted(Int)
  | no_such_count(Int)
  | already_finished(Int)
  | never_finished(Int)
  | moved_since(entry: Int, movement: Movement)
  | nothing_moved
  | interrupted(count: Int, by: Crash)
  | terminal_open(Name)
  | abandoned(why: Text)
  | nothing_to_confirm(Int)
  | wrong_overlaps(List<Int>)
  | unsettled(List<Name>)
  | not_a_close(Int)
  | not_a_movement(Int)
  | already_voided(entry: Int, by: Int)
  | same_goods(Int)

pub Refusal is Shown {
  fn text(self) -> Text {
    match self {
      :unknown_shelf(shelf) => "there's no shelf {shelf}. To add it: add-shelf {shelf}"
      :shelf_exists(shelf) => "there's already a shelf {shelf}"
      :same_shelf => "a move needs two different shelves"
      :not_a_case => "only cases can be opened, such as 4:1x120"
      :slip_recorded(slip, entry) => "slip {slip} is already recorded, as #{entry}"
      :no_stocktake => "no stocktake is open. To open one: begin"
      :stocktake_open => "a stocktake is already open"
      :being_counted(count) => "count {count} is under way there. To start over, add --again"
      :already_counted(count) => "count {count} was accepted there. To withdraw it, add --again"
      :no_such_count(count) => "{count} isn't that shelf's current count. See status"
      :already_finished(count) => "count {count} has already been finished"
      :never_finished(count) => "count {count} was never finished, so it can't be rechecked"
      :moved_since(entry, movement) => "a size that you name has moved: #{entry} {movement}. "
        + "Count again, or add --after {entry} if the counting began after it"
      :nothing_moved => "no size that you name has moved since it was counted, so leave out --after"
      :interrupted(count, crash) => "{crash.cause} during count {count}, so start a recount"
      :terminal_open(shelf) => "a terminal is counting {shelf}. To take over: start {shelf} --again"
      :abandoned(why) => "the count was given up: {why}"
      :nothing_to_confirm(count) => "count {count} isn't waiting for a confirmation. See status"
      :wrong_overlaps(entries) => {
        numbers = entries.map(entry => "{entry}").join(" ")
        "give either --before or --after for each of these entries, and for no other: {numbers}"
      }
      :unsettled(shelves) =>
        "no count is accepted for {names.join(shelves)}. To close without them, add --partial"
      :not_a_close(entry) => "#{entry} didn't close a stocktake. See log"
      :not_a_movement(entry) =>
        "#{entry} isn't a movement. Give the number of the original, from log"
      :already_voided(entry, by) => "#{entry} has already been voided, by #{by}"
      :same_goods(entry) => "#{entry} already has those goods"
    }
  }
}
