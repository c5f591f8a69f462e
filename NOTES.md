# Notes

## Open questions
None.

## Rules that must always hold
1. Each accepted count adjusts stock exactly once, and no other count adjusts it at all.
2. What we deliver, hand out, open or move after a shelf was counted is never undone by its count.
3. A count that overlaps a movement on its shelf is never accepted without confirmation.
4. A count that a crash interrupted is never accepted.
5. Opening a case or moving it never changes the total number of diapers. Voiding or correcting a move
   can, but only where a close has put just one of its ends right, for that size.
6. Closing the stocktake adjusts all of its shelves or none, whenever the power fails.
7. Once we're told that something is recorded, it's never lost.
8. The shortage that's reported for a size is what the close takes off the stock of that size.
9. Warnings and the misplaced tables never change stock, adjustments or shortages.
10. The two misplaced tables together hold exactly the cases that were paired.
11. While `last-entry` is intact, a journal that stops short of its number is never used. Lost entries
    are noticed by number alone, so other entries under the same numbers pass.
12. No crash or full disk makes a sound journal look short, and trouble with `last-entry` alone never
    makes a recorded entry be reported as failed.
13. Stock is always what it would be had every movement been entered right at first, given the same
    counts used and the same answers in confirmations.
14. Voiding or correcting never changes what a count found, or a closed report's own figures.
15. Repeating the void or correction just made changes nothing.
16. A recheck never changes what the count found of a size that it doesn't name.
17. A recheck changes no stock until the close, and no closed report.
18. Waiting for the journal never gets a movement taken off twice, or undone.
19. A new recheck is never taken without confirmation if its sizes have moved since they were counted.
20. No more cases are called found on a shelf than its count found.

## Other rules
- A movement happened when it was entered, unless it's marked `--late`. So a handout that the counter
  saw, but that's entered after the finish without that mark, is taken off twice.
- A count was made between its start and its finish. For `count` from a pipe, that's until the input
  ends, which is often an instant.
- A command that has waited 10 seconds for an earlier one says so, once, and goes on waiting.
- A slip that turns up after the close is recorded. If any closed stocktake has counted that shelf, a
  warning names the last one. A movement from before that count is then in the books twice, and only a
  new count mends that.
- Three crashes spoil a count that's under way: the machine restarts, a write to the journal is cut
  short, or the program that's taking the count dies. Nobody can confirm such a count. A movement's
  command that fails and leaves nothing in the journal, or is killed before it writes, spoils none.
  So a movement that exits with 3 ends by saying to look at `log`, and to enter it again with `--late`.
- A confirmation says, for each movement that overlaps the count, whether the counter's figures
  already show it.
- Any finished count that's current can be rechecked, any number of times, even if it isn't accepted. The
  goods replace all that it found of their sizes. A recheck isn't a movement, so it overlaps no count,
  can't be voided or corrected, and gives no advice about `--late` if it exits with 3.
- A size was counted at the instant of its latest recheck. So the count expects what the books had of it
  then, and has seen every movement entered before then, as far as that size goes.
- A movement has moved a size if its present goods name it, even if it's an opening, or is put back.
  It goes by its own entry, not its correction's. `--after` is only checked as a recheck is entered, and
  isn't saved, so rechecks in the journal stand. A repeated `--after` on one is a bad command line.
- A recheck settles no overlap. The answer for one that was entered before it only goes for the other
  sizes. The answer for a `--late` one that's entered after it goes for all of that movement's sizes.
- A movement of more than the books show is recorded, and the books go below zero. There's a warning
  for each item that it lowers and leaves below zero. If the shelf has an accepted count once the
  movement is recorded, that goes by what the close would leave there. A `--late` movement puts the
  count in doubt, so it's always judged by the books.
- Shelves, sizes and slips are named by 1 to 40 letters, digits, hyphens or underscores, in either
  case. A shelf has to be added before it's used, but any size is taken.
- A lot has 1 to 1,000,000 cases or loose diapers, and a case holds up to 10,000, so that sums can't
  overflow. `4:3x1` is three loose diapers.
- Cases of different packs are kept apart, and from loose diapers. A handout never opens a case.
- A count covers a whole shelf, so whatever it doesn't list was found to be absent. An empty shelf
  has to be called so, by `--empty` or by typing `empty`.
- Any movement on a shelf overlaps its count, even if it's of another size or is put back.
- One stocktake is open at a time. It won't close until every shelf has an accepted count, unless
  `--partial` leaves the others as they are. Their counts are then dropped.
- `stock` doesn't include a count's adjustment until the close.
- A shortage is the net of all accepted counts for a size. Only sealed cases of the same size and pack
  are called misplaced. A shelf's extra cases are its surplus, up to what its count, with rechecks, found
  of that size and pack. Shelves with as many extra as another lacks are paired first.
- A pair's cases are called carried back if they were moved straight from "Found on" to "Missing from",
  less any moved the other way, up to the whole pair. That goes by the moves entered between the start
  of the "Found on" shelf's accepted count and the close, unless they were confirmed `--before` it.
  For a size that was rechecked there, it only goes by those entered since, as after a recount.
  Moves count as they stood at the close, or as they stand now if the stocktake is open.
- A slip number belongs to one movement, until that's voided. An order from two shelves needs two
  numbers. A movement has one at most, so a repeated `--slip` is a bad command line, even with the same
  number.
- Nothing is taken out of the journal. A void or a correction is a new entry, and isn't a movement, so
  it overlaps no count, and gives no advice about `--late` if it exits with 3.
- Both are refused for an entry that isn't a movement, or one that's been voided. So is a correction to
  the goods that the movement has now, item by item, or of an opening to loose diapers.
- A count saw a movement that was entered before its start, or confirmed `--before` it, and it saw the
  sizes that were rechecked after the movement was entered. A void or a correction judges each size on
  each of the movement's shelves alone. If a close has used a count of it that saw the movement, the
  difference only goes to what the first such count should have expected. Otherwise it goes to the
  stock, and to what the open count expects if that saw the movement.
- A voided movement stops overlapping. A corrected one still overlaps, and an open count's answer for it
  is withdrawn, whichever it was. Its other answers stand, and so do those of a count that a close used.
  Overlaps are listed in entry order, with their corrected goods.
- The receipt for a void or a correction takes each shelf, a move's source first. It names the close that
  put it right, or else says how its count stands, if that's finished. If the sizes that it changes were
  judged differently, it names a close for each size that one put right, and says how the count stands
  if any is left. The warnings of stock below zero come last, for each item whose stock it lowers and
  that's left below zero. If the shelf then has an accepted count, that goes by what the close would
  leave there, whether or not the void or correction changed that, and not by the books.
- `log` marks a movement's line with its latest void or correction. A running `count` shows each void or
  correction of a movement that overlaps it.
- A closed report ends with `With corrections since the close:` while any of its counts should have
  expected something else, so not once the corrections cancel out. Only the tables of sizes and of
  shelves that differ are worked out again, and one with no rows is left out.
- For `count`, `empty` after some goods is an unreadable line. `done` before any isn't taken, but isn't
  asked about again. `undo` takes back the last line of goods, and never an unreadable one.
- Damage to the journal stops every command, and so do line endings that were changed to CR LF. Its
  last entry is only left out, with a warning, if it looks as a torn write would (cut short, or with
  zeros in it) and `last-entry` doesn't say that it was recorded. Any other change to that line is
  damage, and so is a blank line after it.
- `last-entry` is garbled unless it's a file with just a decimal number in it. If it's there but can't
  be read, commands stop before they record anything, since it may be intact. If it can't be renewed,
  the command warns of that and succeeds.
- After a write that may not have reached the disk, the next command first saves the journal afresh,
  even if it only reads. It stops if it has no room for a copy, or may not write there.
- Only `add-shelf` makes a new journal, and not while `last-entry` says that there were entries.
