# Notes

## Open questions
None.

## Rules that must always hold
1. Each accepted count adjusts stock exactly once, and no other count adjusts it at all. A close adjusts
   all of its shelves or none, whenever the power fails.
2. A count never undoes what we deliver, hand out, open or move after it was made. Waiting for the journal
   never gets a movement undone or taken off twice, and a new recheck is never taken without confirmation
   if its sizes have moved since they were counted.
3. A count that overlaps a movement on its shelf is never accepted without confirmation, and one that a
   crash interrupted is never accepted at all.
4. Opening a case or moving it never changes the total number of diapers. Voiding or correcting a move
   can, but only where a close has put just one of its ends right, for that size.
5. Stock is always what it would be had every movement been entered right at first, given the same
   counts used and the same answers in confirmations. Repeating the void or correction just made changes
   nothing.
6. What a count found is only changed by a recheck, for the sizes that it names, and that changes no stock
   until the close. Nothing changes a closed report's own figures, and a recheck changes none of its text.
7. The shortage that's reported for a size is what the close takes off the stock of that size. Warnings
   and the misplaced tables never change stock, adjustments or shortages.
8. The two misplaced tables together hold exactly the cases that were paired, and call no more cases
   found on a shelf than its count found.
9. Once we're told that something is recorded, it's never lost. While `last-entry` is intact, a journal
   that stops short of its number is never used, though that goes by number alone.
10. No crash or full disk makes a sound journal look short, and trouble with `last-entry` alone never
    makes a recorded entry be reported as failed.

## Other rules

### Names and goods
- Shelves, sizes and slips are named by 1 to 40 letters, digits, hyphens or underscores, in either
  case. A shelf has to be added before it's used, but any size is taken.
- A lot has 1 to 1,000,000 cases or loose diapers, and a case holds up to 10,000, so that sums can't
  overflow. `4:3x1` is three loose diapers.
- Cases of different packs are kept apart, and from loose diapers. A handout never opens a case.

### Movements
- A slip number belongs to one movement, so an order from two shelves needs two numbers. A movement has
  one at most, so a repeated `--slip` is a bad command line, even with the same number.
- A `--late` movement gets a warning if any closed stocktake has counted its shelf. It names the last one.
- A movement of more than the books show is recorded, and the books go below zero. A movement, a void or
  a correction warns of each item whose stock it lowers and leaves below zero. If the shelf then has an
  accepted count, that goes by what the close would leave there, and not by the books. A `--late`
  movement puts the count in doubt, so it's always judged by the books.
- A movement's command that fails and leaves nothing in the journal, or is killed before it writes, spoils
  no count. So one that exits with 3 ends by saying to look at `log`, and to enter it again with `--late`.
- A recheck, a void or a correction isn't a movement. It overlaps no count, and gives no advice
  about `--late` if it exits with 3.

### Counts and rechecks
- A count was made between its start and its finish. For `count` from a pipe, that's until the input
  ends, which is often an instant.
- A movement on the shelf overlaps a count even if it's of another size, or is put back.
- Only one stocktake is open at a time. An accepted count stays so until its close, unless someone starts it
  `--again`, enters a `--late` movement on its shelf, or corrects a movement that was confirmed for it.
- For `count`, `empty` after some goods is an unreadable line. `done` before any isn't taken, but isn't
  asked about again. `undo` takes back the last line of goods, and never an unreadable one.
- For a recheck, a movement has moved a size if its present goods name it, even if it's an opening, or is
  put back. It goes by its own entry, not its correction's.
- A recheck's `--after` is only checked as it's entered, and isn't saved, so rechecks in the journal stand.
  Repeating that option is a bad command line.

### Voids and corrections
- Each is a new entry, and nothing is taken out of the journal. `log` marks the movement's line with its
  latest one, and a running `count` shows each one of a movement that overlaps it.
- Both are refused for an entry that isn't a movement, or one that's been voided. So is a correction to
  the goods that the movement has now, item by item, or of an opening to loose diapers.
- Where closes have used counts that saw the movement, the difference only goes to what the first of them
  should have expected. Otherwise it goes to the stock, and to what the open count expects if that saw it.
- A correction withdraws only the open count's answer for that movement. Other answers stand, and so do
  those of a count that a close used. Overlaps are listed in entry order, with their corrected goods.
- The receipt takes each shelf, a move's source first. It names the close that put it right, or else says
  how its count stands, if that's finished. If the sizes that it changes were judged differently, it names
  a close for each size that one put right, and says how the count stands if any is left. The warnings of
  stock below zero come last.

### Reports
- A shortage is the net of all accepted counts for a size. Only sealed cases of the same size and pack
  are called misplaced. A shelf's extra cases are its surplus, up to what its count, with rechecks, found
  of that size and pack. Shelves with as many extra as another lacks are paired first.
- A pair's cases are called carried back by the moves from "Found on" to "Missing from", less any the other
  way, up to the whole pair. That leaves out the moves that the count of "Found on" saw. Moves count as they
  stood at the close, or as they stand now if the stocktake is open.
- A closed report ends with `With corrections since the close:` while any of its counts should have
  expected something else, so not once the corrections cancel out. Only the tables of sizes and of
  shelves that differ are worked out again, and one with no rows is left out.

### The journal
- Only `add-shelf` makes a new journal, and not while `last-entry` says that there were entries.
- Line endings that were changed to CR LF are damage, and so is a blank line after the last entry.
- `last-entry` is garbled unless it's a file with just a decimal number in it. If it's there but can't
  be read, commands stop before they record anything, since it may be intact. If it can't be renewed,
  the command warns of that and succeeds.
- After a write that may not have reached the disk, a file called `unsynced` is left behind. The next
  command then saves the journal afresh, even if it only reads. It stops if it has no room for a copy,
  or may not write there.
- A command that has waited 10 seconds for an earlier one says so, once, and goes on waiting.
