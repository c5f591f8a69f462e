# Reviews

These are as they were written. Both bugs have since been mended, and the owner has settled all eleven
questions. README.md and NOTES.md say what holds today.

## 2027-01-09, at e3f3e76 (after `recheck`)

### What I tried
- 1,000 random histories of 120 steps through the built program, against a model of my own that works
  everything out afresh from the movements as they stand. They mixed late movements, confirmations,
  rechecks, voids, corrections and several closes. Exit codes, stock, shortages, adjustments, the
  carried-back split and the corrected reports all agreed.
- A journal cut or changed at every byte, with and without `last-entry`; 1,500 handouts killed at random;
  an older journal put back; links; a bank inside another; a leftover `unsynced` among 40 commands.
- `count` at a terminal and from a pipe while 600 handouts arrived; the program piped into itself; closed
  and full outputs; odd names, options and time zones; 20,000 sizes at once; and 110,000 entries with 12
  counts open.

I didn't try real power cuts, a really full disk, or several accounts. I found one bug.

### Bug: a `finish` can overtake a waiting handout, which is then taken off twice
The commands that are waiting for the journal aren't recorded in the order in which they were entered.

```sh
stocktake add-shelf A; stocktake deliver A 3:50; stocktake begin; stocktake start A
flock -s books sleep 3 &                 # This stands in for a command that's slow or suspended.
sleep 0.2; stocktake handout A 3:10 &    # It's entered during the count, and the counter sees it.
sleep 2; stocktake finish A 4 3:40
wait; stocktake close; stocktake stock
```

**The right answer** is `needs a recount, since a movement overlaps it`, and 3:40 in the end. The handout
was entered between the start and the finish. NOTES.md says that a movement happened when it was entered,
and SPEC.md that a count which overlaps one is never accepted without confirmation.

**What it did,** in 10 runs of 20: `#5 finished count 4`, `accepted, with an adjustment of 3:-10`, and then
`#6 handed out 3:10 from A` with no warning. The close reports 10 short, and leaves 3:30 where there are 40.

It takes a wait, so it's rare on a small journal. But it needs no other program. On the journal that
test/years.py writes:
- With a `stock` suspended part-way, as by Ctrl-Z, a `finish` or a `recheck` overtook a handout that was
  entered 12 s earlier, 4 times in 4. The handout said only that it was waiting for the lock.
- With nothing suspended, 12 `count`s open and about one handout a second, a `finish` overtook a handout
  that was entered 1 s earlier, once in 12 tries. With 6 open it didn't, in 24. With 12 open and four people
  entering handouts without a pause, one waited 12 s.

### For the owner to decide
README.md or NOTES.md names each of these gaps. I tried them, and each can hurt.

1. **A recheck can't overlap a movement.** A volunteer counts 50 in size 3, someone records `handout A
   3:10`, and then the volunteer enters `recheck A 4 3:50`. It's accepted with no warning, and the close
   leaves 50 where there are 40. Retyping old figures to mend a typo does the same, and so do old figures
   that are piped into `count`. Should a recheck point out that its size has moved since the count?
2. **A handout that the counter saw, but that's entered after the finish without `--late`,** is taken off
   twice with no warning: 3:50, `finish` with 3:40, `handout A 3:10` and `close` leave 3:30. After the
   close even `--late` leaves 3:30, though with a warning. Is that still acceptable?
3. **For some late movements, neither answer is true.** `handout A 3:10 4:1x120 --late` fell after size 4
   was counted, and before size 3 was rechecked. `--before` invents a case, and `--after` loses 10 diapers.
   README.md has a way round, but the program offers just those two answers. Should it give a hint?
4. **A recheck sends us after a case that's been carried back.** A case from A is found on B, and moved
   back. After a recheck of that size on B, `report` lists it under `if you carry them back, record a move`
   again, though B no longer has it.
5. **A recheck of a mistyped size can't be mended by another.** `recheck A 4 5:3x120`, for `4:3x120`, adds
   360 diapers of size 5, and only a full recount takes them away.
6. **After an older journal is restored, the advice is only to enter the lost movements again.** Lost
   rechecks, voids and corrections aren't mentioned. I lost the recheck that mended `4:3x12`, removed
   `last-entry` as told, and the close reported 324 short.
7. **Without `last-entry`, as in a backup, zeros over many final entries pass for one torn write.** Even a
   journal that's all zeros opens with exit 0, and says only that the last write was cut short.

NOTES.md says that a void warns of stock below zero "even where an accepted count makes up for that". A
void that left 3:-10 in the books, on a shelf whose count would leave 3:40, gave no warning. That's what
the ticket asked for, so it's only the sentence that misleads.

## 2027-01-09, at e429c18 (a second look at the same code)

### What I tried
I looked where the review above didn't. Its bug and its questions are still open.
- 7,130 runs of the released program, each with a system call made to fail (EIO, EACCES, EINTR, or ENOSPC
  from then on) or to kill it, across `add-shelf`, `move`, `count`, `close`, `stock` and `log`, also on a
  torn journal. No entry was left half done, none that was reported was lost, and the next command always
  worked. A file size limit that stopped a write part-way was handled too.
- `count` at a terminal with Ctrl-C, Ctrl-D, Ctrl-S, a suspension, a hang-up and pasted lines, and with
  the journal saved afresh, the folder replaced, or the count taken over meanwhile.
- 35 odd folder paths, by `--dir` and by `$STOCKTAKE_DIR`, and options with missing values.
- 3,650 closes with rechecks and corrections, and one count with 20,000 overlaps. No command took over
  0.6 s. Piping 20,000 lines into `count` took 9 s.
- Reports and README.md's advice, compared with where the diapers would really be.

I didn't try real power cuts, a really full disk, or several accounts either. I found one small bug.

### Bug: the report says that a case was found on a shelf where the count found nothing
```sh
stocktake add-shelf A B C; stocktake deliver A 4:3x120
stocktake handout B 4:1x120    # Its delivery was never entered, so B's books go below zero.
stocktake begin
stocktake start A; stocktake finish A 5 4:2x120
stocktake start B; stocktake finish B 7 --empty
stocktake start C; stocktake finish C 9 4:1x120    # Here is A's third case.
stocktake close
```

**The right answer** is that the case which is missing from A was found on C. SPEC.md asks for likely
misplaced cases to be pointed out, and C's is the only one that anyone found. B was counted as empty, so
there's nothing on it to carry back. NOTES.md allows books below zero.

**What it did,** every time, and in `report` too:

```text
Likely misplaced (if you carry them back, record a move):
Cases    Missing from  Found on
4:1x120  A             B
```

So someone is sent to an empty shelf, and the case on C isn't pointed out. It prints the same row when
there's no shelf C. Stock, adjustments and shortages are right.

### For the owner to decide
These follow the tickets or the notes, but I tried them, and each can hurt.

8. **After a close, README.md's way to mend a wrong shelf spoils books that were right.** A and B have 3:50
   each. A handout of 3:10 from B is entered for A, and a close counts both and reports `even`. Then `void`
   and `handout B 3:10 --late` leave 3:30 on B, where there are 40, with a warning that comes once it's
   recorded. The close's report now ends with `10 short`, even after B's next count, which says `10 over`.
   Nothing was lost. Mending a move's destination does the same to its source. Should README.md say to
   leave such a movement alone, or should a correction be able to change the shelf?
9. **A journal with other entries under the same numbers passes `last-entry`.** I restored a backup that
   ended at #2, removed `last-entry` as told, and recorded a handout as #3. Then I restored a newer backup,
   which ended at #4. The handout was gone, with no warning. Rule 11 in NOTES.md says that this can't
   happen, but a number alone can't show it. Should the file hold more, or the rule promise less?
10. **Counting another shelf can undo "carried back".** The report pairs C with B, and we carry the case
    to C and record the move. Then A is counted, and lacks a case too. The close drops that row, and sends
    us to B for A's case, though B is empty by then. A case that's been handed out from where it was found
    stays listed too. Should the report leave out cases that the shelf no longer has?
11. **`count` can be accepted without lines that it was given.** From a pipe, whatever follows `done` or
    `empty` is ignored without a word: `3:50`, `done`, `4:20`, `done` makes size 4 come out 20 short. At a
    terminal, pasting `4:3x120`, `3:5O`, `done` says that a line wasn't taken, but finishes at once, with
    size 3 at nothing. Should `done` be refused straight after a line that wasn't taken?
