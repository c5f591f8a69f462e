# Reviews

## 2027-01-09, at e3f3e76 (after `recheck`)

### What I tried
- 1,000 random histories of 120 steps through the built program, against a model of my own that works
  everything out afresh from the movements as they stand. They mixed late movements, confirmations,
  rechecks, voids, corrections and several closes. Exit codes, stock, shortages, adjustments, the
  carried-back split and the corrected reports all agreed.
- A journal cut or changed at every byte, with and without `last-entry`; 1,500 handouts killed at random;
  an older journal put back; links; a bank inside another; a leftover `unsynced` among 40 commands.
- `count` at a terminal and from a pipe while 600 handouts arrived; the program piped into itself; closed
  and full outputs; odd names, options and time zones; 20,000 sizes at once; and 110,000 entries with 12
  counts open.

I didn't try real power cuts, a really full disk, or several accounts. I found one bug.

### Bug: a `finish` can overtake a waiting handout, which is then taken off twice
The commands that are waiting for the journal aren't recorded in the order in which they were entered.

```sh
stocktake add-shelf A; stocktake deliver A 3:50; stocktake begin; stocktake start A
flock -s books sleep 3 &                 # This stands in for a command that's slow or suspended.
sleep 0.2; stocktake handout A 3:10 &    # It's entered during the count, and the counter sees it.
sleep 2; stocktake finish A 4 3:40
wait; stocktake close; stocktake stock
```

**The right answer** is `needs a recount, since a movement overlaps it`, and 3:40 in the end. The handout
was entered between the start and the finish. NOTES.md says that a movement happened when it was entered,
and SPEC.md that a count which overlaps one is never accepted without confirmation.

**What it did,** in 10 runs of 20: `#5 finished count 4`, `accepted, with an adjustment of 3:-10`, and then
`#6 handed out 3:10 from A` with no warning. The close reports 10 short, and leaves 3:30 where there are 40.

It takes a wait, so it's rare on a small journal. But it needs no other program. On the journal that
test/years.py writes:
- With a `stock` suspended part-way, as by Ctrl-Z, a `finish` or a `recheck` overtook a handout that was
  entered 12 s earlier, 4 times in 4. The handout said only that it was waiting for the lock.
- With nothing suspended, 12 `count`s open and about one handout a second, a `finish` overtook a handout
  that was entered 1 s earlier, once in 12 tries. With 6 open it didn't, in 24. With 12 open and four people
  entering handouts without a pause, one waited 12 s.

### For the owner to decide
README.md or NOTES.md names each of these gaps. I tried them, and each can hurt.

1. **A recheck can't overlap a movement.** A volunteer counts 50 in size 3, someone records `handout A
   3:10`, and then the volunteer enters `recheck A 4 3:50`. It's accepted with no warning, and the close
   leaves 50 where there are 40. Retyping old figures to mend a typo does the same, and so do old figures
   that are piped into `count`. Should a recheck point out that its size has moved since the count?
2. **A handout that the counter saw, but that's entered after the finish without `--late`,** is taken off
   twice with no warning: 3:50, `finish` with 3:40, `handout A 3:10` and `close` leave 3:30. After the
   close even `--late` leaves 3:30, though with a warning. Is that still acceptable?
3. **For some late movements, neither answer is true.** `handout A 3:10 4:1x120 --late` fell after size 4
   was counted, and before size 3 was rechecked. `--before` invents a case, and `--after` loses 10 diapers.
   README.md has a way round, but the program offers just those two answers. Should it give a hint?
4. **A recheck sends us after a case that's been carried back.** A case from A is found on B, and moved
   back. After a recheck of that size on B, `report` lists it under `if you carry them back, record a move`
   again, though B no longer has it.
5. **A recheck of a mistyped size can't be mended by another.** `recheck A 4 5:3x120`, for `4:3x120`, adds
   360 diapers of size 5, and only a full recount takes them away.
6. **After an older journal is restored, the advice is only to enter the lost movements again.** Lost
   rechecks, voids and corrections aren't mentioned. I lost the recheck that mended `4:3x12`, removed
   `last-entry` as told, and the close reported 324 short.
7. **Without `last-entry`, as in a backup, zeros over many final entries pass for one torn write.** Even a
   journal that's all zeros opens with exit 0, and says only that the last write was cut short.

NOTES.md says that a void warns of stock below zero "even where an accepted count makes up for that". A
void that left 3:-10 in the books, on a shelf whose count would leave 3:40, gave no warning. That's what
the ticket asked for, so it's only the sentence that misleads.
