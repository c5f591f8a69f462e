# Notes

## Open questions
- **Which crashes make a count unclear?** The spec doesn't say. Here there are three: the machine
  restarted during the count, a write to the journal was cut short during it, or the program that
  was taking it died. The first two may hide a movement, so nobody can confirm such a count, and the
  shelf has to be counted again.
- **What does a confirmation confirm?** Here, for each movement that overlaps the count, whether the
  counter's figures already show it. A bare "yes" wouldn't say what the shelf should have held.
- **What if more is handed out than the books show?** It's recorded with a warning, and the books go
  below zero. The books are what's in doubt, and a refused handout would still leave the building.

## Rules that must always hold
1. Each accepted count adjusts stock exactly once, and no other count adjusts it at all.
2. What we deliver, hand out, open or move after a shelf was counted is never undone by its count.
3. A count that overlaps a movement on its shelf is never accepted without confirmation.
4. A count that a crash interrupted is never accepted.
5. Opening a case or moving it never changes the total number of diapers.
6. Closing the stocktake adjusts all of its shelves or none, whenever the power fails.
7. Once we're told that something is recorded, it's never lost.
