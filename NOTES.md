# Notes

## Open questions
- **Does editing settle for each cell, or for the whole brain?** For each cell, since with many
  proofreaders the whole brain may never be quiet.
- **Is an unchanged cell published again when one of its partners changes?** No: the spec has
  counts recomputed only for changed cells. So an older shape may name a partner that has since been
  retired, and the newer of two partners' shapes has their count.
- **How far back does ancestry go?** All the way to the starting cells. So it grows with the number
  of edits in a cell's past.

## Rules that must always hold
1. Every fragment belongs to exactly one current cell.
2. A cut makes new cells only if no other path still connects its two sides, and then it always does.
3. Edits never change the total number of contacts.
4. A shape is never published for a retired identifier.
5. A cell keeps its identifier until its fragments change, and no identifier is used twice.
6. A shape isn't requested while its cell is still being edited, and work on a vanished cell stops.
7. Every changed cell that survives is published once, or else reported as failed.
