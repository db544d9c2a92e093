# Notes

## Rules that must always hold
With `--state`, these hold across all the runs on it, however each ends. README.md says what a power cut
or a failed sync can cost.

**Cells**

1. Every fragment belongs to exactly one current cell, with just those that a path connects it to. So a
   cut makes new cells exactly when no other path still connects its two sides.
2. Edits never change the total number of contacts, and a request changes no cell and no count.
3. An identifier always means the same fragments, and is never used twice. A cell keeps its identifier
   until its fragments change.

**Shapes**

4. A shape is never published for a retired identifier. A cell is retired once this run has read the
   edit that retires it, or any run on its state has printed that. So without `--state`, a replay that
   stalls may publish it first.
5. A shape isn't requested while its cell is still being edited, and work on a vanished cell stops.
6. Every changed or wanted cell that survives stays owed a shape until all of that shape has been printed,
   or else a `failed`. One that failed is owed it again when it's wanted, and after a restart.
7. A published shape is never made again, apart from the one that rule 12 lets be repeated. A request for
   it is refused, even if it's a starting cell or its partners have changed.
8. A shape has just its cell's fragments and ancestry, and counts each contact for the cell at its far
   end.

**Helpers**

9. However many edits are waiting, helpers are still fed, read and stopped, and a signal is heeded. A
   backlog of other cells' edits never makes a helper fail that has ample time without it.
10. However much one helper prints, the follower goes on, and other cells get their shapes. Nothing beyond
    `--max-shape-bytes` is kept or published, even from a helper that's being stopped, and no shape is
    cut short to fit it.
11. While another helper is running, a shortage of open files never uses up an attempt.

**With `--state`**

12. No event is lost. Only a run that was killed outright, or cut off while printing, leaves anything to
    be repeated: the events of its last lines, and one shape at most. A disk that refuses to overwrite a
    byte, as one that's failing or a full one that copies on write may, can cause that repeat too.
13. Until the input has matched all the lines that earlier runs dealt with, nothing is printed and no
    helper starts.
14. A state that's damaged, in use, or for other tables or another log is refused and left as it was.
    The follower never silently starts over.
15. A slow disk may delay a shape, but never until the edits stop.
16. Once the follower is idle, a power cut takes nothing from an output file that it can sync. That file
    reaches the disk before each sync of the state.

## Other rules
**Edits and requests**
- The starting cells get no shapes unless they're wanted. They're numbered from 1, in the order of their
  first fragments.
- Of the two cells that `cut A B` makes, the one with A gets the lower identifier.
- Making a link twice is the same as making it once.
- An edit is refused if it has an unknown fragment or the same fragment twice. So is a last line with no
  line ending, which may be part of a different edit or request.
- A request that comes during a cell's last attempt adds no attempts.
- A request for a cell that was published and then retired is refused as retired.
- Where a reason repeats a request's word, bytes that aren't UTF-8 are shown as U+FFFD.

**Shapes**
- No helper starts while edits are waiting to be read. So replaying a log from a file only makes the shapes
  of the cells that survive it, and input that comes faster than it can be applied holds up every shape.
  Applying includes writing the lines and their events, and the breaks for busy helpers, but not syncing.
- Shapes are published in the order that they finish. Cells that fall due together, as at the end of the
  input, start in order of their identifiers.
- An older shape may name a partner that has since been retired. The newer of two partners' shapes has
  their count.
- A contact between two fragments of one cell is in both that cell's `outputs` and its `inputs`.
- A shape lists its fragments in their table's order, and other cells by identifier. Its counts leave out
  the cells that it has no contacts with.

**Helpers**
- The helper is checked before the tables and the state, even if no shape would be owed. So a run that
  refuses it prints no event and makes no folder. One that turns out unusable later, as when it has been
  removed or its `#!` line is wrong, ends the run with 2 when a shape falls due.
- A helper has failed if it prints nothing but whitespace, or answers after its time is up. Its
  standard error goes to the follower's.
- If a helper both prints too much and runs out of time, in either order, the reason is that it printed
  too much. Its 2 seconds to stop count from the first cause.
- Processes that a helper leaves behind have 2 seconds to finish, or they're killed and it has failed.
- Once a start has found too many files open, the next comes when a running helper has ended, with no
  `--retry-delay`. One that's being stopped counts as running. If none is running, the attempt has failed.
- SIGINT, SIGTERM, SIGHUP and any error that ends the run stop the helpers, without the shapes that were
  owed.

**The state**
- Runs on a state are first runs, and may have any tables, until one has printed all its `start` events.
- A line has been dealt with once its event is about to be printed. So after a run that was cut off,
  the lines that have to match may go beyond `resumed`'s `line`, and beyond the last event that got out.
- The cells in `owed` have all their attempts, and begin their wait to settle when `resumed` is printed.
- A `want` line that was refused by a version without requests counts as a request when it's replayed.
- Other files in the state's folder are ignored, and a folder without the file `journal` has no state. The
  helper can't be reached through that folder, and nor can a table that's a link to somewhere else.

**Syncs**
- The state is synced whenever no input is waiting, and before a run ends with 0 or 1, but not when a
  signal or an error stops it. While edits trickle in, a sync is put off for up to a second, or until none
  has come for a quarter of a second.
- Lines that a power cut took from the state aren't matched. So if the next replay stalls, it may publish a
  cell that they retired.
- The output is only synced with `--state`, and only its contents, not its name in its folder. A file that
  can't be opened for reading as /dev/stdout, or whose file system has no syncs, is treated like a pipe.
