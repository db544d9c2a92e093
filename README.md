# Neuron edit follower

Proofreaders who map a fly's brain keep joining and cutting the pieces that software traced from
microscope pictures. This program follows their log of edits. It works out which cells changed, waits for
the editing to settle, and publishes each surviving cell's new shape with its contacts and ancestry.

- A **fragment** is one traced piece of a neuron.
- A **link** says that two fragments belong together. A join adds a link, and a cut removes one.
- A **cell** is a group of fragments that links connect. Its identifier is a number. When an edit changes
  its fragments, the cell is retired, and new cells with new identifiers take its place.
- A **contact** is a place where one fragment signals to another. Edits never change the contacts.
- A **shape** is a text that describes a whole cell, such as a 3D mesh.
- A **helper** is a program of yours that makes one cell's shape. The follower runs several at once, keeps
  applying edits meanwhile, and stops the helper of any cell that's retired.

## Running it
Give the follower a folder of tables and a helper, and send the edits to its standard input. In example/,
the fragments a, b and c form a ring, and the edits cut a out of it and join it to d.

    stet build -o tmp/follower
    tmp/follower example --helper example/helper.sh --jobs 1 < example/edits.txt

That prints one event on each line:

    {"event":"start","cell":1,"fragments":["a","b","c"]}
    {"event":"start","cell":2,"fragments":["d"]}
    {"event":"edited","line":1,"retired":[],"created":[]}
    {"event":"edited","line":2,"retired":[1],"created":[3,4]}
    {"event":"edited","line":3,"retired":[2,4],"created":[5]}
    {"event":"shape","cell":3,"fragments":["b","c"],"parents":[1],"ancestors":[1],"outputs":[{"cell":5,"contacts":1}],"inputs":[{"cell":5,"contacts":1}],"shape":"a mesh of b c\n"}
    {"event":"shape","cell":5,"fragments":["a","d"],"parents":[2,4],"ancestors":[1,2,4],"outputs":[{"cell":3,"contacts":1},{"cell":5,"contacts":1}],"inputs":[{"cell":3,"contacts":1},{"cell":5,"contacts":1}],"shape":"a mesh of a d\n"}

For daily use, follow the log as it grows, keep a state, and append the output to a file:

    tail -n +1 -f example/edits.txt |
      tmp/follower example --helper example/helper.sh --state tmp/state >> tmp/events.jsonl

You can stop that with Ctrl-C, and the same command later carries on where it left off. The output goes
to a file because a shape counts as published once it's written, whether or not anything has read it.
What a dying reader leaves in its pipe is gone, and isn't printed again.

## Options
| Option | Default | Sets |
|-|-|-|
| `--helper PROGRAM` | required | the program that makes a shape |
| `--state FOLDER` | none | where to keep what has been done, so that a later run can carry on |
| `--jobs N` | 4 | how many helpers may run at once |
| `--settle TIME` | 5s | how long a cell has to go unedited before its helper starts |
| `--timeout TIME` | none | how long a helper may take |
| `--attempts N` | 3 | how many times to try each shape |
| `--retry-delay TIME` | 5s | how long to wait after a helper fails |
| `--max-shape-bytes N` | 268435456 | how many bytes a helper may print in one attempt, before any JSON escaping |

## Formats
### The tables
The folder has three CSV tables, or symbolic links to them. Each is UTF-8, and has a header that names no
column twice. Other columns are ignored.

| Table | Columns | A row is |
|-|-|-|
| fragments.csv | `fragment` | a fragment, whose name is any one word |
| links.csv | `a`, `b` | a link between two fragments, before any edits |
| contacts.csv | `pre`, `post` | one contact, from one fragment to another |

### The log
Each line is an edit, `join A B` or `cut A B`, or else a request, `want CELL`. Blank lines and those that
begin with `#` are skipped. When the input ends, the remaining shapes are made without waiting to settle,
and the program exits.

A request asks for the shape of a starting cell, or of one that failed. The cell is then owed a shape as
if that line had made it. If it's owed one already, nothing changes.

| A request is refused if | With a reason such as |
|-|-|
| `want` is followed by no word, or by several | `expected want, and then one cell` |
| the word isn't an identifier given out so far, written as the events write it | `there's no cell 02` |
| the cell is no longer current | `cell 1 has been retired` |
| this run, or an earlier one on its state, has published the shape | `cell 4 has already been published` |

**Only append to a log, and don't use `tail -F`.** If the log is written again, as by `cp` or `>`, tail may
send it again from the top, and `-F` does that for a replaced log too. Those edits are then applied twice,
and a state that has kept them refuses the real log until you start over. If another file takes the log's
name, as with rsync and many editors, `tail -f` sends nothing more until you restart the command.

### The events
| Event | Fields | Says that |
|-|-|-|
| `start` | `cell`, `fragments` | this cell was there before any edits |
| `resumed` | `line`, `owed` | earlier runs reported the log up to this line, and these cells still need shapes |
| `edited` | `line`, `retired`, `created` | an edit was applied |
| `wanted` | `line`, `cell` | a request was accepted |
| `refused` | `line`, `reason` | an edit or a request was turned down |
| `shape` | `cell`, `fragments`, `parents`, `ancestors`, `outputs`, `inputs`, `shape` | a shape is published |
| `failed` | `cell`, `reason` | every attempt at a shape failed |

A shape's `parents` are the cells that it was made from, and its `ancestors` go back to the starting
cells, which have neither. Its `outputs` and `inputs` count the contacts to and from each cell that's
current at that point in the output.

### Exit codes
The follower exits with 0 if all went well. It carries on after a `refused` or a `failed`, but then exits
with 1. It stops with 2 if the options, tables, input, helper or state can't be used, and with 3 if output
was lost or the state couldn't be written.

## Writing a helper
A helper is run as `PROGRAM CELL`, with the cell's fragments on its standard input, one on each line. It
prints the shape as UTF-8 text and exits with 0. One that's missing, isn't executable or is inside the
state's folder is refused at the start.

If its cell is retired, its time runs out or it prints too much, a helper gets SIGTERM, and SIGKILL within
2 seconds. But it's killed at once if part of its input is still to be sent, so a helper that has to clean
up should read all of that first.

**A helper has to wait for whatever makes the shape, and exit with its code.** Otherwise, if that work dies
halfway, the half that it printed is published. In a script, end with `exec mesher "$1"` or `wait $!`. A
bare `wait` always returns 0, and a pipeline needs `set -o pipefail`.

## Restarting
The same tables and log always give the same identifiers. Without `--state`, a later run makes all their
shapes again. With it, the follower keeps what it has done in FOLDER/journal, and makes the folder if it's
missing. To start over, remove that folder.

Give a later run the same tables, and the log from the top. Its other options may differ. It does nothing
until the input has matched every whole line that earlier runs dealt with, byte for byte. Then it prints
`resumed` in place of the `start` events, makes the shapes that are still owed, including any that failed,
and goes on as if there had been one run. It refuses to run if a line differs or is missing, a table's bytes
have changed, another follower is using the folder, or the state is damaged.

No event is lost, however a run ends. If it was killed outright or cut off while printing, the next run
may repeat the events of its last lines, and one shape at most. Its output may also end in part of a line,
which you should remove before you append to that file.

### Power cuts and failing disks
Once the follower is idle, a power cut takes nothing from the state or from an output file. A pipe, a
socket or a terminal can't be synced, so write `>> FILE`, and not `| tee FILE`.

A power cut that comes before the next sync, or a failed sync of the state, can lose what was done since
the last one. The next run usually prints that again. But the state may be damaged, or the output may lack
a shape that the state lists as published, and then you have to start over.

If a sync of the output file fails, the run exits with 3, and its shapes still count as published. Only
starting over gets them back.

## Limits
- **Tables.** Two million fragments with five million contacts load in about 8 seconds, and take 1.3 GB.
- **Shapes.** An attempt that prints more than `--max-shape-bytes` has failed. Each helper's output takes up
  to that much memory, and the shape that's being printed also needs room for its JSON. At the default
  limit, that shape took 0.6 GB as short lines, and 1.8 GB as control characters.
- **The state.** It holds a copy of the log, and about 6 bytes for each shape. A later run needs about twice
  the log's size in memory while it starts. Three million edits took 0.57 s to read without a state, and
  0.63 s with one.
- **Open files.** Each helper takes about four. If there are too few, the follower says so once on standard
  error and runs fewer helpers, so raise `ulimit -n`. A shortage of processes, as under `ulimit -u`, costs
  an attempt.
- **Backlogs.** Waiting edits are applied before any shape is published, but add little to a helper's time.
  To allow that, they may slow to a fifth of their speed while a helper reads or prints a lot.

## What's proved
These hold for any fragments, links, contacts, edits and requests, once they've been parsed. The proofs are
about calls that return, so they don't rule out a crash or a hang.

**Cells**
- Every fragment belongs to exactly one current cell, and two fragments are in the same cell exactly when a
  path of links connects them.
- An edit is refused just if it cuts where there's no link, and then it changes nothing. Any other edit
  adds or removes its own link, and no other.
- A cell keeps its identifier exactly as long as it keeps its fragments, and no identifier is used twice. A
  new cell's parents are just the cells that its fragments were in.
- No edit changes the contacts, and all current cells' counts add up to the number in the table.

**Shapes**
- A helper's answer becomes a shape only if its cell is current and still owed one. That shape is sent to
  be printed before any further edit is applied, unless the state can't be written.
- A shape lists just its cell's fragments, parents and ancestors, and its counts match the table's rows.
- No shape is longer than `--max-shape-bytes`, and no more than that is kept of any helper's output.
- A new or wanted cell stays owed a shape until it gets one, uses up its attempts, is retired, or is found
  published at a restart. Only an error or a signal ends a run while a shape is owed.
- A request is refused just if its cell isn't current or has been published. It changes no cell, link or
  contact, and a published cell is never owed a shape again in that run.

**Helpers**
- A helper is started only for a current cell that has waited to settle and, after a failure, has waited
  for `--retry-delay`. The cell that fell due first goes first.
- An edit restarts the wait to settle just for the cells at its two ends, and cancels just the helpers of
  the cells that it retires. Only the end of the input cuts that wait short.
- If too many files are open to start a helper while another is running, the cell keeps its attempts and
  its place.

**Restarts**
- A later run prints no event and starts no helper until the comparison of its input has passed. After
  the replay, it owes shapes to exactly the changed or wanted cells that are current and that the state
  doesn't list as published.
- Lines are saved before their events are printed. Lines and shapes are only marked as printed afterward,
  and once the state is open, it's only synced after the output. Just the order of those steps is proved.

That no more than `--jobs` helpers run, and only one for each cell, is checked at each start.

## What's only tested
The proofs cover what the follower decides. These parts around them are only tested:
- It reads the options, the tables and the log, and numbers the starting cells.
- It prints each event as JSON, with the right contents, and prints nothing else.
- It wakes in time, applies waiting edits first, and still serves its helpers while it's busy.
- It sends a helper its fragments, collects all its output for the right cell, and really stops it.
- Every cell that's owed a shape ends up published or reported as failed, even if it had to wait for files.
- It heeds signals, refuses an unusable helper, limits its memory and exits with the right code.
- It saves, locks, checks and replays the state, and syncs in time. So the promises about several runs and
  about power cuts are only tested as a whole.

The tests in src/scenes/ run the whole program on a simulated machine, with drawn edits, unruly helpers,
kills, full disks and power cuts. They check it against the plain models in src/scenes/support/. The scripts
in test/ run the built program with real processes, pipes and files. To run everything, use
`stet prove --thorough`, and then `stet test --thorough --scripts`.
