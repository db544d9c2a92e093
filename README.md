# Neuron edit follower

A worker that applies proofreaders' joins and cuts to a graph of cell fragments. It gives changed
cells new identifiers, waits for editing to settle, has helpers make their shapes, and publishes each
surviving shape with its contacts and ancestry. It keeps applying edits while the helpers run, and
stops the helper of any cell that vanishes.

    stet build -o tmp/follower
    tmp/follower example --helper example/helper.sh --jobs 1 < example/edits.txt

That prints:

    {"event":"start","cell":1,"fragments":["a","b","c"]}
    {"event":"start","cell":2,"fragments":["d"]}
    {"event":"edited","line":1,"retired":[],"created":[]}
    {"event":"edited","line":2,"retired":[1],"created":[3,4]}
    {"event":"edited","line":3,"retired":[2,4],"created":[5]}
    {"event":"shape","cell":3,"fragments":["b","c"],"parents":[1],"ancestors":[1],"outputs":[{"cell":5,"contacts":1}],"inputs":[{"cell":5,"contacts":1}],"shape":"a mesh of b c\n"}
    {"event":"shape","cell":5,"fragments":["a","d"],"parents":[2,4],"ancestors":[1,2,4],"outputs":[{"cell":3,"contacts":1},{"cell":5,"contacts":1}],"inputs":[{"cell":3,"contacts":1},{"cell":5,"contacts":1}],"shape":"a mesh of a d\n"}

To follow a log that's still growing, pipe in `tail -n +1 -f LOG`. After a restart, give it the log from
the top, and it arrives at the same identifiers. It makes their shapes again, unless it has a `--state`.

**A log may only be appended to.** Every line that arrives is a new line, since the follower can't tell
that it was sent before.
- If another file takes the log's name, as with rsync and many editors, `tail -f` stays with the old
  one. Nothing is sent twice, but no more edits arrive until you restart both programs.
- If the log is emptied and written again, as by `cp` or `>`, tail may send it again from the top. With
  `-F` it does that for a replaced log too, so don't use `-F`.
- Edits that are sent again are applied again, which can retire cells and publish others in their
  place. A `--state` keeps those lines, so a restart on the real log is refused. You then have to start
  over, and the extra identifiers may go to other cells.

## What it reads
The folder has three CSV tables, or links to them. Each is UTF-8, and has a header that names no column
twice. Other columns are ignored.

| Table | Columns | A row is |
|-|-|-|
| fragments.csv | `fragment` | a fragment, whose name is any one word |
| links.csv | `a`, `b` | a link between two fragments, before any edits |
| contacts.csv | `pre`, `post` | one contact, from one fragment to another |

Standard input has an edit on each line: `join A B` adds a link, and `cut A B` removes one. Blank lines
and those that begin with `#` are skipped. When the input ends, the remaining shapes are made without
waiting to settle, and the program exits.

A line can also be a request, `want CELL`, for the shape of a starting cell or of one that failed. That
prints an event such as `{"event":"wanted","line":7,"cell":2}`. The cell is then owed a shape as if that
line had made it: it waits to settle, has all its attempts, and later edits treat it like any other. If
it's owed one already, nothing changes. A starting cell's shape has empty `parents` and `ancestors`.

| A request is refused if | With a reason such as |
|-|-|
| `want` is followed by no word, or by several | `expected want, and then one cell` |
| the word isn't an identifier given out so far, written as the events write it | `there's no cell 02` |
| the cell is no longer current | `cell 1 has been retired` |
| this run, or an earlier one on its state, has published the shape | `cell 4 has already been published` |

A helper is run as `PROGRAM CELL`, with the cell's fragments on its standard input, one on each line.
It prints the shape as UTF-8 text and exits with 0. If its cell vanishes or it prints too much, it gets
SIGTERM, and SIGKILL within 2 seconds. But it's killed at once if part of its input is still to be sent,
so a helper that has to clean up should read all of that first.

A helper that's missing, isn't executable or is inside the `--state` folder is refused at the start, even
if no shape would be owed. The run names it on standard error and exits with 2, without printing an event
or dealing with a line. One that turns out unusable later, as when it has been removed or its `#!` line
is wrong, ends the run with 2 when a shape falls due.

**A helper has to wait for whatever makes the shape, and exit with its code.** The follower only sees the
helper's own exit code. What a helper leaves running gets 2 seconds to finish, and if that dies halfway,
the half that it printed is published as the shape. In a script, end with `exec mesher "$1"`, or with
`wait $!` if the work runs in the background. A bare `wait` always returns 0, and a pipeline hides all
but its last command's code unless you `set -o pipefail`.

| Option | Default | Sets |
|-|-|-|
| `--jobs N` | 4 | how many helpers may run at once |
| `--settle TIME` | 5s | how long a cell has to go unedited before its shape is requested |
| `--timeout TIME` | none | how long a helper may take |
| `--attempts N` | 3 | how many times to try each shape |
| `--retry-delay TIME` | 5s | how long to wait after a helper fails |
| `--max-shape-bytes N` | 268435456 | how many bytes a helper may print in one attempt, before any JSON escaping |
| `--state FOLDER` | none | where to keep what has been done, so that a later run can carry on |

An attempt that prints more than that has failed, however its helper ends, with the reason
`the helper printed too much`. It's retried like any other.

A backlog of edits adds little to a helper's time. One that printed 205 MB in 3.7 s took 4.7 s while a cell
of two million fragments was being cut and rejoined. To allow that, the edits may slow to a fifth of
their speed while a helper reads or prints a lot.

If a helper can't start because too many files are open, its cell keeps its place until a running helper
has ended. That isn't an attempt, and has no `--retry-delay`. The follower says once, on standard error,
that fewer helpers are running than `--jobs` allows. Each takes about four files, so raise `ulimit -n`
to run more. If no other helper is running, the attempt has failed.

## What it prints
Besides the events above, `refused` has the `line` and `reason` of an edit or a request that was
turned down, and `failed` has the `cell` and `reason` of a shape whose attempts all failed. The run goes
on after either. In a shape, `outputs` and `inputs` count the contacts to and from each cell that's
current at that point in the output.

It exits with 0 if all went well, 1 if it printed a `refused` or a `failed`, 2 if the options, tables,
input, helper or state can't be used, and 3 if output was lost or the state couldn't be written.

Two million fragments with five million contacts load in about 8 seconds, and take 1.3 GB. Each helper's
output takes up to `--max-shape-bytes` more, and the shape that's being printed also needs room for its
JSON. At the default limit, that shape took 0.6 GB as short lines, and 1.8 GB as control characters.

## Carrying on after a restart
With `--state FOLDER`, the follower keeps what it has done in FOLDER/journal, and makes the folder if
it's missing. Runs are first runs, and print as above, until one has printed all its `start` events.

Give a later run the same tables, and the log from the top. Its other options may differ. It does
nothing until the input has matched every whole line that earlier runs dealt with, byte for byte. Then,
in place of the `start` events, it prints one such as:

    {"event":"resumed","line":5,"owed":[6,7,8]}

The lines up to `line` print nothing. `owed` has the changed or wanted cells that are current after that
line and have no published shape, including those that failed. They start afresh, in that order, with all
their attempts and a new wait to settle. All else goes on as if there had been one run.

**A shape counts as published once it's written to standard output,** whether or not anything has read
it. So do the other events. What a reader leaves in its pipe when it dies isn't printed again.

No event is lost, however a run ends. If it was killed outright or cut off while printing, its output
may end in part of a line, and the next run may repeat the events of its last lines, and one shape at
most. If the state can't be written, the helpers are stopped and the run exits with 3. A full disk
causes no repeat, unless it refuses even to overwrite a byte, as one that copies on write may.

A run exits with 2, prints no event and leaves the state as it was, if a line differs or is missing, a
table's bytes have changed, another follower is using the folder, or the state is damaged or can't be
used. To start over, remove the folder. The helper can't be inside it or be reached through it, and nor
can a table that's a link to somewhere else.

**What a power cut can cost.** The state is synced whenever no input is waiting, and before a run ends
with 0 or 1. While edits trickle in, that's put off for up to a second, or until none has come for a
quarter of a second, so that a slow disk leaves time for shapes. So once the follower is idle, a power cut
costs the state nothing. But one that comes just as something is printed, or during a trickle or a
backlog, can do either of these. So can a failed sync of the state.
- It loses what was done since the last sync. The next run prints those events and shapes again. It
  doesn't check those lines either, so if its replay stalls, it may publish a cell that they retired.
- It damages the state, which is then refused. Starting over makes every surviving cell's shape again,
  under the same identifiers.

What it can take from the output depends on where that goes. The next run doesn't print anything that
the state lists as printed, so only starting over gets such a shape back.
- **A regular file** is synced before each sync of the state, and loses nothing once the follower is
  idle. Until then it can lose what was printed since the last sync, as can the file of a run that was
  stopped by a signal or an error. That's usually printed again, but not if the system or a later run
  got the state to the disk first. If the disk reports an error for the file, output was lost, and the
  run exits with 3. Its shapes still count as published, so only starting over gets them back. Only the
  contents are synced, so on a file system where that doesn't also save a new file's name, sync its
  folder yourself.
- **A pipe, a socket or a terminal** can't be synced. A power cut can take whatever its reader hasn't
  saved to a disk, even while the follower is idle. So write `>> FILE`, and not `| tee FILE`. The same
  goes for a file that the follower can't open for reading as /dev/stdout, or whose file system has no
  syncs.

The state holds a copy of the log, and about 6 bytes for each shape. A later run needs about twice the
log's size in memory while it starts. Three million edits took 0.57 s to read without a state, and
0.63 s with one.

## What's proved and what's tested
These are proved for any fragments, links, contacts, edits and requests. The proofs are about calls that
return, so they don't rule out a crash or a hang.

**Cells**
- Every fragment belongs to exactly one current cell. Two fragments are in the same cell exactly when
  a path of links connects them, both at the start and after every edit.
- Once its line has been parsed, an edit is refused just if it cuts where there's no link. A refused
  edit changes nothing, not even when a shape is requested.
- Any other edit adds or removes its own link, and no other. A join makes a new cell exactly when no
  path connected its ends, and a cut makes new cells exactly when none is left.
- A cell keeps its identifier exactly as long as it keeps its fragments, and no identifier is used
  twice.
- A new cell's parents are just the cells that its fragments were in, and they never change.

**Shapes**
- A helper's answer becomes a shape only if its cell is current and still owed one. That shape is
  sent to be printed before any further edit is applied, unless the state can't be written. An edit
  that hasn't been read yet can still retire it afterward.
- It's no longer than `--max-shape-bytes`, and no more than that is kept of any helper's output.
- It lists just its cell's fragments, parents and ancestors, each once and in order.
- Its `outputs` and `inputs` give, for each current cell, the number of the table's rows in that
  direction. They leave out only the cells that have none.
- No edit changes the contacts, and all current cells' counts add up to the number in the table.

**Asking for a shape**
- A `want` never changes any cell, link or contact, or another cell's attempts or wait.
- Once its line has been parsed, it's refused just if its cell isn't current or has been published, and
  then it changes nothing.
- Otherwise the cell is owed a shape, with all its attempts and a whole wait to settle. If it was owed
  one already, its attempts and its wait stay as they were.
- Once a cell's shape has been accepted, or a restart has found it published, it's never owed one again
  in that run.

**Starting and stopping helpers**
- A new or wanted cell stays owed a shape until it gets one, uses up its attempts, is retired, or is
  found published at a restart. A run doesn't finish while a shape is owed, unless an error or a signal
  stops it.
- An edit restarts the wait to settle for the cells at its two ends, and for no others. Only the end
  of the input cuts that wait short.
- A helper is started only for a current cell that has waited to settle and, after a failure, has
  waited for `--retry-delay`. Of the cells that are ready, the one that fell due first goes first.
- The fragments chosen for a helper are just its cell's. Sending them is only tested.
- If too many files are open to start a helper while another is running, the cell keeps its attempts
  and its place.
- The helpers that an edit cancels are exactly those of the cells that it retires.

**Restarts**
- A later run prints no event and starts no helper until the comparison of its input has passed.
- After the replay, the cells that are owed are exactly the changed or wanted cells that are current and
  that the state doesn't list as published. Each has all its attempts, and a whole wait to settle.
- Lines are saved before their events are printed, and marked as reported afterward. A shape is marked
  as published once it has been printed, and never sooner. Only the order of those steps is proved. That
  each step saves the right thing, and nothing early, is only tested.
- Once it's open, the state is only synced after the step that syncs the output has succeeded, with
  nothing printed in between. That this step reaches the file is only tested.

**Where the proofs stop.** They cover what the follower decides, once it has a parsed row or line, the
time, or a helper's answer. They end where it sends a shape to be printed, or asks for a helper to be
started or stopped. So these are only tested, on a simulated machine, against plain models and with real
processes:
- Reading the options, the tables, the edits and the requests, passing them on unchanged, and how the
  starting cells are numbered.
- That each event other than a shape is printed, and says what happened. That includes the reasons, the
  cell in `failed`, and the list in `resumed`.
- The JSON, the writing of it, and that nothing else is printed.
- That the event loop wakes in time, passes on the right time, applies waiting edits first, and still
  serves its helpers while it's busy. test/backlog.py times them.
- Running a helper, matching its output to its cell, time limits, and that a canceled one really stops.
- That a shape is all that its helper printed, that one that prints too much is stopped, and how much
  memory that takes.
- That a cell that found no room is tried again when a helper ends and no sooner, and the message
  about that.
- That every cell that's owed a shape does end up published or reported as failed.
- Signals and exit codes, and refusing a helper at the start.
- When syncs are made, that they leave time for shapes, and that a power cut takes nothing from an idle
  follower's output file. Slow disks and power cuts are simulated, and test/syncs.py traces real syncs.
- The state's file and its lock, noticing damage, comparing the input and the tables, and saving and
  replaying the right lines. So the promises about several runs are only tested as a whole: against
  src/scenes/support/subscriber.tests, with simulated kills, full disks and power cuts, and by test/restart.py.

The widest of those tests draws edits and requests, including refused ones, along with helpers that are
slow, fail, print too much, answer after they're told to stop or never stop, on machines that may be
short of open files. It checks each event against src/scenes/support/model.tests, and when each helper starts and stops
against src/scenes/support/timing.tests.

That no more than `--jobs` helpers run, and only one for each cell, is checked at each start.
