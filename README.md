# Neuron edit follower

A worker that applies proofreaders' joins and cuts to a graph of cell fragments. It gives changed
cells new identifiers, waits for editing to settle, has helpers make their shapes, and publishes each
surviving shape with its contacts and ancestry. It keeps applying edits while the helpers run, and
stops the helper of any cell that vanishes.

    stet build -o tmp/follower
    tmp/follower example --helper example/helper.sh --jobs 1 < example/edits.txt

That prints:

    {"event":"start","cell":1,"fragments":["a","b","c"]}
    {"event":"start","cell":2,"fragments":["d"]}
    {"event":"edited","line":1,"retired":[],"created":[]}
    {"event":"edited","line":2,"retired":[1],"created":[3,4]}
    {"event":"edited","line":3,"retired":[2,4],"created":[5]}
    {"event":"shape","cell":3,"fragments":["b","c"],"parents":[1],"ancestors":[1],"outputs":[{"cell":5,"contacts":1}],"inputs":[{"cell":5,"contacts":1}],"shape":"a mesh of b c\n"}
    {"event":"shape","cell":5,"fragments":["a","d"],"parents":[2,4],"ancestors":[1,2,4],"outputs":[{"cell":3,"contacts":1},{"cell":5,"contacts":1}],"inputs":[{"cell":3,"contacts":1},{"cell":5,"contacts":1}],"shape":"a mesh of a d\n"}

To follow a log that's still growing, pipe in `tail -n +1 -F LOG`. Nothing is saved: after a restart,
give it the log from the top, and it arrives at the same identifiers and makes their shapes again.

## What it reads
The folder has three CSV tables, each with a header. Other columns are ignored.

| Table | Columns | A row is |
|-|-|-|
| fragments.csv | `fragment` | a fragment, whose name is any one word |
| links.csv | `a`, `b` | a link between two fragments, before any edits |
| contacts.csv | `pre`, `post` | one contact, from one fragment to another |

Standard input has an edit on each line: `join A B` adds a link, and `cut A B` removes one. Blank lines
and those that begin with `#` are skipped. When the input ends, the remaining shapes are made without
waiting to settle, and the program exits.

A helper is run as `PROGRAM CELL`, with the cell's fragments on its standard input, one on each line.
It prints the shape as UTF-8 text and exits with 0. If its cell vanishes, it gets SIGTERM, and
SIGKILL within 2 seconds.

| Option | Default | Sets |
|-|-|-|
| `--jobs N` | 4 | how many helpers may run at once |
| `--settle TIME` | 5s | how long a cell has to go unedited before its shape is requested |
| `--timeout TIME` | none | how long a helper may take |
| `--attempts N` | 3 | how many times to try each shape |
| `--retry-delay TIME` | 5s | how long to wait after a helper fails |

## What it prints
Besides the events above, `refused` has the `line` and `reason` of an edit that couldn't be applied,
and `failed` has the `cell` and `reason` of a shape whose attempts all failed. The run goes on after
either. In a shape, `outputs` and `inputs` count the contacts to and from each cell that's current
at that point in the output.

It exits with 0 if all went well, 1 if an edit was refused or a shape failed, 2 if the options, tables,
input or helper can't be used, and 3 if output was lost.

Two million fragments with five million contacts load in about 8 seconds, and take 1.3 GB.

## What's proved and what's tested
Proved, for any fragments, links and edits:
- Every fragment belongs to exactly one current cell, and linked fragments are in the same one.
- A cut makes new cells if no other path connects its two sides, and only then.
- An edit gives identifiers that were never used before to the cells that it joins or splits, and
  leaves every other cell's alone. A refused cut changes nothing.
- A cell's counts add up to its fragments' contacts, and all current cells' counts add up to the
  number in the table, which no edit changes. How a cell's total is divided among its partners is
  only tested.
- A cell is chosen for a request, and a helper's answer is accepted, only if that cell is current.
  That the shape is then printed before the next edit is applied is only tested.
- Every new cell is owed a shape, and no edit cancels that unless it retires the cell.

Only tested, on a simulated machine, against plain models and with real processes: reading the
tables and edits, the starting cells, ancestry, what's printed, settling, retries, time limits,
stopping helpers, and that every cell that's owed a shape ends up published once or reported as
failed. That no more than `--jobs` helpers run is checked at each start.
