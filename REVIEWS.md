# Reviews
Each review describes the commit that it names. The three bugs below have since been fixed, and the owner
has settled the points about `tail -F`, syncing the output, and `want` for a published cell.

## 2027-01-07, at b56fed6
I found one bug, and no wrong cell, count or ancestry, and no lost event.

### Bug: a backlog of edits makes a healthy helper run out of time
This helper takes 2.3 s and prints 49 MB. While it works on cell 1, 600 edits arrive for another cell.

    mkdir big
    { echo fragment; echo x; seq 500000; } > big/fragments.csv
    { echo a,b; seq 499999 | awk '{ print $1 "," $1 + 1 }'; } > big/links.csv
    echo pre,post > big/contacts.csv
    cat > mesh <<'END'
    #!/bin/sh
    sleep 2; awk 'BEGIN { for (i = 0; i < 2000000; i++) print "v", i, i, i }'
    END
    chmod +x mesh
    { echo 'want 1'; sleep 1
      for i in $(seq 300); do echo 'cut 250000 250001'; echo 'join 250000 250001'; done
    } | tmp/main big --helper ./mesh --settle 0s --timeout 5s --attempts 1 | cut -c1-70 | tail -2

**The right answer** is cell 1's shape and exit code 0, as without the edits. None of them touches
cell 1. README.md says that `--timeout` is how long a helper may take, and rule 9 in NOTES.md says that
helpers are still read however many edits are waiting.

**The program printed** `{"event":"failed","cell":1,"reason":"the helper took too long"}` and exited
with 1, every time. So did five runs of five with `--timeout 10s`.
- With no time limit, the helper took 10.6 s. Its printing, which takes 0.3 s alone, took over 8 s.
- With the default three attempts, the first was thrown away, and the second made the shape after the
  backlog.
- A helper that prints one line isn't affected.
- In a cell of two million fragments, 200 such edits held a helper's 200 MB up for 36 s, against 0.3 s.

### For the owner to decide
README.md or NOTES.md names each of these. I tried them, and each could hurt a user.
1. **Counts can go out of date for good.** In example/, send `want 2`, wait for its shape, and send
   `cut a b`, `cut c a` and `want 2`. Cell 2's only shape names the retired cell 1, and the request is
   refused as already published. The ticket says that the cell is then owed a shape, and doesn't list
   this refusal. It's the open question in NOTES.md.
2. **With `--state`, a shape that a dying reader left in its pipe is lost for good.** The run exits
   with 0, the next has `"owed":[]`, and `want` is refused as above. The only ways to get it back are to
   start the state over or to run without it.
3. **Half a shape is published** if a helper's background work dies, as in `(echo half; exit 1) &`.
4. **Without `--state`, a replay that stalls publishes a cell that the log later retires.**
5. **A large cell's helper that hasn't read its input is killed without SIGTERM,** so it can't clean up.
6. **Input that never pauses holds up every shape,** even if it's all comments.
7. **Ancestry makes the output grow quadratically.** 10,000 cuts along one cell print 259 MB.

### What else I tried
- 507 random logs of edits and requests, each over seven runs on one state, with failing helpers and
  input in small pieces. Six of the seven ended by SIGKILL, SIGTERM, SIGINT or SIGHUP at a random time.
  The events matched a separate model, and were only repeated after SIGKILL.
- Odd requests, options at their limits, byte-order marks, CR LF, odd names and broken tables.
- A state reached through links, in the tables' folder, or replaced while in use.
- Closed, full and slow standard streams, `nohup`, and the program piped into itself.
- Helpers that ignore their input, leave processes behind, stop themselves or clean up slowly.
- A million joins, three million edits, a 300 MB line, and 8,000 requests beside a 200 MB shape.

I didn't try a power cut, a full disk under the state, or a shortage of files or processes.

## 2027-01-07, a second review, at bbc16f5
I looked where the review above didn't, and found two more bugs. Neither loses data or gives a wrong
cell or count. The code hasn't changed since that review, so its bug is still open.

### Bug: with `--state` on a slow disk, a steady trickle of edits holds up every shape
This sends about 45 joins a second, each of two fragments that no other edit touches. The disk that I
had syncs in 0.05 ms and doesn't show the bug, so strace makes each sync take 30 ms, as a spinning or
network disk may.

    mkdir many
    { echo fragment; seq 1000; } > many/fragments.csv
    echo a,b > many/links.csv; echo pre,post > many/contacts.csv
    for i in $(seq 300); do echo "join $i $((i + 500))"; sleep 0.02; done |
      strace -f --seccomp-bpf -o /dev/null -e trace=fsync -e inject=fsync:delay_exit=30ms \
        tmp/main many --helper echo --settle 1s --state kept |
      awk '/"shape"/ { n++ } /"line":300,/ { print n + 0, "shapes before the last edit" }'

**The right answer** is about 250, since each cell settles by itself after a second. Without `--state`,
it's 253. NOTES.md lets input hold up the shapes if it "comes faster than it can be applied". But this
input pauses after every line, and its `edited` events keep up with it.

**The program printed** no shape before the last edit, in three runs of three, and gave no warning.
- With 25 ms syncs and 50 edits a second, it published none of 4,500 cells in 90 s. They all came once
  the input had ended.
- With edits at random times, at the same average rate, it had published 297 of 1,500 after 30 s.
- With 100 ms syncs, 10 edits a second were enough to hold up every shape.

### Bug: a helper that's inside the state's folder can't be run

    tmp/main example --helper example/helper.sh --state example < example/edits.txt

**The right answer** is the two shapes in README.md, and exit code 0. A first run prints what a run
without `--state` does, and NOTES.md says that other files in the state's folder are ignored. The only
thing that README.md keeps out of that folder is a table that's a link.

**The program printed** the `start` and `edited` events, and then exited with 2 and no shape:

    Limits: denied running "example/helper.sh", which the program can write to. Move it out of …
    follower: can't run example/helper.sh: access is denied

So did `--state . --helper ./mesh`, and a helper that PATH finds in a subfolder of the state. The refusal
only comes when the first shape falls due. With the helper outside the folder, the next run made both
shapes.

### For the owner to decide
1. **`tail -F`, as README.md recommends, can spoil the state for good.** If the log is replaced by a
   copy, as rsync and many editors do, tail sends it again from the top. With the log `join a d`,
   `cut a d` in example/, cells 4 and 5 were retired, and 7 and 8 published in their place. Every restart
   on the real log is then refused, for lacking line 3. Starting over goes back to 4 and 5, and will give
   7 and 8 to other cells. The follower can't tell that this has happened, but README.md gives no warning.
2. **"While the follower is idle, a power cut costs nothing" doesn't cover output to a file.** A trace
   shows that the journal is synced and the output file never is. So a power cut could take a shape from
   the file that the state lists as published, and `want` would refuse it. I saw only the trace.

### What else I tried
- 242 runs with a full disk, an I/O error, a refused process, pipe or lock, SIGKILL or SIGTERM injected at
  a chosen system call, each followed by a restart. No event was lost, and no state was damaged. Events
  were only repeated where rule 15 allows it.
- Every `ulimit -n` from 4 to 36, with a state and six jobs.
- SIGTERM to the follower and then at once to all its processes, 200 times, with helpers that then exit
  with 0 halfway. No half shape was published. SIGKILL and SIGQUIT left no helper running and no lock held.
- A terminal, with Ctrl-C, Ctrl-D in the middle of a line, Ctrl-Z, `bg` and `fg`. A follower that's
  suspended accepts an answer that came after `--timeout` meanwhile, which does no harm.
- Moving, replacing or removing the tables, the helper and the program during a run, and a table that's a
  named pipe.
- A helper's environment and open files, helpers that detach or close their output early, and a shape
  with every Unicode character.
- 40,000 helpers in one run (29 s, 26 MB), 2,000 at once, and a restart from a 4.4 GB state (15 s).
- Cuts in cells of 500,000 fragments, shaped as a star, a tree, and two hubs that share all the rest. The
  last was the slowest, at 15 ms a cut.

I didn't try a real power cut, a disk that's really full, or a network file system.
