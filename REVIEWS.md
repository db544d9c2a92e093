# Reviews

## 2027-01-07, at b56fed6
I found one bug, and no wrong cell, count or ancestry, and no lost event.

### Bug: a backlog of edits makes a healthy helper run out of time
This helper takes 2.3 s and prints 49 MB. While it works on cell 1, 600 edits arrive for another cell.

    mkdir big
    { echo fragment; echo x; seq 500000; } > big/fragments.csv
    { echo a,b; seq 499999 | awk '{ print $1 "," $1 + 1 }'; } > big/links.csv
    echo pre,post > big/contacts.csv
    cat > mesh <<'END'
    #!/bin/sh
    sleep 2; awk 'BEGIN { for (i = 0; i < 2000000; i++) print "v", i, i, i }'
    END
    chmod +x mesh
    { echo 'want 1'; sleep 1
      for i in $(seq 300); do echo 'cut 250000 250001'; echo 'join 250000 250001'; done
    } | tmp/main big --helper ./mesh --settle 0s --timeout 5s --attempts 1 | cut -c1-70 | tail -2

**The right answer** is cell 1's shape and exit code 0, as without the edits. None of them touches
cell 1. README.md says that `--timeout` is how long a helper may take, and rule 9 in NOTES.md says that
helpers are still read however many edits are waiting.

**The program printed** `{"event":"failed","cell":1,"reason":"the helper took too long"}` and exited
with 1, every time. So did five runs of five with `--timeout 10s`.
- With no time limit, the helper took 10.6 s. Its printing, which takes 0.3 s alone, took over 8 s.
- With the default three attempts, the first was thrown away, and the second made the shape after the
  backlog.
- A helper that prints one line isn't affected.
- In a cell of two million fragments, 200 such edits held a helper's 200 MB up for 36 s, against 0.3 s.

### For the owner to decide
README.md or NOTES.md names each of these. I tried them, and each could hurt a user.
1. **Counts can go out of date for good.** In example/, send `want 2`, wait for its shape, and send
   `cut a b`, `cut c a` and `want 2`. Cell 2's only shape names the retired cell 1, and the request is
   refused as already published. The ticket says that the cell is then owed a shape, and doesn't list
   this refusal. It's the open question in NOTES.md.
2. **With `--state`, a shape that a dying reader left in its pipe is lost for good.** The run exits
   with 0, the next has `"owed":[]`, and `want` is refused as above. The only ways to get it back are to
   start the state over or to run without it.
3. **Half a shape is published** if a helper's background work dies, as in `(echo half; exit 1) &`.
4. **Without `--state`, a replay that stalls publishes a cell that the log later retires.**
5. **A large cell's helper that hasn't read its input is killed without SIGTERM,** so it can't clean up.
6. **Input that never pauses holds up every shape,** even if it's all comments.
7. **Ancestry makes the output grow quadratically.** 10,000 cuts along one cell print 259 MB.

### What else I tried
- 507 random logs of edits and requests, each over seven runs on one state, with failing helpers and
  input in small pieces. Six of the seven ended by SIGKILL, SIGTERM, SIGINT or SIGHUP at a random time.
  The events matched a separate model, and were only repeated after SIGKILL.
- Odd requests, options at their limits, byte-order marks, CR LF, odd names and broken tables.
- A state reached through links, in the tables' folder, or replaced while in use.
- Closed, full and slow standard streams, `nohup`, and the program piped into itself.
- Helpers that ignore their input, leave processes behind, stop themselves or clean up slowly.
- A million joins, three million edits, a 300 MB line, and 8,000 requests beside a 200 MB shape.

I didn't try a power cut, a full disk under the state, or a shortage of files or processes.
