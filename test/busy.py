#!/usr/bin/env python3
"""Checks what the built program does while it's busy. A simulation can't, since computing takes no
time there."""
import io, os, signal, tempfile, time
from subprocess import PIPE
from harness import cut_and_join, follower, in_background, is_gone, read, send, start_flood
from harness import wait_until, write, write_chains, write_helper

CHAIN = 200_000

# Cells 1 to 6 are the fragments a to f, and cell 7 is a long chain.
write_chains([*([name] for name in "abcdef"), range(CHAIN)])

# Cell 8's helper has a lot to say, 9's won't stop, and 10's cleans up when it's told to stop.
write_helper("""
cd "$(cat notes)"
case $1 in
  8) touch 8; until [ -f go ]; do sleep 0.05; done; head -c 20000000 /dev/zero; touch answered ;;
  9) trap '' TERM; echo $$ > pid; touch 9; exec sleep 60 ;;
  10) trap 'touch cleaned_up; exit' TERM; touch 10; sleep 60 & wait ;;
esac
""")


def check_duties(lines):
    """However busy the follower is, it reports edits, serves its helpers and heeds a signal."""
    notes = tempfile.mkdtemp(dir=".")
    write("notes", notes)
    with follower(stderr=PIPE) as run:
        output = io.BufferedReader(run.stdout)
        for _ in range(7):
            assert b'"start"' in output.readline()
        send(run, "join a b\njoin c d\njoin e f\n")
        wait_until("the helpers start", lambda: {"8", "9", "10"} <= set(os.listdir(notes)))
        stubborn = int(read(f"{notes}/pid"))

        def read_events():
            if any(b'"retired":[9]' in line for line in output):
                write(f"{notes}/reported", "")
            while output.read(1 << 16):
                pass

        start_flood(run, lines, first="cut c d\n")
        in_background(read_events)
        wait_until("the first edit is reported", lambda: "reported" in os.listdir(notes))
        write(f"{notes}/go", "")
        wait_until("a large shape is read", lambda: "answered" in os.listdir(notes))
        wait_until("a retired helper is killed", lambda: is_gone(stubborn))

        run.terminate()
        assert run.wait(10) == -signal.SIGTERM and run.stderr.read() == b""
        assert "cleaned_up" in os.listdir(notes)


for lines in ["# note\n", "cut a f\n", "join 0 1\n", *map(cut_and_join, [10, 1000, CHAIN // 2])]:
    print(f"the follower keeps up its duties in a flood of {lines!r}")
    check_duties(lines)

print("a signal ends it while it works through the tables")
os.remove("contacts.csv")
os.mkfifo("contacts.csv")
with follower() as run:
    write("contacts.csv", "pre,post\n" + "a,b\n" * 50_000_000)
    time.sleep(0.3)
    run.terminate()
    assert run.stdout.read() == b"", "it went on to print the starting cells"
    assert run.wait() == -signal.SIGTERM
