#!/usr/bin/env python3
"""Checks what the built program does while it's busy. A simulation can't, since computing takes no
time there."""
import contextlib, json, os, signal, subprocess, tempfile, threading, time

CHAIN = 200_000
PATIENCE = 10  # seconds, for what should take 2 at most


def write(name, text):
    with open(name, "w") as file:
        file.write(text)


def wait_until(what, has_happened):
    deadline = time.monotonic() + PATIENCE
    while not has_happened():
        assert time.monotonic() < deadline, f"still waiting until {what}"
        time.sleep(0.02)


@contextlib.contextmanager
def follower(helper, *options):
    write("helper", f"#!/bin/sh\n{helper}")
    os.chmod("helper", 0o755)
    command = [os.environ["PROGRAM"], ".", "--helper", "./helper", "--settle", "0s", *options]
    pipes = dict.fromkeys(["stdin", "stdout", "stderr"], subprocess.PIPE)
    process = subprocess.Popen(command, **pipes)
    try:
        for _ in range(7):
            assert b'"start"' in process.stdout.readline()
        yield process
    finally:
        process.kill()


def send(process, text):
    process.stdin.write(text.encode())
    process.stdin.flush()


def in_background(work):
    def until_pipe_closes():
        with contextlib.suppress(BrokenPipeError):
            work()

    threading.Thread(target=until_pipe_closes, daemon=True).start()


def cut_and_join(size):
    """Two edits that take time in proportion to `size`."""
    return f"cut {size - 1} {size}\njoin {size - 1} {size}\n"


# Cells 1 to 6 are the fragments a to f, and cell 7 is a long chain.
write("fragments.csv", "".join(f"{name}\n" for name in ["fragment", *"abcdef", *range(CHAIN)]))
write("links.csv", "a,b\n" + "".join(f"{i - 1},{i}\n" for i in range(1, CHAIN)))
write("contacts.csv", "pre,post\n")

print("slow edits don't make a helper run out of time")
with follower("touch started; sleep 0.5; seq 100000", "--timeout", "4s", "--attempts", "1") as run:
    send(run, "join a b\n")
    wait_until("the helper starts", lambda: os.path.exists("started"))
    output, _ = run.communicate(cut_and_join(CHAIN // 2).encode() * 400)
    [outcome] = [event for event in map(json.loads, output.splitlines()) if event.get("cell") == 8]
    assert outcome["event"] == "shape", outcome

# Cell 8's helper has a lot to say, 9's won't stop, and 10's cleans up when it's told to stop.
THREE_HELPERS = """
cd "$(cat notes)"
case $1 in
  8) touch 8; until [ -f go ]; do sleep 0.05; done; head -c 20000000 /dev/zero; touch answered ;;
  9) trap '' TERM; echo $$ > pid; touch 9; exec sleep 60 ;;
  10) trap 'touch cleaned_up; exit' TERM; touch 10; sleep 60 & wait ;;
esac
"""


def check_duties(flood):
    """However busy the follower is, it reports edits, serves its helpers and heeds a signal."""
    notes = tempfile.mkdtemp(dir=".")
    write("notes", notes)
    with follower(THREE_HELPERS) as run:
        send(run, "join a b\njoin c d\njoin e f\n")
        wait_until("the helpers start", lambda: {"8", "9", "10"} <= set(os.listdir(notes)))
        with open(f"{notes}/pid") as file:
            stubborn = int(file.read())

        def pour():
            send(run, "cut c d\n" + flood)
            while True:
                send(run, flood)

        def read():
            if any(b'"retired":[9]' in line for line in run.stdout):
                write(f"{notes}/reported", "")
            while run.stdout.read(1 << 16):
                pass

        in_background(pour)
        in_background(read)
        wait_until("the first edit is reported", lambda: "reported" in os.listdir(notes))
        write(f"{notes}/go", "")
        wait_until("a large shape is read", lambda: "answered" in os.listdir(notes))
        wait_until("a retired helper is killed", lambda: not os.path.exists(f"/proc/{stubborn}"))

        run.terminate()
        assert run.wait(PATIENCE) == -signal.SIGTERM and run.stderr.read() == b""
        assert "cleaned_up" in os.listdir(notes)


for lines in ["# note\n", "cut a f\n", "join 0 1\n", *map(cut_and_join, [10, 1000, CHAIN // 2])]:
    print(f"the follower keeps up its duties in a flood of {lines!r}")
    check_duties(lines * 10_000)

print("a signal ends it while it works through the tables")
os.remove("contacts.csv")
os.mkfifo("contacts.csv")
command = [os.environ["PROGRAM"], ".", "--helper", "./helper"]
with subprocess.Popen(command, stdin=subprocess.PIPE, stdout=subprocess.PIPE) as run:
    write("contacts.csv", "pre,post\n" + "a,b\n" * 50_000_000)
    time.sleep(0.3)
    run.terminate()
    assert run.stdout.read() == b"", "it went on to print the starting cells"
    assert run.wait() == -signal.SIGTERM
