#!/usr/bin/env python3
"""Checks what the built program does while it's busy. A simulation can't, since computing takes no
time there."""
import contextlib, json, os, subprocess, time

CHAIN = 200_000
PATIENCE = 10  # seconds, for what should take 2 at most


def write(name, text):
    with open(name, "w") as file:
        file.write(text)


def wait_until(what, has_happened):
    deadline = time.monotonic() + PATIENCE
    while not has_happened():
        assert time.monotonic() < deadline, f"still waiting until {what}"
        time.sleep(0.02)


@contextlib.contextmanager
def follower(helper, *options):
    write("helper", f"#!/bin/sh\n{helper}")
    os.chmod("helper", 0o755)
    command = [os.environ["PROGRAM"], ".", "--helper", "./helper", "--settle", "0s", *options]
    pipes = dict.fromkeys(["stdin", "stdout", "stderr"], subprocess.PIPE)
    process = subprocess.Popen(command, **pipes)
    try:
        for _ in range(7):
            assert b'"start"' in process.stdout.readline()
        yield process
    finally:
        process.kill()


def send(process, text):
    process.stdin.write(text.encode())
    process.stdin.flush()


def cut_and_join(size):
    """Two edits that take time in proportion to `size`."""
    return f"cut {size - 1} {size}\njoin {size - 1} {size}\n"


# Cells 1 to 6 are the fragments a to f, and cell 7 is a long chain.
write("fragments.csv", "".join(f"{name}\n" for name in ["fragment", *"abcdef", *range(CHAIN)]))
write("links.csv", "a,b\n" + "".join(f"{i - 1},{i}\n" for i in range(1, CHAIN)))
write("contacts.csv", "pre,post\n")

print("slow edits don't make a helper run out of time")
with follower("touch started; sleep 0.5; seq 100000", "--timeout", "4s", "--attempts", "1") as run:
    send(run, "join a b\n")
    wait_until("the helper starts", lambda: os.path.exists("started"))
    output, _ = run.communicate(cut_and_join(CHAIN // 2).encode() * 400)
    [outcome] = [event for event in map(json.loads, output.splitlines()) if event.get("cell") == 8]
    assert outcome["event"] == "shape", outcome
