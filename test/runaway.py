#!/usr/bin/env python3
"""Runs the built program with helpers that print too much, and watches its memory."""
import json, os, subprocess, time

MIB = 1 << 20


def write(name, text):
    with open(name, "w") as file:
        file.write(text)


def peak_memory(process):
    with open(f"/proc/{process.pid}/status") as file:
        return sum(int(line.split()[1]) * 1024 for line in file if line.startswith("VmHWM:"))


def follow(arguments, edits, max_memory=1024 * MIB):
    """Returns the exit code and the output. It gives up before it can exhaust the machine."""
    write("edits", edits)
    deadline = time.monotonic() + 60
    with open("edits") as stdin, open("out", "w") as stdout, open("err", "w") as stderr:
        command = [os.environ["PROGRAM"], ".", *arguments.split()]
        process = subprocess.Popen(command, stdin=stdin, stdout=stdout, stderr=stderr)
    try:
        while process.poll() is None:
            assert peak_memory(process) <= max_memory, f"it took over {max_memory // MIB} MiB"
            assert time.monotonic() < deadline, "it didn't finish"
            time.sleep(0.01)
    finally:
        process.kill()
    with open("out") as file:
        return process.returncode, file.read()


def check_others_survive(runaway, options="", **limits):
    """Cell 7's helper runs `runaway`, while those of cells 8 and 9 do their work."""
    write("helper", f"#!/bin/sh\nif [ $1 = 7 ]; then\n{runaway}\nelse\nsleep 3; cat\nfi\n")
    os.chmod("helper", 0o755)
    code, output = follow(f"--helper ./helper {options}", "join a b\njoin c d\njoin e f\n", **limits)
    events = [event for event in map(json.loads, output.splitlines()) if event.get("cell", 0) >= 7]
    outcomes = sorted((event["cell"], event.get("shape") or event["reason"]) for event in events)
    assert outcomes == [(7, "the helper printed too much"), (8, "c\nd\n"), (9, "e\nf\n")], outcomes
    assert code == 1, code


write("fragments.csv", "fragment\na\nb\nc\nd\ne\nf\n")
write("links.csv", "a,b\n")
write("contacts.csv", "pre,post\n")

print("a helper that prints without end fails, and the other cells get their shapes")
check_others_survive("yes", "--retry-delay 0s")
