#!/usr/bin/env python3
"""Checks that real helpers are stopped, along with whatever they start or leave behind."""
import os, signal
from subprocess import DEVNULL
from harness import NOTE_PID, follower, is_gone, read, run, send, shapes_in, start_flood
from harness import wait_for_file, wait_until, write_helper, write_tables

LEFT_RUNNING = '"cell":4,"reason":"the helper left a process running"'


def make_cell_4(process):
    """Returns the process number that the cell's helper notes."""
    send(process, "join a b\n")
    wait_for_file("pid", 20)
    pid = read("pid")
    os.remove("pid")
    return pid


def one_attempt(code, **how):
    write_helper(code, **how)
    return run(". --helper ./helper --attempts 1", "join a b\n")


write_tables("abc")

print("retiring a cell stops its helper, and what that started")
write_helper("if [ $1 = 4 ]; then sleep 60 & echo $! > pid.new && mv pid.new pid; wait; fi; cat")
with follower(stdout=open("out", "w")) as process:
    child = make_cell_4(process)
    send(process, "join b c\n")
    wait_until("the helper's child is gone", lambda: is_gone(child), 20)
    wait_until("a shape is published", lambda: '"shape"' in read("out"), 20)
    process.communicate()
    assert process.returncode == 0 and shapes_in(read("out")) == [(5, "a\nb\nc\n")]

print("so does SIGTERM")
with follower() as process:
    child = make_cell_4(process)
    process.terminate()
    assert process.wait() == -signal.SIGTERM and is_gone(child)

print("a helper that ignores SIGTERM is killed, even while edits pour in")
write_helper(f"if [ $1 = 4 ]; then trap '' TERM; {NOTE_PID}; exec sleep 60; fi; cat")
with follower(stdout=DEVNULL) as process:
    stubborn = make_cell_4(process)
    start_flood(process, "join b c\n")
    wait_until("the helper is gone", lambda: is_gone(stubborn), 20)
    process.terminate()
    assert process.wait() == -signal.SIGTERM

print("a helper that leaves a process running has failed, and its errors are passed on")
result = one_attempt("cat; echo oops >&2; sleep 60 & echo $! > pid")
assert result.returncode == 1 and LEFT_RUNNING in result.stdout, result
assert "oops" in result.stderr.splitlines() and is_gone(read("pid")), result

print("a helper may use Python's multiprocessing, whose tracker exits just after it")
POOLED = """
import multiprocessing, sys
if __name__ == "__main__":
    with multiprocessing.get_context("spawn").Pool(2) as pool:
        print(*pool.map(str.upper, sys.stdin.read().split()))
"""
result = one_attempt(POOLED, interpreter="/usr/bin/env python3")
assert result.returncode == 0 and shapes_in(result.stdout) == [(4, "A B\n")], result

print("whatever a helper leaves behind may finish soon after it, but doesn't outlive the answer")
for sleep in ["sleep", "setsid sleep", "> /dev/null 2>&1 sleep", "> /dev/null 2>&1 setsid sleep"]:
    result = one_attempt(f"cat; {sleep} 0.3 & echo $! > pid")
    assert result.returncode == 0 and shapes_in(result.stdout) == [(4, "a\nb\n")], (sleep, result)
    assert is_gone(read("pid")), sleep
    result = one_attempt(f"cat; {sleep} 60 & echo $! > pid")
    assert result.returncode == 1 and LEFT_RUNNING in result.stdout, (sleep, result)
    assert is_gone(read("pid")), sleep
