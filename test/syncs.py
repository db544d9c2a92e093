#!/usr/bin/env python3
"""Checks --state with each real kind of output, and has strace show, delay and fail its syncs."""
import os, pty, re, shutil, socket, subprocess, sys, tempfile, time
from subprocess import DEVNULL, PIPE
from harness import read, run, send, start, write, write_tables

STRACE = "strace -f -y -o trace -e trace=write,fsync"


def first_run(stdout, under="", state="--state kept"):
    """Makes two shapes, and returns the exit code and the errors."""
    shutil.rmtree("kept", ignore_errors=True)
    result = run(f". --helper echo {state}", "want 1\nwant 2\n", stdout, under=under)
    return result.returncode, result.stderr


def calls():
    """What the trace shows of the output and the state, as in "write out"."""
    found = re.findall(r"(write|fsync)\(\d+<[^>]*/(out|journal)>", read("trace"))
    return [f"{call} {name}" for call, name in found]


write_tables("ab")

print("output may be a pipe, a socket, a terminal, a device or a file that has no name")
sockets = socket.socketpair()
for stdout in [PIPE, sockets[0], pty.openpty()[1], DEVNULL, tempfile.TemporaryFile()]:
    assert first_run(stdout) == (0, ""), stdout

if subprocess.run("strace true", shell=True, stderr=DEVNULL).returncode != 0:
    write(os.environ["SKIP_FILE"], "the rest needs strace")
    sys.exit()

print("a file is synced before each sync of the state, in a trickle and after it")
shutil.rmtree("kept")
slow_disk = f"{STRACE} -e inject=fsync:delay_exit=30ms"
process = start(". --helper echo --state kept", slow_disk, stdin=PIPE, stdout=open("out", "w"), bufsize=0)
for _ in range(100):
    send(process, "join a b\ncut a b\n")
    time.sleep(0.02)
process.communicate()
assert process.returncode == 0 and calls()[-1] == "fsync journal"
for earlier, call in zip(calls(), calls()[1:]):
    assert call != "fsync journal" or earlier == "fsync out", earlier

for error in ["EIO", "ENOSPC", "EDQUOT", "EROFS"]:
    print(f"after {error}, output was lost, and the state isn't synced")
    fault = f"-P out -P {os.getcwd()}/kept/journal -e inject=fsync:error={error}"
    code, errors = first_run(open("out", "w"), f"{STRACE} {fault}")
    assert code == 3 and "output was lost" in errors and "fsync journal" not in calls(), errors

for error in ["EINVAL", "EOPNOTSUPP"]:
    print(f"after {error}, the file just can't be synced")
    code, errors = first_run(open("out", "w"), f"{STRACE} -P out -e inject=fsync:error={error}")
    assert code == 0 and "fsync out" in calls() and read("out").count('"event":"shape"') == 2, errors

print("without a state, nothing is synced")
assert first_run(open("out", "w"), STRACE, state="") == (0, "") and "fsync" not in read("trace")
