#!/usr/bin/env python3
"""Checks --state with each real kind of output, and has strace show, delay and fail its syncs."""
import os, pty, re, shutil, socket, subprocess, sys, tempfile, time
from subprocess import DEVNULL, PIPE


def write(name, text):
    with open(name, "w") as file:
        file.write(text)


def read(name):
    with open(name) as file:
        return file.read()


def start(stdout, strace=None, state="--state kept"):
    shutil.rmtree("kept", ignore_errors=True)
    tracer = f"strace -f -y -o trace -e trace=write,fsync {strace}" if strace is not None else ""
    command = [*tracer.split(), os.environ["PROGRAM"], *f". --helper echo {state}".split()]
    return subprocess.Popen(command, stdin=PIPE, stdout=stdout, stderr=PIPE, bufsize=0)


def run(*arguments, **options):
    process = start(*arguments, **options)
    _, errors = process.communicate(b"want 1\nwant 2\n")
    return process.returncode, errors.decode()


def calls():
    """What the trace shows of the output and the state, as in "write out"."""
    found = re.findall(r"(write|fsync)\(\d+<[^>]*/(out|journal)>", read("trace"))
    return [f"{call} {name}" for call, name in found]


write("fragments.csv", "fragment\na\nb\n")
write("links.csv", "a,b\n")
write("contacts.csv", "pre,post\n")

print("output may be a pipe, a socket, a terminal, a device or a file that has no name")
sockets = socket.socketpair()
for stdout in [PIPE, sockets[0], pty.openpty()[1], DEVNULL, tempfile.TemporaryFile()]:
    assert run(stdout) == (0, ""), stdout

if subprocess.run("strace true", shell=True, stderr=DEVNULL).returncode != 0:
    write(os.environ["SKIP_FILE"], "the rest needs strace")
    sys.exit()

print("a file is synced before each sync of the state, in a trickle and after it")
process = start(open("out", "w"), "-e inject=fsync:delay_exit=30ms")
for _ in range(100):
    process.stdin.write(b"join a b\ncut a b\n")
    time.sleep(0.02)
process.communicate()
assert process.returncode == 0 and calls()[-1] == "fsync journal"
for earlier, call in zip(calls(), calls()[1:]):
    assert call != "fsync journal" or earlier == "fsync out", earlier

for error in ["EIO", "ENOSPC", "EDQUOT", "EROFS"]:
    print(f"after {error}, output was lost, and the state isn't synced")
    fault = f"-P out -P {os.getcwd()}/kept/journal -e inject=fsync:error={error}"
    code, errors = run(open("out", "w"), fault)
    assert code == 3 and "output was lost" in errors and "fsync journal" not in calls(), errors

for error in ["EINVAL", "EOPNOTSUPP"]:
    print(f"after {error}, the file just can't be synced")
    code, errors = run(open("out", "w"), f"-P out -e inject=fsync:error={error}")
    assert code == 0 and "fsync out" in calls() and read("out").count('"event":"shape"') == 2, errors

print("without a state, nothing is synced")
assert run(open("out", "w"), "", state="") == (0, "") and "fsync" not in read("trace")
