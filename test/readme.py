#!/usr/bin/env python3
"""Runs the commands that README.md gives."""
import os, re, shutil, subprocess, time
from harness import read, run, shapes_in, start, wait_until, write, write_tables

PROJECT = os.path.join(os.path.dirname(__file__), "..")

print("following a log as README.md advises doesn't resend it when it's replaced by a copy")
[advice] = re.findall(r"(?m)^To follow a log .* pipe in `([^`]*)`", read(f"{PROJECT}/README.md"))
write_tables("abc")
write("LOG", "join a b\n")
os.mkfifo("pipe")
sender = subprocess.Popen(f"exec timeout 60 {advice} > pipe", shell=True)
process = start(". --helper echo --settle 0s --state kept", stdin=open("pipe"), stdout=open("out", "w"))
wait_until("cell 4 is published", lambda: '"shape","cell":4' in read("out"), 20)
with open("LOG", "a") as log:
    log.write("cut a b\n")
wait_until("cell 6 is published", lambda: '"shape","cell":6' in read("out"), 20)
os.replace(shutil.copy("LOG", "copy"), "LOG")
time.sleep(3)
sender.terminate()
assert process.wait() == 0 and [cell for cell, _ in shapes_in(read("out"))] == [4, 5, 6]
result = run(". --helper echo --state kept", read("LOG"))
assert (result.returncode, result.stdout) == (0, '{"event":"resumed","line":2,"owed":[]}\n'), result
