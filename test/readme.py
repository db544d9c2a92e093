#!/usr/bin/env python3
"""Runs the commands that README.md gives."""
import contextlib, os, re, shutil, subprocess, textwrap, time
from harness import read, shapes_in, wait_until

PROJECT = os.path.join(os.path.dirname(__file__), "..")
LOG, EVENTS = "example/edits.txt", "tmp/events.jsonl"

blocks = re.findall(r"(?m)(?:^    .*\n)+", read(f"{PROJECT}/README.md"))
example, example_output, daily = map(textwrap.dedent, blocks)
shutil.copytree(f"{PROJECT}/example", "example")
os.mkdir("tmp")
os.symlink(os.environ["PROGRAM"], "tmp/follower")
os.mkfifo("pipe")


@contextlib.contextmanager
def daily_run():
    """Starts the pipeline's two halves separately, so that it can be ended by stopping the first."""
    sending, following = (half.strip() for half in daily.split("|"))
    sender = subprocess.Popen(f"exec timeout 120 {sending} > pipe", shell=True)
    process = subprocess.Popen(f"{following} < pipe", shell=True)
    try:
        yield
    finally:
        sender.terminate()
    assert process.wait() == 0


def wait_for_event(text):
    wait_until(f"{text} is printed", lambda: os.path.exists(EVENTS) and text in read(EVENTS), 30)


print("the example prints what README.md shows")
_build, command = example.splitlines()
assert subprocess.check_output(command, shell=True, text=True) == example_output

print("following a log as README.md advises doesn't resend it when it's replaced by a copy")
with daily_run():
    wait_for_event('"shape","cell":5')
    with open(LOG, "a") as log:
        log.write("cut a d\n")
    wait_for_event('"shape","cell":7')
    os.replace(shutil.copy(LOG, "copy"), LOG)
    time.sleep(3)
earlier = read(EVENTS)
assert [cell for cell, _ in shapes_in(earlier)] == [3, 5, 6, 7], earlier

print("the same command carries on where it left off")
with daily_run():
    wait_for_event('"resumed"')
assert read(EVENTS) == earlier + '{"event":"resumed","line":4,"owed":[]}\n', read(EVENTS)
