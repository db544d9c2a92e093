#!/usr/bin/env python3
"""Checks what a backlog of edits does to a helper's time. A simulation can't, since computing takes
no time there."""
import contextlib, os, time
from harness import cut_and_join, events_in, follower, read, send, start_flood
from harness import wait_for_file, write_chains, write_helper

CHAIN = 500_000

HELPER = """
import os, sys, time
if sys.argv[1] != "1":
    sys.exit(print("mesh"))
open("started", "w")
{work}
open("finished", "w")
"""


@contextlib.contextmanager
def helper_at(work, options=""):
    """Yields the follower once cell 1's helper has started on `work`, which is in Python."""
    write_helper(HELPER.format(work=work), interpreter="/usr/bin/env python3")
    for note in ["started", "finished"]:
        with contextlib.suppress(FileNotFoundError):
            os.remove(note)
    with open("out", "w") as out, follower(options, stdout=out) as process:
        send(process, "want 1\n")
        wait_for_file("started", 60)
        yield process


def outcome(work, timeout, edits):
    with helper_at(work, f"--timeout {timeout} --attempts 1") as process:
        process.communicate(cut_and_join(CHAIN // 2).encode() * (edits // 2))
    return [event for event in events_in(read("out")) if event.get("cell") == 1][-1]


# Cell 1 has 50 MB of names, and cell 2 is a long chain.
long_names = [f"{i:x>100000}" for i in range(500)]
write_chains([long_names, range(CHAIN)])

print("a helper that prints 49 MB during a backlog gets its shape")
event = outcome("""os.system("sleep 2; seq 6300000")""", "5s", edits=600)
assert event["event"] == "shape", event
assert event["shape"] == "".join(f"{i + 1}\n" for i in range(6_300_000))

print("one that really overruns still fails, whether it's silent or keeps printing")
for work in ["time.sleep(2)", "for _ in range(200): time.sleep(0.01); print('x' * 100_000)"]:
    event = outcome(f"{work}\nprint('mesh')", "1s", edits=150)
    assert event.get("reason") == "the helper took too long", event["event"]

WORK = {
    "prints": "for _ in range(50_000): os.write(1, bytes(4096))",
    "prints steadily": "for _ in range(500): time.sleep(0.001); os.write(1, bytes(30_000))",
    "prints in bursts": "for _ in range(100): time.sleep(0.005); os.write(1, bytes(2_000_000))",
    "reads": "while os.read(0, 4096): sum(range(500))",
    "prints as it reads": "while piece := os.read(0, 4096): os.write(1, piece)",
}

for name, work in WORK.items():
    print(f"a helper that {name} takes about as long in any flood of edits as without one")
    with helper_at(work):
        began = time.monotonic()
        wait_for_file("finished", 60)
        alone = time.monotonic() - began
    for lines in ["# note\n", cut_and_join(1000), cut_and_join(CHAIN // 2)]:
        with helper_at(work) as process:
            start_flood(process, lines)
            wait_for_file("finished", 2 * alone + 1.5)  # Other scripts are running too.

print("a helper that keeps printing doesn't hold up the edits until it has ended")
with helper_at("for _ in range(3000): time.sleep(0.02); os.write(1, bytes(70_000))") as process:
    process.communicate((cut_and_join(CHAIN // 2) * 20 + f"join 0 {long_names[0]}\n").encode())
    assert process.returncode == 0 and not os.path.exists("finished")
