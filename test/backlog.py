#!/usr/bin/env python3
"""Checks what a backlog of edits does to a helper's time. A simulation can't, since computing takes
no time there."""
import contextlib, json, os, subprocess, threading, time

CHAIN = 500_000

HELPER = """#!/usr/bin/env python3
import os, sys, time
if sys.argv[1] != "1":
    sys.exit(print("mesh"))
open("started", "w")
{work}
open("finished", "w")
"""


def write(name, text):
    with open(name, "w") as file:
        file.write(text)


def wait_for(name, patience):
    deadline = time.monotonic() + patience
    while not os.path.exists(name):
        assert time.monotonic() < deadline, f"the helper hasn't {name} after {patience:.1f} s"
        time.sleep(0.01)
    os.remove(name)


@contextlib.contextmanager
def follower(work, *options):
    """Yields once cell 1's helper has started on `work`, which is in Python."""
    write("helper", HELPER.format(work=work))
    os.chmod("helper", 0o755)
    command = [os.environ["PROGRAM"], ".", "--helper", "./helper", "--settle", "0s", *options]
    with open("out", "w") as out:
        process = subprocess.Popen(command, stdin=subprocess.PIPE, stdout=out, bufsize=0)
    try:
        process.stdin.write(b"want 1\n")
        wait_for("started", 60)
        yield process
    finally:
        process.kill()
        process.wait()
        with contextlib.suppress(FileNotFoundError):
            os.remove("finished")


def cut_and_join(size):
    """Two edits that take time in proportion to `size`."""
    return f"cut {size - 1} {size}\njoin {size - 1} {size}\n".encode()


def outcome(work, timeout, edits):
    with follower(work, "--timeout", timeout, "--attempts", "1") as process:
        process.communicate(cut_and_join(CHAIN // 2) * (edits // 2))
    with open("out") as out:
        return [event for event in map(json.loads, out) if event.get("cell") == 1][-1]


# Cell 1 has 50 MB of names, and cell 2 is a long chain.
chains = [[f"{i:x>100000}" for i in range(500)], range(CHAIN)]
write("fragments.csv", "fragment\n" + "".join(f"{name}\n" for chain in chains for name in chain))
write("links.csv", "a,b\n" + "".join(f"{a},{b}\n" for chain in chains for a, b in zip(chain, chain[1:])))
write("contacts.csv", "pre,post\n")

print("a helper that prints 49 MB during a backlog gets its shape")
event = outcome("""os.system("sleep 2; seq 6300000")""", "5s", edits=600)
assert event["event"] == "shape", event
assert event["shape"] == "".join(f"{i + 1}\n" for i in range(6_300_000))

print("one that really overruns still fails, whether it's silent or keeps printing")
for work in ["time.sleep(2)", "for _ in range(200): time.sleep(0.01); print('x' * 100_000)"]:
    event = outcome(f"{work}\nprint('mesh')", "1s", edits=150)
    assert event.get("reason") == "the helper took too long", event["event"]


def start_flood(process, lines):
    def pour():
        with contextlib.suppress(BrokenPipeError):
            while True:
                process.stdin.write(lines * 1000)

    threading.Thread(target=pour, daemon=True).start()


WORK = {
    "prints": "for _ in range(50_000): os.write(1, bytes(4096))",
    "prints steadily": "for _ in range(500): time.sleep(0.001); os.write(1, bytes(30_000))",
    "prints in bursts": "for _ in range(100): time.sleep(0.005); os.write(1, bytes(2_000_000))",
    "reads": "while os.read(0, 4096): sum(range(500))",
    "prints as it reads": "while piece := os.read(0, 4096): os.write(1, piece)",
}

for name, work in WORK.items():
    print(f"a helper that {name} takes about as long in any flood of edits as without one")
    with follower(work):
        began = time.monotonic()
        wait_for("finished", 60)
        alone = time.monotonic() - began
    for lines in [b"# note\n", cut_and_join(1000), cut_and_join(CHAIN // 2)]:
        with follower(work) as process:
            start_flood(process, lines)
            wait_for("finished", 2 * alone + 1.5)  # Other scripts are running too.

print("a helper that keeps printing doesn't hold up the edits until it has ended")
with follower("for _ in range(3000): time.sleep(0.02); os.write(1, bytes(70_000))") as process:
    process.communicate(cut_and_join(CHAIN // 2) * 20 + f"join 0 {chains[0][0]}\n".encode())
    assert process.returncode == 0 and not os.path.exists("finished")
