#!/usr/bin/env python3
"""Runs the built program with helpers that print too much, and watches its memory."""
import time
from harness import events_in, read, start, write, write_helper, write_tables

MIB = 1 << 20


def peak_memory(process):
    with open(f"/proc/{process.pid}/status") as file:
        return sum(int(line.split()[1]) * 1024 for line in file if line.startswith("VmHWM:"))


def follow(arguments, edits, max_memory=1024 * MIB):
    """Returns the exit code and the output. It gives up before it can exhaust the machine."""
    write("edits", edits)
    deadline = time.monotonic() + 60
    with open("edits") as stdin, open("out", "w") as stdout, open("err", "w") as stderr:
        process = start(f". {arguments}", stdin=stdin, stdout=stdout, stderr=stderr)
    try:
        while process.poll() is None:
            assert peak_memory(process) <= max_memory, f"it took over {max_memory // MIB} MiB"
            assert time.monotonic() < deadline, "it didn't finish"
            time.sleep(0.01)
    finally:
        process.kill()
    return process.returncode, read("out")


def check_others_survive(runaway, options="", **limits):
    """Cell 7's helper runs `runaway`, while those of cells 8 and 9 do their work."""
    write_helper(f"if [ $1 = 7 ]; then\n{runaway}\nelse\nsleep 3; cat\nfi")
    code, output = follow(f"--helper ./helper {options}", "join a b\njoin c d\njoin e f\n", **limits)
    events = [event for event in events_in(output) if event.get("cell", 0) >= 7]
    outcomes = sorted((event["cell"], event.get("shape") or event["reason"]) for event in events)
    assert outcomes == [(7, "the helper printed too much"), (8, "c\nd\n"), (9, "e\nf\n")], outcomes
    assert code == 1, code


write_tables("abcdef")

print("a helper that prints without end fails, and the other cells get their shapes")
check_others_survive("yes", "--retry-delay 0s")

for runaway in [
    "cat /dev/zero",
    "trap '' TERM; yes",
    "trap 'exit 0' TERM; yes & wait",
    "trap '' TERM; yes & exit 0",
    "setsid yes & exit 0",
    "setsid yes & wait",
    "head -c 1001 /dev/zero | tr '\\0' a",
]:
    print(f"nothing beyond the limit is kept from: {runaway}")
    check_others_survive(runaway, "--max-shape-bytes 1000 --attempts 1", max_memory=64 * MIB)

print("nor from a helper that only starts printing once it's being stopped")
check_others_survive(
    "trap yes TERM; sleep 60 & wait",
    "--max-shape-bytes 1000 --attempts 1 --timeout 6s",
    max_memory=64 * MIB,
)

print("by default, a shape may have 268435456 bytes and no more")
for size, ending in [(268435456, f'"shape":"{"a" * 268435456}"}}\n'), (268435457, 'too much"}\n')]:
    write_helper(f"head -c {size} /dev/zero | tr '\\0' a")
    code, output = follow("--helper ./helper --attempts 1", "join a b\n")
    assert code == size - 268435456 and output.endswith(ending), (code, output[-100:])

print("a shape's JSON is only held once, however much escaping it needs")
write_helper(f"head -c {32 * MIB} /dev/zero")
code, output = follow("--helper ./helper", "join a b\n", max_memory=32 * MIB * 9)
assert code == 0 and output.endswith('"shape":"' + "\\u0000" * 32 * MIB + '"}\n')

print("the limit holds for `yes`, `seq` and `false`, as they come")
write_tables("abcd", links=["ab", "bc"], contacts=["ab", "cd", "da"])
START = (
    '{"event":"start","cell":1,"fragments":["a","b","c"]}\n'
    '{"event":"start","cell":2,"fragments":["d"]}\n'
)
EDITED = {
    "join c d\n": '{"event":"edited","line":1,"retired":[1,2],"created":[3]}\n',
    "cut a b\n": '{"event":"edited","line":1,"retired":[1],"created":[3,4]}\n',
}
SHAPE_3 = (
    '{"event":"shape","cell":3,"fragments":["a"],"parents":[1],"ancestors":[1],"outputs":'
    '[{"cell":4,"contacts":1}],"inputs":[{"cell":2,"contacts":1}],"shape":"1\\n2\\n3\\n"}\n'
)
SHAPE_4 = (
    '{"event":"shape","cell":4,"fragments":["b","c"],"parents":[1],"ancestors":[1],"outputs":'
    '[{"cell":2,"contacts":1}],"inputs":[{"cell":3,"contacts":1}],"shape":"1\\n2\\n3\\n4\\n"}\n'
)


def failed(cell, reason="printed too much"):
    return f'{{"event":"failed","cell":{cell},"reason":"the helper {reason}"}}\n'


for helper, edit, code, outcomes in [
    ("yes --attempts 1", "join c d\n", 1, failed(3)),
    ("yes --jobs 1 --max-shape-bytes 1000 --attempts 2 --retry-delay 0s", "cut a b\n", 1,
     failed(3) + failed(4)),
    ("seq --jobs 1 --max-shape-bytes 6 --attempts 1", "cut a b\n", 1, SHAPE_3 + failed(4)),
    ("seq --jobs 1 --max-shape-bytes 5 --attempts 1", "join c d\n", 1, failed(3)),
    ("seq --jobs 1 --max-shape-bytes 8", "cut a b\n", 0, SHAPE_3 + SHAPE_4),
    ("false --max-shape-bytes 1 --attempts 1", "join c d\n", 1, failed(3, "exited with code 1")),
]:
    result = follow(f"--helper {helper}", edit)
    assert result == (code, START + EDITED[edit] + outcomes), (helper, result)
