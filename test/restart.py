#!/usr/bin/env python3
"""Checks --state with real kills, pipes and limits, and at a size that a simulation can't reach."""
import contextlib, itertools, os, random, resource, shutil, signal, time
from subprocess import DEVNULL, PIPE
from harness import NOTE_PID, events_in, read, start, write, write_helper, write_tables

rng = random.Random(1)


def start_on_log(helper="echo", state="kept", stdout=PIPE, **how):
    arguments = f". --helper {helper}" + (f" --state {state}" if state else "")
    with open("log") as log:
        return start(arguments, stdin=log, stdout=stdout, **how)


def whole_events_in(output):
    """Leaves out a last line that was cut off."""
    return events_in(output[: output.rfind(b"\n") + 1])


def run_on_log(*arguments, **options):
    process = start_on_log(*arguments, **options)
    output, _ = process.communicate()
    return process.returncode, whole_events_in(output)


def begin(log):
    write("log", log)
    shutil.rmtree("kept", ignore_errors=True)


def key_of(event):
    return event["event"], event.get("line") or event.get("cell")


class Subscriber:
    """Compares what several runs print with what one run does."""

    def __init__(self):
        self.expected = {key_of(event): event for event in run_on_log(state=None)[1]}
        self.seen = set()

    def read(self, events):
        """Returns the events that had been seen before."""
        news = [event for event in events if event["event"] != "resumed"]
        assert all(event == self.expected[key_of(event)] for event in news)
        repeats = [key_of(event) for event in news if key_of(event) in self.seen]
        self.seen.update(map(key_of, news))
        return repeats

    def has_everything(self):
        return self.seen == set(self.expected)


write_tables(range(400), contacts=[(0, 399)])
pairs = "".join(f"join {i} {i + 1}\n" for i in range(0, 400, 2))
busy_log = pairs + "".join(f"cut {i} {i + 1}\n# note\njoin {i} {i + 1}\n" for i in range(0, 400, 2)) * 50
wanting_log = "".join(f"want {cell}\n" * 20 for cell in range(1, 401)) + "join 0 1\nwant 401\n"

for ending, log in itertools.product([signal.SIGKILL, signal.SIGTERM], [busy_log, wanting_log]):
    print(f"runs that get {ending.name} at any point lose nothing")
    begin(log)
    subscriber, code = Subscriber(), None
    while code != 0:
        process = start_on_log(bufsize=0)
        output = b""
        wanted = rng.choice([1, 5_000, 20_000, 200_000])
        while len(output) < wanted and (more := process.stdout.read(4096)):
            output += more
        process.send_signal(ending)
        output += process.communicate()[0]
        code = process.returncode
        assert code in (0, -ending), code
        repeats = subscriber.read(whole_events_in(output))
        assert sum(kind == "shape" for kind, _ in repeats) <= 1
        assert ending == signal.SIGKILL or not repeats, repeats
    assert subscriber.has_everything()

print("a disk that fills at any point stops the run with 3, and nothing is repeated")
begin(busy_log)
subscriber, code, stops = Subscriber(), None, 0
for size in [40, 110, 30_000, 70_000, 200_000, *range(len(busy_log), len(busy_log) * 2, 97)]:
    limit = lambda: resource.setrlimit(resource.RLIMIT_FSIZE, (size, size))
    code, events = run_on_log(preexec_fn=limit, stderr=DEVNULL)
    assert not subscriber.read(events)
    if code == 0:
        break
    assert code == 3, code
    stops += any(event["event"] == "shape" for event in events)
assert code == 0 and stops > 1 and subscriber.has_everything()

print("a shape that's cut off stays owed, and the state doesn't grow with shapes")
write_helper("seq 500000", "large")
for cut_off in [lambda process: process.kill(), lambda process: process.stdout.close()]:
    begin("join 0 1\n")
    with start_on_log("./large", stderr=DEVNULL) as process:
        process.stdout.read(200_000)
        cut_off(process)
        assert process.wait() in (3, -signal.SIGKILL)
    code, [resumed, shape] = run_on_log("./large")
    assert code == 0 and resumed["owed"] == [shape["cell"]] == [401]
    assert os.path.getsize("kept/journal") < 1000

print("edits whose events were being printed are matched before anything else is done")
begin(busy_log)
with start_on_log() as process:
    while b'"edited"' not in process.stdout.readline():
        pass
    process.kill()
write("log", "join 0 2\n")
assert run_on_log(stderr=DEVNULL) == (2, [])

print("a follower holds its folder, but a helper that outlives it doesn't")
begin("join 0 1\n")
write_helper(f"{NOTE_PID}; exec sleep 20", "lasting")
with start_on_log("./lasting", stdout=DEVNULL) as process:
    while not os.path.exists("pid"):
        assert process.poll() is None
        time.sleep(0.02)
    assert run_on_log(stderr=DEVNULL) == (2, [])
    process.kill()
code, events = run_on_log()
with contextlib.suppress(ProcessLookupError):
    os.kill(int(read("pid")), signal.SIGKILL)
assert code == 0 and events[0]["owed"] == [401]

print("a long log takes about as long with a state as without, and so does its replay")
long_log = "join 0 1\ncut 0 1\n" * 500_000


def cpu_time(state):
    """Time on the clock would mostly measure what else the machine is doing."""
    _, status, usage = os.wait4(start_on_log(state=state, stdout=DEVNULL).pid, 0)
    assert status == 0
    return usage.ru_utime + usage.ru_stime


def times():
    begin(long_log)
    return cpu_time(None), cpu_time("kept"), cpu_time("kept")


without, first, later = map(min, zip(times(), times(), times()))
assert max(first, later) < 2 * without, (without, first, later)
assert run_on_log() == (0, [{"event": "resumed", "line": 1_000_000, "owed": []}])
