"""What the scripts share. Each starts in an empty folder, with the built program in $PROGRAM."""
import contextlib, json, os, shlex, subprocess, threading, time
from subprocess import PIPE

# A helper's command to put its process's number in the file `pid`, which is never seen half written.
NOTE_PID = "echo $$ > pid.new && mv pid.new pid"


def write(name, text):
    with open(name, "w") as file:
        file.write(text)


def read(name):
    with open(name) as file:
        return file.read()


def write_helper(code, name="helper", interpreter="/bin/sh"):
    write(name, f"#!{interpreter}\n{code}\n")
    os.chmod(name, 0o755)


def write_tables(fragments, links=(), contacts=()):
    write("fragments.csv", "fragment\n" + "".join(f"{name}\n" for name in fragments))
    write("links.csv", "a,b\n" + "".join(f"{a},{b}\n" for a, b in links))
    write("contacts.csv", "pre,post\n" + "".join(f"{a},{b}\n" for a, b in contacts))


def write_chains(chains):
    """Writes tables in which each list of fragments is a cell, linked from end to end."""
    links = (link for chain in chains for link in zip(chain, chain[1:]))
    write_tables((name for chain in chains for name in chain), links)


def start(arguments, under="", **how):
    """Starts the program, perhaps under another such as strace. `how` is passed to Popen."""
    command = [*shlex.split(under), os.environ["PROGRAM"], *shlex.split(arguments)]
    return subprocess.Popen(command, **how)


def run(arguments, edits, stdout=PIPE, **how):
    """Gives the program all its input at once, and waits for it to end."""
    # Helpers share standard error, so reading it from a pipe would also wait for any that were left.
    with open("errors", "w") as errors:
        process = start(arguments, stdin=PIPE, stdout=stdout, stderr=errors, text=True, **how)
    try:
        output, _ = process.communicate(edits, timeout=120)
    finally:
        process.kill()
    return subprocess.CompletedProcess(arguments, process.returncode, output, read("errors"))


@contextlib.contextmanager
def follower(options="", stdout=PIPE, **how):
    """Yields a run of ./helper with no wait to settle, whose input stays open for `send`."""
    arguments = f". --helper ./helper --settle 0s {options}"
    process = start(arguments, stdin=PIPE, stdout=stdout, bufsize=0, **how)
    try:
        yield process
    finally:
        process.kill()
        process.wait()


def send(process, lines):
    process.stdin.write(lines.encode())


def events_in(output):
    return [json.loads(line) for line in output.splitlines()]


def shapes_in(output):
    """Returns each cell that was published and its shape, in order of their identifiers."""
    return sorted((each["cell"], each["shape"]) for each in events_in(output) if each["event"] == "shape")


def wait_until(what, has_happened, patience=10):
    """By default, it's for what should take 2 s at most."""
    deadline = time.monotonic() + patience
    while not has_happened():
        assert time.monotonic() < deadline, f"after {patience:.1f} s, still waiting until {what}"
        time.sleep(0.01)


def wait_for_file(name, patience=10):
    wait_until(f"there's a file {name}", lambda: os.path.exists(name), patience)


def is_gone(pid):
    return not os.path.exists(f"/proc/{int(pid)}")


def in_background(work):
    def until_pipe_closes():
        with contextlib.suppress(BrokenPipeError):
            work()

    threading.Thread(target=until_pipe_closes, daemon=True).start()


def start_flood(process, lines, first=""):
    """Sends `first`, and then the lines over and over, for as long as the process reads them."""
    flood = (lines * 10_000).encode()

    def pour():
        process.stdin.write(first.encode() + flood)
        while True:
            process.stdin.write(flood)

    in_background(pour)


def cut_and_join(size):
    """Two edits of the chain 0, 1, 2 and so on, which take time in proportion to `size`."""
    return f"cut {size - 1} {size}\njoin {size - 1} {size}\n"
