#!/usr/bin/env python3
"""Tries each real way in which a helper can be impossible to run."""
import os, shlex
from harness import read, run, shapes_in, write, write_helper, write_tables


def check_is_refused(helper, state, **how):
    """The run has to end before anything is done."""
    arguments = shlex.join([".", "--helper", helper, *(["--state", state] if state else [])])
    for log in ["\n", "join a b\n"]:
        result = run(arguments, log, **how)
        assert (result.returncode, result.stdout) == (2, ""), result
        assert f"can't run {helper}:" in result.stderr, result
        assert state is None or not os.path.exists(f"{state}/journal"), result


write_tables("abc")

print("a helper that can't be run is refused at the start, however it's named")
here = os.getcwd()
os.makedirs("state/bin")
for name in ["usable", "state/mesh", "state/bin/inside"]:
    write_helper("cat", name)
write("not_executable", read("usable"))
os.symlink("state/mesh", "link_to_inside")
os.symlink("state", "link_to_state")
os.symlink("missing", "dangling")
os.symlink("loop", "loop")
for helper in [
    "missing", "not_executable", "state", "dangling", "loop", "usable/below",
    "state/mesh", "state/bin/inside", "link_to_inside", "link_to_state/mesh",
]:
    check_is_refused(f"./{helper}", "state")
    check_is_refused(f"{here}/{helper}", "link_to_state")
check_is_refused("./missing", state=None)
check_is_refused("state/mesh", "state")
check_is_refused("./usable", ".")
check_is_refused("", "state")
check_is_refused("inside", "state", env={**os.environ, "PATH": f"{here}/state/bin:{os.environ['PATH']}"})
check_is_refused("no-such-helper", "unmade")
assert not os.path.exists("unmade"), "the state's folder was made"

print("one that turns out unusable later stops the run then")
write_helper('rm "$0"; cat', "state_sibling")
result = run(". --helper ./state_sibling --jobs 1 --state state", "want 1\nwant 2\n")
assert result.returncode == 2 and shapes_in(result.stdout) == [(1, "a\n")], result
assert "can't run ./state_sibling" in result.stderr, result
