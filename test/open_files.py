#!/usr/bin/env python3
"""Runs the built program with more --jobs than its limit on open files has room for."""
import resource
from harness import events_in, run, write_chains, write_helper


def follow(cells, helper, open_files, cell_size=2):
    """Makes that many new cells, each with one attempt. Returns the run, and what became of each."""
    names = [f"{number:0100}" for number in range(cells * cell_size)]
    chains = [names[at : at + cell_size] for at in range(0, len(names), cell_size)]
    write_chains([part for chain in chains for part in (chain[:1], chain[1:])])
    write_helper(helper)
    result = run(
        ". --helper ./helper --jobs 500 --attempts 1",
        "".join(f"join {chain[0]} {chain[1]}\n" for chain in chains),
        preexec_fn=lambda: resource.setrlimit(resource.RLIMIT_NOFILE, (open_files, open_files)),
    )
    events = events_in(result.stdout)
    return result, [event for event in events if event["event"] in ("shape", "failed")]


def check_all_are_published(cells, *arguments, **options):
    result, outcomes = follow(cells, *arguments, **options)
    failures = [event["reason"] for event in outcomes if event["event"] == "failed"]
    assert not failures, f"{len(failures)} of {cells} failed: {failures[0]}"
    assert len({event["cell"] for event in outcomes}) == len(outcomes) == cells
    assert all(event["shape"].split() == event["fragments"] for event in outcomes)
    assert result.returncode == 0, result.stderr
    assert result.stderr.count("\n") == 1 and "--jobs" in result.stderr, result.stderr


print("500 cells all get their shapes, with 500 jobs and 1024 open files")
check_all_are_published(500, "cat; sleep 8", open_files=1024)

# The shortage can strike at each file that a start opens. A large cell also keeps its helper's input
# open for longer, since it doesn't fit in the pipe.
for open_files in range(24, 34):
    print(f"and so do small and large cells, with {open_files}")
    check_all_are_published(12, "sleep 0.3; cat", open_files)
    check_all_are_published(12, "sleep 0.3; cat", open_files, cell_size=1000)

print("the follower doesn't spin while it waits for room")
before = resource.getrusage(resource.RUSAGE_CHILDREN)
check_all_are_published(6, "sleep 3; cat", open_files=24)
after = resource.getrusage(resource.RUSAGE_CHILDREN)
assert after.ru_utime + after.ru_stime - before.ru_utime - before.ru_stime < 1

print("with room for no helper at all, each cell fails")
result, outcomes = follow(3, "cat", open_files=12)
reasons = [event.get("reason") for event in outcomes]
assert reasons == ["the helper didn't start: too many files are open"] * 3, outcomes
assert (result.returncode, result.stderr) == (1, "follower: edits refused: 0, shapes failed: 3\n"), result
