#!/usr/bin/env python3
"""Runs the built program on a large brain, and checks its output against a plain recount."""
import collections, random
from subprocess import PIPE
from harness import events_in, start, write, write_helper, write_tables

FRAGMENTS, CONTACTS, TRUNK = 300_000, 500_000, 100_000
rng = random.Random(1)

# The first cell is a chain whose fragment 0 is also a hub with as many twigs, which is the worst
# shape for a search. The rest are chains of 100.
links = {(i - 1, i) for i in range(1, TRUNK)} | {(0, i) for i in range(TRUNK, 2 * TRUNK)}
links |= {(i - 1, i) for i in range(2 * TRUNK, FRAGMENTS) if i % 100}
contacts = [(rng.randrange(FRAGMENTS), rng.randrange(FRAGMENTS)) for _ in range(CONTACTS)]
write_tables(range(FRAGMENTS), sorted(links), contacts)

# Every other starting cell is wanted, and the edits then retire some of those.
edits = [f"want {cell}" for cell in range(1, (FRAGMENTS - 2 * TRUNK) // 100 + 2, 2)]
for twig in range(TRUNK, 2 * TRUNK):
    edits += [f"cut 0 {twig}", f"join {twig} 0"]
for _ in range(300):
    a = rng.randrange(2 * TRUNK, FRAGMENTS - 1)
    link = (a, a + 1) if rng.random() < 0.5 else (rng.randrange(2 * TRUNK, a + 1), a + 1)
    edits.append(f"{'cut' if link in links else 'join'} {link[0]} {link[1]}")
    links ^= {link}
edits.append(f"cut {TRUNK // 2 - 1} {TRUNK // 2}")
links.remove((TRUNK // 2 - 1, TRUNK // 2))
write("edits", "".join(f"{edit}\n" for edit in edits))

# This helper writes while it reads, and far more than a pipe holds.
write_helper("cat")
with open("edits") as file:
    process = start(". --helper ./helper", stdin=file, stdout=PIPE)
output, _ = process.communicate()
assert process.returncode == 0

current, shapes = {}, []
for event in events_in(output):
    if event["event"] == "edited":
        for cell in event["retired"]:
            del current[cell]
        current.update(dict.fromkeys(event["created"]))
        continue
    if event["event"] == "wanted":
        current[event["cell"]] = None
        continue
    if event["event"] == "shape":
        assert current[event["cell"]] is None, "a cell is published once"
        assert event["shape"].split() == event["fragments"]
        shapes.append(event)
    current[event["cell"]] = [int(name) for name in event["fragments"]]

assert sorted(f for fragments in current.values() for f in fragments) == list(range(FRAGMENTS))
cell_of = {f: cell for cell, fragments in current.items() for f in fragments}
assert all(cell_of[a] == cell_of[b] for a, b in links), "a link leaves its cell"

neighbors = collections.defaultdict(list)
for a, b in links:
    neighbors[a].append(b)
    neighbors[b].append(a)
for cell, fragments in current.items():
    reached, pending = {fragments[0]}, [fragments[0]]
    while pending:
        found = [f for f in neighbors[pending.pop()] if f not in reached]
        reached.update(found)
        pending += found
    assert len(reached) == len(fragments), f"cell {cell} isn't connected"

outputs, inputs = (collections.defaultdict(collections.Counter) for _ in range(2))
for pre, post in contacts:
    outputs[cell_of[pre]][cell_of[post]] += 1
    inputs[cell_of[post]][cell_of[pre]] += 1
for shape in shapes:
    assert {c["cell"]: c["contacts"] for c in shape["outputs"]} == outputs[shape["cell"]]
    assert {c["cell"]: c["contacts"] for c in shape["inputs"]} == inputs[shape["cell"]]
