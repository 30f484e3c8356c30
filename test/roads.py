# What the Python scripts share: running the built program, a test map, and a reference search.
import heapq
import os
import random
import subprocess

PROGRAM = os.environ["PROGRAM"]


def run(store, *arguments, input=""):
    done = subprocess.run([PROGRAM, store, *arguments], input=input, capture_output=True, text=True)
    assert done.returncode == 0 and done.stderr == "", (arguments, done.returncode, done.stderr)
    return done.stdout


def fields(output):
    return dict(line.split(": ") for line in output.splitlines())


def town(side, seed=1):
    """A two-way grid with a quarter of its streets missing. Its ids and order are shuffled."""
    rng = random.Random(seed)
    ids = rng.sample(range(1 << 40), side * side)
    roads = []
    for at in range(side * side):
        for other in (at + 1 if (at + 1) % side else None, at + side):
            if other is not None and other < side * side and rng.random() < 0.75:
                length = rng.randint(50, 150)
                roads += [(ids[at], ids[other], length), (ids[other], ids[at], length)]
    rng.shuffle(roads)
    return roads


def lines(rows):
    return "".join(" ".join(map(str, row)) + "\n" for row in rows)


def distances(roads, start):
    outgoing = {}
    for source, target, length in roads:
        outgoing.setdefault(source, []).append((target, length))
    found, queue = {}, [(0, start)]
    while queue:
        distance, junction = heapq.heappop(queue)
        if junction not in found:
            found[junction] = distance
            for target, length in outgoing.get(junction, []):
                heapq.heappush(queue, (distance + length, target))
    return found
