#!/usr/bin/env python3
# Times a national map: an import, two samples, a reorganization, 500 routes, 200 edits and a release of
# 100,000 lines. Last, it shrinks the store as the reorganization left it.
#
#     slow/national.py FOLDER PROGRAM... [--side 1000]
#
# The inputs are made in FOLDER, and kept for the next run. Every program has to print the same as
# the first one, and leave the same pages.
import argparse
import hashlib
import os
import random
import shutil
import subprocess
import sys
import time

sys.path.append(os.path.join(os.path.dirname(os.path.abspath(__file__)), "..", "test"))
from plain_map import Map


def make_inputs(side):
    """Streets on a grid with gaps, a main road in every 40th row and column, and a few islands."""
    rng = random.Random(1)
    ids = rng.sample(range(10**11, 10**12), side * side + 40)
    roads = []
    for at in range(side * side):
        row, column = divmod(at, side)
        for other, line, is_inside in ((at + 1, row, column + 1 < side), (at + side, column, row + 1 < side)):
            is_main = line % 40 == 20
            if is_inside and (is_main or rng.random() < 0.73):
                length = rng.randint(20, 50) if is_main else rng.randint(60, 200)
                ways = [(ids[at], ids[other], length), (ids[other], ids[at], length)]
                roads += ways if is_main or rng.random() < 0.9 else [rng.choice(ways)]
    islands = ids[side * side:]
    roads += [(a, b, 100) for a, b in zip(islands[::2], islands[1::2])]
    rng.shuffle(roads)

    starts, ends = {road[0] for road in roads}, {road[1] for road in roads}
    towns = [(rng.randrange(side), rng.randrange(side)) for _ in range(40)]

    def near(town):
        while True:
            row, column = (at + rng.randint(-25, 25) for at in town)
            if 0 <= row < side and 0 <= column < side:
                junction = ids[row * side + column]
                if junction in starts and junction in ends:
                    return junction

    def journey():
        town, kind = rng.choice(towns), rng.random()
        if kind < 0.008:
            return near(town), rng.choice(islands)
        return near(town), near(town if kind < 0.9 else rng.choice(towns))

    edits = []
    for start, end, length in rng.sample(roads, 200):
        edits.append(rng.choice([
            ("remove-road", start, end),
            ("add-road", start, end, length + 10),
            ("add-road", start, rng.randrange(10**11, 10**12), length),
        ]))

    journeys = [journey() for _ in range(2000)]
    routes = [("route", *journey()) for _ in range(500)]
    edited = Map(roads)
    for edit in edits:
        edited.apply(*edit)
    release = edited.mixed_release(100_000)

    entries = sorted(starts - ends)
    through = [pair for a, b in zip(entries, entries[1:]) for pair in ((a, b), (b, a))]

    inputs = {
        "roads": roads, "journeys": journeys, "routes": routes, "edits": edits, "release": release,
        "through": through,
    }
    for name, rows in inputs.items():
        with open(name, "w") as file:
            file.writelines(" ".join(map(str, row)) + "\n" for row in rows)


def run_stage(program, commands):
    """Returns the seconds, the peak memory in MB, and a hash of all that was printed and stored."""
    digest, peak, start = hashlib.sha256(), 0, time.monotonic()
    for command in commands:
        process = subprocess.Popen([program, "map", *command], stdout=subprocess.PIPE, stderr=subprocess.STDOUT)
        output = process.stdout.read()
        _, status, usage = os.wait4(process.pid, 0)
        assert status == 0 or output.startswith(b"roads: there is no route"), (command, output)
        digest.update(output)
        peak = max(peak, usage.ru_maxrss)
    seconds = time.monotonic() - start
    with open("map/pages", "rb") as pages:
        while piece := pages.read(1 << 20):
            digest.update(piece)
    return seconds, peak / 1024, digest.hexdigest()[:12]


parser = argparse.ArgumentParser()
parser.add_argument("folder")
parser.add_argument("programs", nargs="*")
parser.add_argument("--side", type=int, default=1000)
options = parser.parse_args()
programs = [os.path.abspath(program) for program in options.programs]
os.makedirs(options.folder, exist_ok=True)
if not programs:
    os.chdir(options.folder)
    make_inputs(options.side)
    sys.exit()

# A child's peak memory starts at its parent's, so another process makes the inputs.
if not os.path.exists(options.folder + "/through"):
    subprocess.run([sys.executable, __file__, options.folder, "--side", str(options.side)], check=True)
os.chdir(options.folder)

stages = {
    "import": [["create"], ["import", "roads"]],
    "sample": [["sample", "journeys"]],
    "through": [["sample", "through"]],
    "reorganize": [["reorganize"]],
    "routes": [line.split() for line in open("routes")],
    "edits": [line.split() for line in open("edits")],
    "release": [["apply", "release"]],
    "shrink": [["shrink"]],
}

expected = {}
for program in programs:
    shutil.rmtree("map", ignore_errors=True)
    total = 0
    for name, commands in stages.items():
        if name == "shrink":
            os.replace("reorganized", "map/pages")
        seconds, peak, digest = run_stage(program, commands)
        if name == "reorganize":
            shutil.copyfile("map/pages", "reorganized")
        total += seconds
        print(f"{name:<12}{seconds:8.2f} s{peak:6.0f} MB  {digest}", flush=True)
        assert expected.setdefault(name, digest) == digest, "the programs disagree"
    print(f"{os.path.basename(program):<12}{total:8.2f} s\n")
