#!/usr/bin/env python3
# Runs each command on a map of 22,500 junctions, at the smallest, usual and largest page sizes.
# An argument sets the map's side in place of 150.
import os
import random
import sys

from roads import distances, fields, lines, run, town

roads = town(int(sys.argv[1]) if len(sys.argv) > 1 else 150)
listed, exported = lines(roads), lines(sorted(roads))
start = roads[0][0]
reached = distances(roads, start)
rng = random.Random(2)
ends = rng.sample(sorted(reached), 5)
journeys = lines((start, end, 10) for end in ends)
journeys += lines(rng.sample(sorted(reached), 2) + [10] for _ in range(30))

for page_size in ("512", "4096", "65536"):
    store = "map" + page_size
    run(store, "create", "--page-size", page_size)
    run(store, "import", input=listed)
    sampled = int(fields(run(store, "sample", input=journeys))["page crossings"])

    report = fields(run(store, "reorganize"))
    print(page_size, report)
    before, after = map(int, report["sample crossings"].split(" -> "))
    assert before == sampled and after < 0.8 * before
    assert int(fields(run(store, "sample", input=journeys))["page crossings"]) == after

    stats, size = run(store, "stats"), os.path.getsize(store + "/pages")
    pages_before, pages_after = map(int, report["pages of junctions"].split(" -> "))
    shrunk = size - (pages_before - pages_after) * int(page_size)
    assert shrunk < size and run(store, "shrink") == f"bytes: {size} -> {shrunk}\n"
    assert os.path.getsize(store + "/pages") == shrunk and run(store, "stats") == stats

    assert run(store, "export") == exported
    for end in ends:
        assert int(fields(run(store, "route", str(start), str(end)))["length"]) == reached[end]

    run(store, "forget")
    assert fields(run(store, "stats"))["sample crossings"] == "0"
    run(store, "remove-junction", str(start))
    assert run(store, "check") == "ok\n"
