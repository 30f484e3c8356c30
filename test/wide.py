#!/usr/bin/env python3
# Uses a map of 90,000 junctions, since some work on an atlas is only divided above 65,536.
import random

from roads import distances, fields, lines, run, town

roads = town(300)
start = roads[0][0]
reached = distances(roads, start)
ends = random.Random(2).sample(sorted(reached), 30)
run("map", "create")
run("map", "import", input=lines(roads))
assert run("map", "check") == "ok\n"


def crossings_by_route():
    found = [fields(run("map", "route", str(start), str(end))) for end in ends]
    assert [int(route["length"]) for route in found] == [reached[end] for end in ends]
    return sum(int(route["page crossings"]) for route in found)


# With this many journeys, all of them are routed in an atlas.
sampled = fields(run("map", "sample", input=lines((start, end) for end in ends * 3)))
assert int(sampled["page crossings"]) == 3 * crossings_by_route()

before = fields(run("map", "stats"))
report = fields(run("map", "reorganize"))
after = fields(run("map", "stats"))
for count in ("roads between pages", "sample crossings", "weighted crossings"):
    assert report[count] == f"{before[count]} -> {after[count]}"

assert int(after["sample crossings"]) == 3 * crossings_by_route()
assert run("map", "check") == "ok\n" and run("map", "export") == lines(sorted(roads))
