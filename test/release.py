#!/usr/bin/env python3
# Applies 100,000 mixed lines to a map of 90,000 junctions, and as many to a single junction.
from plain_map import Map
from roads import fields, lines, run, town

roads = town(300)
expected = Map(roads)
old_ids, old_roads = set(expected.lengths), expected.roads()
release = lines(expected.mixed_release(100_000))
new_ids, new_roads = set(expected.lengths), expected.roads()
exported = lines(sorted((*ends, length) for ends, length in new_roads.items()))
counts = {
    "junctions added": len(new_ids - old_ids),
    "junctions removed": len(old_ids - new_ids),
    "roads added": len(new_roads.keys() - old_roads.keys()),
    "roads removed": len(old_roads.keys() - new_roads.keys()),
    "lengths changed": sum(old_roads.get(ends, length) != length for ends, length in new_roads.items()),
}

for page_size in ("512", "4096"):
    store = "map" + page_size
    run(store, "create", "--page-size", page_size)
    run(store, "import", input=lines(roads))
    assert fields(run(store, "apply", input=release)) == {name: str(count) for name, count in counts.items()}
    assert run(store, "check") == "ok\n" and run(store, "export") == exported

spokes = range(1, 25_001)
hub = [("add-road", *ends, 1) for spoke in spokes for ends in ((0, spoke), (spoke, 0))]
hub += [("remove-road", 0, spoke) for spoke in spokes] + [("remove-junction", spoke) for spoke in spokes]
assert list(fields(run(store, "apply", input=lines(hub))).values()) == ["1", "0", "0", "0", "0"]
assert run(store, "check") == "ok\n" and run(store, "export") == exported
