#!/usr/bin/env python3
# Gives the same lines to `import` and `sample` with each ending, in bulk and through a slow pipe.
import subprocess
import time

from roads import PROGRAM, lines, run, town

roads = town(150)
journeys = lines(road[:2] for road in roads[:2000])
results = []
for number, ending in enumerate(("\n", "\r\n", "\r")):
    store = f"map{number}"
    run(store, "create")
    imported = run(store, "import", input=("# roads\n" + lines(roads)).replace("\n", ending))
    sampled = run(store, "sample", input=("# journeys\n" + journeys).replace("\n", ending))
    with open(store + "/pages", "rb") as pages:
        results.append((imported, sampled, pages.read()))

assert results[0] == results[1] == results[2] and results[0][0] == f"imported {len(roads):,} roads\n"

# Each byte comes by itself, so every CR LF is divided between two reads.
for command in ("import", "sample"):
    process = subprocess.Popen([PROGRAM, "map0", command], stdin=subprocess.PIPE, stderr=subprocess.PIPE, bufsize=0)
    for byte in b"1 2 3\r\n\n\r\r\n#\r7":
        time.sleep(0.02)
        process.stdin.write(bytes([byte]))
    message = process.communicate()[1]
    assert process.returncode == 2 and message.startswith(b"roads: line 6: "), (command, message)
