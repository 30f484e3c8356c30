#!/usr/bin/env python3
# Runs 200 commands on one store at once. All of them have to finish, and no change may be lost.
from concurrent.futures import ThreadPoolExecutor

from roads import lines, run

roads = [(at, at + 1, 7) for at in range(100)]
commands = [each for road in roads for each in (["add-road", *map(str, road)], ["check"])]
run("map", "create", "--page-size", "512")
with ThreadPoolExecutor(len(commands)) as threads:
    list(threads.map(lambda command: run("map", *command), commands))

assert run("map", "export") == lines(roads)
