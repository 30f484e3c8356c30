#!/usr/bin/env python3
# Kills real reorganizations and shrinks while they save, and checks that the store is the old one or
# the new.
import filecmp
import os
import shutil
import subprocess
import time

from roads import PROGRAM, lines, run, town

roads = town(100)
exported = lines(sorted(roads))
run("old", "create", "--page-size", "1024")
run("old", "import", input=lines(roads))
shutil.copytree("old", "new")
run("new", "reorganize")
old_stats, new_stats = run("old", "stats"), run("new", "stats")
assert old_stats != new_stats
shutil.copytree("new", "shrunk")
run("shrunk", "shrink")
assert os.path.getsize("shrunk/pages") < os.path.getsize("new/pages")


def has_begun_saving():
    return os.listdir("map") != ["pages"]


def has_journal():
    return os.path.exists("map/journal")


def kill(store, command, moment, delay):
    """Leaves the killed command's copy of the store in `map`."""
    shutil.rmtree("map", ignore_errors=True)
    shutil.copytree(store, "map")
    process = subprocess.Popen([PROGRAM, "map", command], stdout=subprocess.DEVNULL)
    while process.poll() is None and not moment():
        pass
    time.sleep(delay)
    process.kill()
    process.wait()


journals_left = 0
for moment in (has_begun_saving, has_journal):
    for delay in (0, 0.001, 0.002, 0.004, 0.008):
        kill("old", "reorganize", moment, delay)
        journals_left += has_journal()
        allowed = [new_stats] if moment is has_journal else [old_stats, new_stats]
        assert run("map", "check") == "ok\n"
        assert run("map", "stats") in allowed and run("map", "export") == exported

        run("map", "reorganize")
        assert run("map", "stats") == new_stats and run("map", "check") == "ok\n"
        assert not has_journal()

        kill("new", "shrink", moment, delay)
        journals_left += has_journal()
        assert run("map", "check") == "ok\n"
        assert run("map", "stats") == new_stats and run("map", "export") == exported

        run("map", "shrink")
        assert filecmp.cmp("map/pages", "shrunk/pages", shallow=False) and not has_journal()

print(journals_left, "kills left a journal")
