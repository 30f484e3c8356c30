#!/usr/bin/env python3
# Runs the commands that README.md gives for backing up and restoring, just as it shows them.
import os
import random
import re
import shutil
import subprocess
import tempfile
from pathlib import Path

from roads import PROGRAM, fields, lines, run

readme = (Path(__file__).resolve().parent.parent / "README.md").read_text()
section = readme.split("## Backing up and restoring\n")[1].split("\n## ")[0]
BACK_UP, RESTORE = re.findall(r"(?:^    .*\n)+", section, re.MULTILINE)
TOP = os.getcwd()


def start(side, is_linked):
    """Moves to a new folder, where `map` is a grid or a link to one."""
    os.chdir(tempfile.mkdtemp(dir=TOP))
    os.symlink(PROGRAM, "roads")
    ends = [(at, at + 1) for at in range(side * side) if (at + 1) % side]
    ends += [(at, at + side) for at in range(side * side - side)]
    run("map", "create")
    run("map", "import", input=lines(road for a, b in ends for road in ((a, b, 100), (b, a, 100))))
    if is_linked:
        os.renames("map", "other disk/real")
        os.symlink("other disk/real", "map")


def succeeds(commands):
    return subprocess.run(["sh", "-c", commands], capture_output=True).returncode == 0


def test_second_backup():
    start(30, is_linked=False)
    assert succeeds(BACK_UP)
    run("map", "add-road", "0", "1", "5")
    assert succeeds(BACK_UP) and succeeds(RESTORE)
    assert fields(run("map", "route", "0", "1"))["length"] == "5"


def test_linked_store():
    start(30, is_linked=True)
    assert succeeds(BACK_UP)
    run("map", "remove-junction", "0")
    assert succeeds(RESTORE)
    assert run("map", "show", "0").startswith("junction 0 ")


# Writes fail after a file's first 20 KB, which is room for a small journal but not for the pages.
SMALL_DISK = "trap '' XFSZ; ulimit -f 40\n"


def failing_call(number):
    """Shell lines after which that call of a file tool fails, counting from 1."""
    return "calls=0\n" + "".join(
        f'{tool}() {{ calls=$((calls + 1)); [ $calls != {number} ] && command {tool} "$@"; }}\n'
        for tool in ("cp", "mv", "mkdir")
    )


def contents():
    """The roads and a count of the trips, or None if the store is missing or damaged."""
    return (run("map", "export"), run("map", "stats")) if succeeds("./roads map check") else None


def change(rng):
    length, kind = rng.randrange(100), rng.randrange(3)
    if kind == 0:
        run("map", "add-road", "0", "1", str(length))
    elif kind == 1:
        run("map", "sample", input=f"0 399 {length}")
    else:
        run("map", "apply")
        assert succeeds(f"{SMALL_DISK} ./roads map apply <<END\nadd-road 0 1 {length}\n"
                        f"add-road 19 18 {length}\nadd-road 398 399 {length + 100}\nEND")


def spoil(rng, folder):
    kind = rng.randrange(4)
    if kind == 0:
        shutil.rmtree(folder)
    elif kind == 1:
        os.remove("map/pages")
    elif kind == 2:
        os.truncate("map/pages", 10_000)
    else:
        Path("map/journal").write_text("damaged")


def test_history(seed):
    """Whatever has happened, a restore gives the last backup that succeeded, or changes nothing."""
    rng, is_linked = random.Random(seed), seed % 2 == 1
    start(20, is_linked)
    folder, backed_up, journals_met = os.path.realpath("map"), None, 0
    for step in range(60):
        action = rng.choices(["change", "spoil", "back up", "restore"], [4, 1, 3, 4])[0]
        fault = rng.choice(["", "", SMALL_DISK, failing_call(rng.randint(1, 3))])
        where, before = (seed, step, action, fault), contents()
        journals_met += before is not None and os.path.exists("map/journal")
        if action == "back up":
            is_done = succeeds(fault + BACK_UP)
            assert is_done or fault or before is None, where
            assert contents() == before and not (is_done and before is None), where
            backed_up = before if is_done else backed_up
        elif action == "restore":
            is_done = succeeds(fault + RESTORE)
            assert is_done or fault or backed_up is None, where
            assert contents() == (backed_up if is_done else before), where
            assert not (is_done and backed_up is None), where
        elif before is not None and action == "change":
            change(rng)
        elif before is not None and backed_up is not None:
            spoil(rng, folder)

        assert os.path.islink("map") == is_linked and os.path.realpath("map") == folder, where

    return journals_met


test_second_backup()
test_linked_store()
assert sum(test_history(seed) for seed in range(20)) > 50, "too few changes left a journal"
