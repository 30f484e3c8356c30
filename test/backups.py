#!/usr/bin/env python3
# Runs the commands that README.md gives for backing up and restoring, just as it shows them.
import os
import re
import subprocess
import tempfile
from pathlib import Path

from roads import PROGRAM, fields, lines, run

readme = (Path(__file__).resolve().parent.parent / "README.md").read_text()
section = readme.split("## Backing up and restoring\n")[1].split("\n## ")[0]
BACK_UP, RESTORE = re.findall(r"(?:^    .*\n)+", section, re.MULTILINE)
TOP = os.getcwd()


def start(side, is_linked):
    """Moves to a new folder, where `map` is a grid or a link to one."""
    os.chdir(tempfile.mkdtemp(dir=TOP))
    os.symlink(PROGRAM, "roads")
    ends = [(at, at + 1) for at in range(side * side) if (at + 1) % side]
    ends += [(at, at + side) for at in range(side * side - side)]
    run("map", "create")
    run("map", "import", input=lines(road for a, b in ends for road in ((a, b, 100), (b, a, 100))))
    if is_linked:
        os.renames("map", "other disk/real")
        os.symlink("other disk/real", "map")


def succeeds(commands):
    return subprocess.run(["sh", "-c", commands], capture_output=True).returncode == 0


def test_second_backup():
    start(30, is_linked=False)
    assert succeeds(BACK_UP)
    run("map", "add-road", "0", "1", "5")
    assert succeeds(BACK_UP) and succeeds(RESTORE)
    assert fields(run("map", "route", "0", "1"))["length"] == "5"


def test_linked_store():
    start(30, is_linked=True)
    assert succeeds(BACK_UP)
    run("map", "remove-junction", "0")
    assert succeeds(RESTORE)
    assert run("map", "show", "0").startswith("junction 0 ")


test_second_backup()
test_linked_store()
