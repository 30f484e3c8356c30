#!/usr/bin/env python3
# Runs README.md's examples in order, just as it shows them, and compares what they print.
import re
import subprocess
import textwrap
from pathlib import Path

# Stands in for `stet build -o PATH`, since the program is built already.
script = 'set -e\nstet() { mkdir -p "$(dirname "$3")" && ln -s "$PROGRAM" "$3"; }\n'
END = "--- the end of an example"

# An indented block is commands, unless it follows "prints:". Then it's the last of their output.
readme = (Path(__file__).resolve().parent.parent / "README.md").read_text()
shown = []
for is_output, block in re.findall(r"(prints:)?\n\n((?:    .*\n)+)", readme):
    if is_output:
        shown[-1] = textwrap.dedent(block)
    else:
        script += f"{block}echo '{END}'\n"
        shown.append("")

done = subprocess.run(["sh", "-c", script], capture_output=True, text=True)
assert done.returncode == 0 and done.stderr == "", done
outputs = done.stdout.split(END + "\n")[:-1]
assert any(shown) and len(outputs) == len(shown)
for output, expected in zip(outputs, shown):
    assert output.endswith(expected), (output, expected)
