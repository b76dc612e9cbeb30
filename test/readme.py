#!/usr/bin/env python3
# Runs README.md's examples in order, and compares what they print with what it shows.
import re
from pathlib import Path

from helpers import shell

readme = (Path(__file__).parent.parent / "README.md").read_text(encoding="utf-8")
examples = re.findall(r"^    \$ (.*)\n((?:    (?!\$ ).*\n)*)", readme, re.MULTILINE)
assert examples
for line, shown in examples:
    rows = [row.removeprefix("    ") for row in shown.splitlines(keepends=True)]
    pattern = "".join(r"(.*\n)+" if row == "…\n" else re.escape(row) for row in rows)
    run = shell(line)
    assert re.fullmatch(pattern, run.stdout + run.stderr), (line, run)
