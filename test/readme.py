#!/usr/bin/env python3
"""Checks that the built program, $PROGRAM, prints what README.md shows after each `$`."""
import re
import shutil
import textwrap
from pathlib import Path

from program import run

PROJECT = Path(__file__).resolve().parent.parent

shutil.copytree(PROJECT / "samples", "samples")
Path("tmp").mkdir(exist_ok=True)

# An example's output is the rest of its indented block.
examples = re.findall(r"^    \$ tmp/stale (.*)\n((?:    .*\n|\n)*)",
                      (PROJECT / "README.md").read_text(), re.MULTILINE)
assert examples
for arguments, shown in examples:
    finished = run(arguments)
    printed = finished.stdout + finished.stderr
    assert printed == textwrap.dedent(shown).rstrip("\n") + "\n", (arguments, printed)
