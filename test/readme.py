#!/usr/bin/env python3
"""Runs each `$` line of README.md with the built program, $PROGRAM, and expects what's shown below it."""
import os
import re
import shutil
import subprocess
import textwrap
from pathlib import Path

PROJECT = Path(__file__).parent.parent

# A command, and the indented or blank lines before the next command or paragraph.
EXAMPLE = re.compile(r"^    \$ (.*)\n((?:    (?!\$ ).*\n|\n)*)", re.MULTILINE)

shutil.copytree(PROJECT / "examples", "examples")
os.symlink(os.environ["PROGRAM"], "sigplan")

examples = EXAMPLE.findall((PROJECT / "README.md").read_text(encoding="utf-8"))
assert examples
for command, shown in examples:
    done = subprocess.run(command, shell=True, capture_output=True, encoding="utf-8", timeout=60)
    printed = done.stdout + done.stderr
    assert printed.rstrip() == textwrap.dedent(shown).rstrip(), (command, printed)
