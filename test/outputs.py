#!/usr/bin/env python3
"""Has the built program, $PROGRAM, build to outputs that only a real machine has."""
import os
import shutil
import subprocess
from pathlib import Path

EXAMPLES = Path(__file__).parent.parent / "examples"
OLD = (EXAMPLES / "old-bridge-rev1.sig").read_bytes()

# Ways to name the file `out`, each with the redirections that it needs.
PATHS = ["out", '"$PWD/out"', "link", "out >>out"]
DESCRIPTORS = [
    "/dev/fd/3 3<>out",
    "/dev/fd/3 3>>out",
    "//dev/./fd/3 3<out",
    "/dev/fd/4/out 4<.",
    "/dev/fd/4/out 4<. >>out",
    "/dev/stdin <out",
]
LINKS_TO_DESCRIPTORS = ["three 3<>out", "/proc/self/fd/3 3<>out", "/proc/self/cwd/out"]


def build(output, old=OLD, is_disk_full=False):
    """Returns the exit code, what the file `out` then holds, and the messages."""
    Path("out").write_bytes(old)
    limit = "ulimit -f 0;" if is_disk_full else ""
    command = f'{limit} "$PROGRAM" build mill.txt -o {output}'
    done = subprocess.run(command, shell=True, capture_output=True, timeout=60)
    return done.returncode, Path("out").read_bytes(), done.stderr.decode()


shutil.copy(EXAMPLES / "mill-road.txt", "mill.txt")
os.symlink("out", "link")
os.symlink("/dev/fd/3", "three")

# A build that fails leaves the old file whole.
for output in PATHS + DESCRIPTORS + LINKS_TO_DESCRIPTORS:
    assert build(output, is_disk_full=True)[:2] == (2, OLD), output
