#!/usr/bin/env python3
"""Has the built program, $PROGRAM, build to outputs that only a real machine has."""
import os
import shutil
import subprocess
from pathlib import Path

EXAMPLES = Path(__file__).parent.parent / "examples"
OLD = (EXAMPLES / "old-bridge-rev1.sig").read_bytes()

# Ways to name the file `out`, each with the redirections that it needs.
PATHS = ["out", '"$PWD/out"', "link", "out >>out"]
DESCRIPTORS = [
    "/dev/fd/3 3<>out",
    "/dev/fd/3 3>>out",
    "//dev/./fd/3 3<out",
    "/dev/fd/4/out 4<.",
    "/dev/fd/4/out 4<. >>out",
    "/dev/stdin <out",
]
LINKS_TO_DESCRIPTORS = ["three 3<>out", "/proc/self/fd/3 3<>out", "/proc/self/cwd/out"]
STANDARD_OUTPUTS = [
    "/dev/stdout >>out",
    "//dev/./stdout >>out",
    "/dev/fd/1 >>out",
    "/dev/fd/3 >>out 3>&1",
    "/dev/stderr >>out 2>&1",
]


def build(output, old=OLD, is_disk_full=False):
    """Returns the exit code, what the file `out` then holds, and the messages."""
    Path("out").write_bytes(old)
    limit = "ulimit -f 0;" if is_disk_full else ""
    command = f'{limit} "$PROGRAM" build mill.txt -o {output}'
    done = subprocess.run(command, shell=True, capture_output=True, timeout=60)
    return done.returncode, Path("out").read_bytes(), done.stderr.decode()


shutil.copy(EXAMPLES / "mill-road.txt", "mill.txt")
os.symlink("out", "link")
os.symlink("/dev/fd/3", "three")
os.symlink("/dev/null", "null")

# A build that fails leaves the old file whole.
for output in PATHS + DESCRIPTORS + LINKS_TO_DESCRIPTORS:
    assert build(output, is_disk_full=True)[:2] == (2, OLD), output

# With room on the disk, a file is replaced by its own path, and still refused by a descriptor.
new = build("out")[1]
assert len(new) == 241
for output in PATHS:
    assert build(output) == (0, new, ""), output
for output in DESCRIPTORS:
    name = output.split()[0].replace("/./", "/")
    message = f"sigplan: {name} can't be replaced safely; give the file's own path\n"
    assert build(output) == (2, OLD, message), output

# Standard output is added to, wherever it leads, and /dev/null takes anything.
for output in STANDARD_OUTPUTS:
    assert build(output) == (0, OLD + new, ""), output
for output in ["/dev/null", "null"]:
    assert build(output) == (0, OLD, ""), output

# However a text file is named, it's never replaced. Standard output may hold anything.
for output in PATHS + DESCRIPTORS + LINKS_TO_DESCRIPTORS:
    code, held, messages = build(output, old=b"notes\n")
    assert (code, held) == (2, b"notes\n"), output
    assert messages.endswith(" isn't a binary junction file, so it wasn't replaced\n"), output
for output in STANDARD_OUTPUTS:
    assert build(output, old=b"notes\n") == (0, b"notes\n" + new, ""), output

# A link to a missing file is refused, and so is a pipe that isn't standard output.
os.symlink("missing", "dangling")
assert build("dangling") == (2, OLD, "sigplan: dangling: no such file or folder\n")
assert not Path("missing").exists()
os.mkfifo("pipe")
for output in ["pipe", "/dev/fd/3 3>&1 >/dev/null"]:
    message = f"sigplan: {output.split()[0]}: it's a pipe, a socket or a device that can't be used here\n"
    assert build(output) == (2, OLD, message), output
