#!/usr/bin/env python3
"""Previews and then loads a real drive with 20,000 retired maps and photos, and some odd things."""
import os
import subprocess

from helpers import PROGRAM, row, write


def state_of(top):
    """The kernel's own time for each name moves with any change to it."""
    paths = [os.path.join(folder, name) for folder, folders, files in os.walk(top) for name in folders + files]
    found = {os.path.relpath(path, top): os.lstat(path) for path in [top, *paths]}
    return {path: (it.st_ino, it.st_ctime_ns) for path, it in found.items()}


def run(*options):
    patterns = ["--protect", "*.jpg", "--protect=-notes", "--protect", b"\xff*"]
    command = [PROGRAM, "maps", "drive", "--delete", *patterns, *options]
    return subprocess.run(command, stdout=subprocess.PIPE, text=True, check=True).stdout


write("maps/north/12", b"feeder 12")
write("drive/.fanout-ready", b"edition of last year\n")
write("drive/.fanout-part", b"feed")
photos = [f"jobs/{number % 2000}/{number}.JPG" for number in range(10_000)]
retired = [f"jobs/{number % 2000}/{number}.pdf" for number in range(10_000)]
for path in [*photos, *retired, "\udcff1"]:
    write(f"drive/{path}", b"")
os.mkfifo("drive/pipe.jpg")
os.symlink("../maps", "drive/-notes")

# This link is in the way of a folder, and mustn't be followed to look for its maps.
os.symlink("../maps/north", "drive/north")
retired.append("north")
files = [*photos, "\udcff1", "pipe.jpg", "-notes"]
protected = {*files, "jobs", *map(os.path.dirname, photos)}

before = state_of("drive")
preview = run("--dry-run")
assert state_of("drive") == before
assert preview.split("\n\n")[1].splitlines() == [
    f"drive: {'protect' if path in protected else 'remove'} {path}".replace("\udcff", r"\x{ff}")
    for path in sorted([*protected, *retired], key=os.fsencode)
]

cells = f"1 9 B 0 {len(retired)} {len(protected)} protected"
assert row(preview, "drive") == f"WOULD LOAD {cells}" and row(run(), "drive") == f"READY {cells}"
after = state_of("drive")
assert set(after) == {*protected, ".", ".fanout-ready", "north", "north/12"}
assert all(after[path] == before[path] for path in files)
