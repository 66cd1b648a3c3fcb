#!/usr/bin/env python3
"""A drive isn't ready if another takes its place, since the wrong one's cache would be dropped."""
import os
import shutil

from helpers import held_up_load, is_marked, row, write

write("maps/index", b"2027")
write("drive/index", b"2027")

with held_up_load("drive") as process:
    os.rename("drive", "unplugged")
    shutil.copytree("maps", "drive")

table = process.communicate()[0]
assert process.returncode == 1, table
assert row(table, "drive").endswith("index can't be read from the drive itself: Stale file handle"), table
assert not is_marked("drive") and not is_marked("unplugged")
