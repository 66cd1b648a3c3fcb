#!/usr/bin/env python3
"""A drive isn't ready if another takes its place, since the wrong one's cache would be dropped."""
import os
import shutil
import subprocess
import time

from helpers import PROGRAM, is_marked, lease, row, write

write("maps/index", b"2027")
write("drive/index", b"2027")
write("drive/.fanout-ready", b"edition of last year\n")

# The run has opened the drive once the old mark has gone, and can't get past the lease.
with lease("drive/index"):
    process = subprocess.Popen([PROGRAM, "maps", "drive"], stdout=subprocess.PIPE, text=True)
    while is_marked("drive"):
        assert process.poll() is None
        time.sleep(0.01)
    os.rename("drive", "unplugged")
    shutil.copytree("maps", "drive")

table = process.communicate()[0]
assert process.returncode == 1, table
assert row(table, "drive").endswith("index can't be read from the drive itself: Stale file handle"), table
assert not is_marked("drive") and not is_marked("unplugged")
