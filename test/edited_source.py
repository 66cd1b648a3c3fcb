#!/usr/bin/env python3
"""Edits the source through a memory mapping during a load, which the fake disk can't."""
import itertools
import mmap
import os
import subprocess
import time

from helpers import (
    MIB, PROGRAM, assert_loaded, held_up_load, is_in_memory, is_marked, need_strace, row, skip, with_fault, write,
)

if is_in_memory():
    skip("an edit through a mapping leaves no trace on tmpfs")


def load(meanwhile):
    """Holds up the drive, and so the shared read, while `meanwhile` runs."""
    write("d/index", b"2026")
    with held_up_load("d", "--memory", "1M") as process:
        time.sleep(0.1)  # The window fills.
        meanwhile()
    return row(process.communicate()[0], "d")


def open_map(path):
    with open(path, "r+b") as file:
        return mmap.mmap(file.fileno(), 0)


write("maps/index", b"2027")
write("maps/zone", bytes(8 * MIB))
with open_map("maps/zone") as zone:
    zone[0] = zone[-1] = 1

    def edit_and_save():
        zone[0] = zone[-1] = 2
        zone.flush()

    result = load(edit_and_save)
    assert "the source failed" in result and not is_marked("d"), result

# However the editor has used a map so far, and wherever the shared read is, an edit is noticed.
write("maps/zz/last", b"feeder 12")
os.link("maps/zone", "second-name")
for path, at, earlier in itertools.product(
    ["maps/index", "maps/zone", "maps/zz/last", "second-name"], [0, -1], ["read", "edited", "saved"]
):
    with open_map(path) as opened:

        def edit():
            opened[at] ^= 1

        opened.read()
        if earlier != "read":
            edit()
        if earlier == "saved":
            opened.flush()
        result = load(edit)
        assert "the source failed" in result and not is_marked("d"), (path, at, earlier, result)

# An edit that came before the load is part of the edition, saved or not.
with open_map("maps/zone") as zone:
    zone[0] = zone[-1] = 3
    assert load(lambda: zone.read()).startswith("READY")
assert_loaded("maps", "d")

# A source that has no sync, as on a DVD, is still loaded. One whose sync fails touches no drive.
need_strace()
for error, exit_code in [("EINVAL", 0), ("EROFS", 0), ("EOPNOTSUPP", 0), ("EIO", 2)]:
    command = [*with_fault("fsync,fdatasync", f"error={error}", "maps/zone"), PROGRAM, "maps", "d"]
    assert subprocess.run(command).returncode == exit_code and is_marked("d"), error
