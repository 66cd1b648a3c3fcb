#!/usr/bin/env python3
"""Edits the source through a memory mapping during a load, which the fake disk can't."""
import mmap
import subprocess
import time

from helpers import MIB, PROGRAM, is_in_memory, is_marked, lease, row, skip, write

if is_in_memory():
    skip("an edit through a mapping leaves no trace on tmpfs")


def load(meanwhile):
    """Holds up the drive, and so the shared read, while `meanwhile` runs."""
    write("d/index", b"2026")
    write("d/.fanout-ready", b"edition of last year\n")
    with lease("d/index"):
        process = subprocess.Popen([PROGRAM, "maps", "d", "--memory", "1M"], stdout=subprocess.PIPE, text=True)
        while is_marked("d"):
            assert process.poll() is None
            time.sleep(0.01)
        time.sleep(0.1)  # The window fills.
        meanwhile()
    return row(process.communicate()[0], "d")


def open_map(path):
    with open(path, "r+b") as file:
        return mmap.mmap(file.fileno(), 0)


write("maps/index", b"2027")
write("maps/zone", bytes(8 * MIB))
with open_map("maps/zone") as zone:
    zone[0] = zone[-1] = 1

    def edit_and_save():
        zone[0] = zone[-1] = 2
        zone.flush()

    result = load(edit_and_save)
    assert "the source failed" in result and not is_marked("d"), result
