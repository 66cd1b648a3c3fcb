#!/usr/bin/env python3
"""A tree may be deeper than the longest path that one system call takes."""
import os
import subprocess

from helpers import PROGRAM, make_drives, row


def plant(top, names):
    """Makes each folder inside the last, with a map in each."""
    folder = os.open(top, os.O_RDONLY)
    for name in names:
        os.mkdir(name, dir_fd=folder)
        above, folder = folder, os.open(name, os.O_RDONLY, dir_fd=folder)
        os.close(above)
        with open(os.open("map", os.O_WRONLY | os.O_CREAT, dir_fd=folder), "w") as file:
            file.write(name)
    os.close(folder)


make_drives("maps", "drive")

# Paths of every length around the kernel's limit, and far beyond it with names of all sizes.
branches = [[f"{size:x>200}"] + ["x" * 200] * 19 + ["x" * size] for size in range(66, 77)]
branches.append(["x" * size for size in range(255, 0, -4)])
for names in branches:
    plant("maps", names)

count = sum(map(len, branches))
for copied, kept in [(count, 0), (0, count)]:
    table = subprocess.run([PROGRAM, "maps", "drive"], stdout=subprocess.PIPE, text=True).stdout
    cells = row(table, "drive").split()
    assert (cells[0], cells[1], cells[4]) == ("READY", str(copied), str(kept)), table
