#!/usr/bin/env python3
"""The kernel keeps a mapped file in its cache, so reading it says nothing about the drive."""
import ctypes
import errno
import mmap
import os
import subprocess
import tempfile

from helpers import MIB, PROGRAM, assert_loaded, is_in_memory, is_marked, noise, row, skip, write

CACHESTAT = 451

if is_in_memory():
    skip("this folder has no disk below its cache")
ctypes.CDLL(None, use_errno=True).syscall(CACHESTAT, -1, None, None, 0)
if ctypes.get_errno() != errno.EBADF:
    skip("this kernel can't say what's in its cache")

zone = noise(4 * MIB)
for folder in ["maps", "whole", "end", "closed"]:
    write(f"{folder}/zone", zone)
write("older/zone", noise(len(zone)))


def view(path, offset):
    """Maps the rest of a file and looks at it, as a map viewer would."""
    with open(path, "rb") as file:
        mapped = mmap.mmap(file.fileno(), 0, prot=mmap.PROT_READ, offset=offset)
    mapped.read()
    return mapped


command = [PROGRAM, "maps", "whole", "end", "closed", "older"]
with view("whole/zone", 0), view("end/zone", len(zone) - mmap.PAGESIZE), view("older/zone", 0):
    table = subprocess.run(command, stdout=subprocess.PIPE, text=True).stdout

for drive in ["whole", "end"]:
    assert not is_marked(drive) and "zone can't be read from the drive itself" in row(table, drive), table

# It does no harm to have an old copy mapped, since that's replaced.
for drive in ["closed", "older"]:
    assert_loaded("maps", drive)

subprocess.run(command, check=True)

# A folder in memory never leaves the cache, and is loaded all the same.
if os.access("/dev/shm", os.W_OK):
    with tempfile.TemporaryDirectory(dir="/dev/shm") as drive:
        subprocess.run([PROGRAM, "maps", drive], check=True)
