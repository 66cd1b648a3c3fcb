#!/usr/bin/env python3
"""Small maps take whole blocks of a real disk, which the simulated one doesn't count."""
import os
import subprocess

from helpers import PROGRAM, need_strace, row, skip, with_free_blocks, write

need_strace()

for number in range(20):
    write(f"maps/{number}", b"2027")
write("drive/0", b"older")
old = os.stat("drive/0")
if old.st_blocks * 512 != old.st_blksize:
    skip("this file system doesn't give a small file one block")

command = [*with_free_blocks("drive", 5, old.st_blksize), PROGRAM, "maps", "drive"]
table = subprocess.run(command, stdout=subprocess.PIPE, text=True).stdout

assert row(table, "drive").endswith(f"full: it needs {14 * old.st_blksize} more bytes"), table
assert os.listdir("drive") == ["0"] and os.stat("drive/0").st_size == old.st_size
