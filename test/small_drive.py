#!/usr/bin/env python3
"""Small maps take whole blocks of a real disk, which the simulated one doesn't count."""
import os
import struct
import subprocess

from helpers import PROGRAM, need_strace, row, skip, write

need_strace()

for number in range(20):
    write(f"maps/{number}", b"2027")
write("drive/0", b"older")
old = os.stat("drive/0")
if old.st_blocks * 512 != old.st_blksize:
    skip("this file system doesn't give a small file one block")

# strace has the drive say that it has five blocks free. These are the first fields of a statfs.
free = struct.pack("5l", 0, old.st_blksize, 100, 5, 5).hex()
command = ["strace", "-f", "-qq", "-o", "/dev/null", "-P", os.path.abspath("drive")]
command += ["-e", f"inject=fstatfs:poke_exit=@arg2={free}", PROGRAM, "maps", "drive"]
table = subprocess.run(command, stdout=subprocess.PIPE, text=True).stdout

assert row(table, "drive").endswith(f"full: it needs {14 * old.st_blksize} more bytes"), table
assert os.listdir("drive") == ["0"] and os.stat("drive/0").st_size == old.st_size
