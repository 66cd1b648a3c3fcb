#!/usr/bin/env python3
"""Replaces real maps on a drive that says it has 40 KiB free."""
import os
import subprocess

from helpers import PROGRAM, assert_loaded, need_strace, noise, row, with_free_blocks, write

need_strace()

zone = noise(1_000_000)
for name in ["first", "last", "linked", "matching"]:
    write(f"maps/north/{name}", zone)
old_zone = zone[:-1] + bytes([zone[-1] ^ 1])
write("drive/north/first", bytes([zone[0] ^ 1]) + zone[1:])
write("drive/north/last", old_zone)
write("drive/north/linked", old_zone)
write("drive/north/matching", zone)
os.link("drive/north/linked", "last-year")
os.chmod("drive/north/last", 0o444)
before = {name: os.stat(f"drive/north/{name}") for name in os.listdir("drive/north")}

command = [*with_free_blocks("drive", 10, 4096), PROGRAM, "maps", "drive", "--memory", "48K"]

# An open file keeps its number, so no new file can be taken for an old one.
held = [open(f"drive/north/{name}", "rb") for name in before]
table = subprocess.run(command, stdout=subprocess.PIPE, text=True).stdout
assert row(table, "drive") == "READY 3 2.9 MiB 1 0" and "read again" not in table, table
assert_loaded("maps", "drive")

# Only the map with a second name needed new space.
assert [name for name, old in before.items() if os.stat(f"drive/north/{name}").st_ino != old.st_ino] == ["linked"]
assert os.stat("drive/north/matching").st_ctime_ns == before["matching"].st_ctime_ns
with open("last-year", "rb") as file:
    assert file.read() == old_zone
