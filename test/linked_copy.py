#!/usr/bin/env python3
"""A real kernel changes a file's time when one of its names goes, which would fail every drive."""
import os
import subprocess

from helpers import PROGRAM, assert_loaded, is_marked, make_drives, noise, row, write


def state_of(folder):
    found = {name: os.stat(f"{folder}/{name}") for name in os.listdir(folder)}
    return {name: (it.st_ino, it.st_nlink, it.st_ctime_ns) for name, it in found.items()}


for number in range(1, 41):
    write(f"maps/m{number}", noise(2_000_000))
subprocess.run(["cp", "-al", "maps", "archive"], check=True)
os.rename("maps/m7", "maps/m7-new")
crews = make_drives("crew1", "crew2")
before = state_of("maps"), state_of("archive")
write("archive/.fanout-ready", b"edition of last year\n")

run = subprocess.run([PROGRAM, "maps", "archive", *crews, "--delete"], stdout=subprocess.PIPE, text=True)
assert run.returncode == 1 and run.stdout.endswith("2 of 3\n"), run.stdout
assert row(run.stdout, "archive") == "SET ASIDE 0 0 B 0 0 it shares m1 with the source (a hard link)"
assert not is_marked("archive") and (state_of("maps"), state_of("archive")) == before
for crew in crews:
    assert_loaded("maps", crew)
