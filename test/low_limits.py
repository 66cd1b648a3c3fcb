#!/usr/bin/env python3
"""Loads drives while the system refuses the program things. The run still has to end as usual."""
import csv
import shutil
import subprocess

from helpers import PROGRAM, assert_loaded, is_marked, make_drives, need_strace, row, with_fault, write


def ulimit(option):
    return ["bash", "-c", f'ulimit {option} && exec "$@"', "bash"]


def load(limit, count):
    shutil.rmtree("drives", ignore_errors=True)
    drives = make_drives(*(f"drives/{number}" for number in range(count)))
    write("records/load.csv", b"last month\n")
    command = [*limit, PROGRAM, "maps", *drives, "--report", "records/load.csv"]
    result = subprocess.run(command, capture_output=True, text=True)

    ready = list(filter(is_marked, drives))
    assert result.returncode == (0 if ready == drives else 1), (limit, result.returncode, result.stderr)
    assert result.stdout.endswith(f"Ready to hand out: {len(ready)} of {count}\n"), (limit, result.stdout)
    with open("records/load.csv", newline="") as file:
        saved = list(csv.DictReader(file))
    assert [entry["drive"] for entry in saved] == drives, (limit, saved)
    for drive, entry in zip(drives, saved):
        assert row(result.stdout, drive).startswith(entry["state"]), (limit, entry)
        if drive in ready:
            assert entry["state"] == "READY", (limit, entry)
            assert_loaded("maps", drive)
        else:
            assert entry["state"] == "SET ASIDE" and entry["note"], (limit, entry)


write("maps/index", b"2027")
load(ulimit("-f 64"), 1)
for _ in range(20):
    load(ulimit("-n 64"), 40)

# Wherever the descriptors, the size of a file or the threads run out.
for descriptors in [32, 40, 48, 56, 72, 80, 96, 128, 160, 192, 256]:
    load(ulimit(f"-n {descriptors}"), 40)
for kib in [1, 4, 512, 1024]:
    load(ulimit(f"-f {kib}"), 3)

need_strace()
for call, error, firsts in [("clone3", "EAGAIN", range(3, 10)), ("memfd_create", "ENOMEM", range(1, 4))]:
    for first in firsts:
        load(with_fault(call, f"error={error}:when={first}+"), 10)
