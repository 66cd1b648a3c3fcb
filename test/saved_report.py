#!/usr/bin/env python3
"""Saves reports on a real disk, with odd names, special files and a table that can't be printed."""
import csv
import os
import subprocess

from helpers import PROGRAM, make_drives, write


def load(drives, report, stdout=subprocess.PIPE):
    return subprocess.run([PROGRAM, "maps", *drives, "--report", report], stdout=stdout, stderr=subprocess.PIPE)


def rows_of(path):
    with open(path, encoding="utf-8", newline="") as file:
        return list(csv.reader(file))[1:]


write("maps/index", b"2027")
drives = make_drives('4" duct, north', "two\nlines", "two\rlines", *(f"crew{number}" for number in range(33)))
assert load(drives, "load.csv").returncode == 0
with open("crew0/.fanout-ready") as mark:
    edition = mark.read().split()[1]
assert rows_of("load.csv") == [[drive, "READY", edition, "1", "4", "0", "0", ""] for drive in drives]

os.chmod("load.csv", 0o640)
with open("/dev/full", "w") as full:
    assert load(make_drives(b"not\xffutf8"), "load.csv", stdout=full).returncode == 3
assert rows_of("load.csv") == [["not\ufffdutf8", "READY", edition, "1", "4", "0", "0", ""]]
assert os.stat("load.csv").st_mode & 0o777 == 0o640

os.mkfifo("pipe")
make_drives("untouched")
for special in ["pipe", "/dev/null", "/dev/stdout"]:
    with open("table", "w") as table:
        result = load(["untouched"], special, stdout=table)
    assert result.returncode == 2 and b"--report" in result.stderr, result
    assert os.listdir("untouched") == [] and os.path.getsize("table") == 0
