#!/usr/bin/env python3
"""Has strace hang or fail one kind of system call on some drives, beside a drive that works."""
import os
from concurrent.futures import ThreadPoolExecutor

from helpers import (
    MIB, PROGRAM, assert_loaded, hung_run, is_marked, make_drives, need_strace, noise, row, with_fault, write,
)

need_strace()

HANG = "delay_enter=300s"
CASES = [
    ("openat2", HANG, "stalled while"),
    ("newfstatat", HANG, "stalled while"),
    ("flock", HANG, "stalled while locking"),
    ("getdents64", HANG, "stalled while listing"),
    ("unlinkat", HANG, "stalled while removing"),
    ("pwrite64,pwritev2", HANG, "stalled while writing"),
    ("fsync,fdatasync", HANG, "stalled while"),
    ("close", HANG, "stalled while"),
    ("renameat,renameat2", HANG, "stalled while renaming"),
    ("fadvise64", HANG, "stalled while reading back"),
    ("pread64,preadv2", HANG, "stalled while reading back"),
    ("pwrite64,pwritev2", "error=ENOSPC", "full: it ran out of space"),
    ("pwrite64,pwritev2", "error=EIO", ".fanout-part: "),
    ("fsync,fdatasync", "error=EIO", ": "),
    ("pread64,preadv2", "error=EIO", "zone: "),
    ("fadvise64", "error=EIO", "zone can't be read from the drive itself: Input/output error"),
]


def try_case(number):
    calls, fault, note = CASES[number]
    good, *bad = make_drives(*(os.path.abspath(f"{number}/{drive}") for drive in range(7)))
    paths = [path for drive in bad for path in (drive, f"{drive}/.fanout-part", f"{drive}/zone")]
    command = with_fault(calls, fault, *paths)
    command += [PROGRAM, "maps", *bad, good, "--memory", "1M", "--stall-timeout", "15s"]

    # strace keeps a hung thread from ending, as the kernel would, so this waits only for the table.
    table = ""
    with hung_run(command) as process:
        for line in process.stdout:
            table += line
            if line.startswith("Ready to hand out"):
                break

    assert table.endswith("1 of 7\n") and row(table, good).startswith("READY"), (calls, table)
    assert_loaded("maps", good)
    for drive in bad:
        assert row(table, drive).startswith("SET ASIDE") and note in row(table, drive), (calls, table)
        assert not is_marked(drive)
        if fault != HANG:
            assert not os.path.exists(f"{drive}/.fanout-part")


write("maps/zone", noise(MIB))
with ThreadPoolExecutor(len(CASES)) as pool:
    list(pool.map(try_case, range(len(CASES))))
