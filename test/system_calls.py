#!/usr/bin/env python3
"""Checks the order of the program's real system calls, which the proofs only know by name."""
import os
import re
import subprocess
from collections import namedtuple

from helpers import MIB, PROGRAM, assert_loaded, make_drives, need_strace, noise, strace, write

need_strace()

KINDS = {
    "read": ["read", "pread64", "preadv", "preadv2"],
    "write": ["write", "pwrite64", "pwritev", "pwritev2"],
    "sync": ["fsync", "fdatasync"],
    "evict": ["fadvise64"],
    "rename": ["renameat", "renameat2"],
    "remove": ["unlinkat"],
    "make": ["mkdirat"],
}
KIND_OF = {name: kind for kind, names in KINDS.items() for name in names}
Call = namedtuple("Call", "kind path size")


def trace(*arguments):
    """Returns the calls that succeeded, in the order they ended. A rename has its new path."""
    command = strace("-z", "-y", "-s0", "-e", "signal=none", "-e", f"trace={','.join(KIND_OF)}", output="trace")
    subprocess.run([*command, PROGRAM, *arguments], check=True)
    calls = []
    with open("trace") as file:
        for name, operands, result in re.findall(r"^\d+ +(\w+)\((.*)\) += (\d+)$", file.read(), re.M):
            if name == "syscall_0x1c3":  # An strace that doesn't know cachestat prints it unasked.
                continue
            folder, below = re.findall(r'\d+<(.*?)>(?:, "(.*?)")?', operands)[-1]
            calls.append(Call(KIND_OF[name], os.path.relpath(os.path.join(folder, below)), int(result)))
    return calls


def inside(folder, calls):
    return [call for call in calls if f"{call.path}/".startswith(f"{folder}/")]


def check_writes(drive, calls):
    unsynced = 0
    for call in calls:
        if call.kind == "write":
            assert call.path == f"{drive}/.fanout-part", call
            unsynced += call.size
            assert unsynced <= 8 * MIB, (call, unsynced)
        elif call == ("sync", f"{drive}/.fanout-part", 0):
            unsynced = 0
        elif call.kind == "rename":
            assert unsynced == 0, call


def check_read_back(drive, calls):
    mark = calls.index(("rename", f"{drive}/.fanout-ready", 0))
    last_change = max(at for at, call in enumerate(calls[:mark]) if call.kind in ("rename", "remove", "make"))
    settled = calls[last_change:mark]
    for folder in [drive, f"{drive}/north", f"{drive}/empty"]:
        assert ("sync", folder, 0) in settled, folder
    for name, data in MAPS.items():
        on_file = [call for call in settled if call.path == f"{drive}/{name}"]
        synced = on_file[[call.kind for call in on_file].index("sync"):]
        evicted = synced[[call.kind for call in synced].index("evict"):]
        assert sum(call.size for call in evicted if call.kind == "read") == len(data), on_file


MAPS = {"blank": b"", "index": b"2027", "north/12": noise(MIB + 1), "zone": noise(20 * MIB + 1)}
for name, data in MAPS.items():
    write(f"maps/{name}", data)
os.mkdir("maps/empty")

# The old drive keeps one map, and has another that only differs at its very end.
make_drives("new")
write("old/north/12", MAPS["north/12"])
write("old/zone", MAPS["zone"][:-1] + bytes([MAPS["zone"][-1] ^ 1]))
write("old/retired", b"gone")
write("old/.fanout-ready", b"edition of last year\n")

# A dry run only reads, and the source just once.
write("old/.fanout-part", b"left over")
calls = trace("maps", "new", "old", "--delete", "--dry-run")
assert {call.kind for top in ["maps", "new", "old"] for call in inside(top, calls)} == {"read", "evict"}
assert sum(call.size for call in inside("maps", calls)) == sum(map(len, MAPS.values()))

calls = trace("maps", "new", "old", "--delete")
for drive in ["new", "old"]:
    assert_loaded("maps", drive)
    check_writes(drive, inside(drive, calls))
    check_read_back(drive, inside(drive, calls))

# The old mark is gone for good before anything else changes.
assert inside("old", calls)[:2] == [("remove", "old/.fanout-ready", 0), ("sync", "old", 0)]

# Each file of the source is synced first. Then it's only read, and just once.
on_source = inside("maps", calls)
assert sorted(on_source[: len(MAPS)]) == [("sync", f"maps/{name}", 0) for name in MAPS]
assert {call.kind for call in on_source[len(MAPS) :]} == {"read"}
for name, data in MAPS.items():
    assert sum(call.size for call in inside(f"maps/{name}", calls)) == len(data), name
