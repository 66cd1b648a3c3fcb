#!/usr/bin/env python3
"""Loads three dozen drives, and asks the kernel what was read and how much memory it took."""
import os
import subprocess
import time

from helpers import MIB, PROGRAM, assert_loaded, is_in_memory, is_marked, lease, make_drives, noise, row, write

SIZE = 32 * MIB
LIMIT = 16 * MIB
OVERHEAD = 12 * MIB  # The program, and its threads' and tasks' stacks.


def proc_fields(pid, name):
    with open(f"/proc/{pid}/{name}") as file:
        return dict(line.split(":", 1) for line in file)


def run(drives, options, meanwhile=lambda: None):
    """Returns the table, the peak memory and the process's I/O counts."""
    command = [PROGRAM, "maps", *drives, "--memory", str(LIMIT), *options]
    process = subprocess.Popen(command, stdout=subprocess.PIPE, text=True)
    peak = 0
    while not os.waitid(os.P_PID, process.pid, os.WEXITED | os.WNOHANG | os.WNOWAIT):
        peak = max(peak, int(proc_fields(process.pid, "status").get("VmHWM", "0").split()[0]) << 10)
        meanwhile()
        time.sleep(0.01)
    counts = {name: int(count) for name, count in proc_fields(process.pid, "io").items()}
    table = process.communicate()[0]
    assert process.returncode == 0, table
    for drive in drives:
        assert_loaded("maps", drive)
    print(f"peak memory: {peak / MIB:.1f} MiB")
    return table, peak, counts


write("maps/index", b"2027")
write("maps/zone", noise(SIZE))
drives = make_drives(*(f"crew{number}" for number in range(36)))

# The source is read once, and each drive once. The drives' bytes come from the disk, if there is one.
table, peak, counts = run(drives, ["--patience", "1h"])
assert 37 * SIZE <= counts["rchar"] < 38 * SIZE, counts
assert is_in_memory() or counts["read_bytes"] >= 36 * SIZE, counts
assert peak <= LIMIT + OVERHEAD, peak

# So it is in a dry run, which compares every byte.
table, peak, counts = run(drives, ["--patience", "1h", "--dry-run"])
assert all(row(table, drive) == "WOULD LOAD 0 0 B 2 0" for drive in drives), table
assert 37 * SIZE <= counts["rchar"] < 38 * SIZE, counts
assert peak <= LIMIT + OVERHEAD, peak

# A third of the drives hang until all the others are ready, and then catch up.
write("maps/zone", noise(SIZE))
laggards, others = drives[:12], drives[12:]
for drive in drives:
    os.remove(f"{drive}/.fanout-ready")
leases = [lease(f"{drive}/index") for drive in laggards]


def release_when_others_are_ready():
    if all(map(is_marked, others)):
        for file in leases:
            file.close()


table, peak, _ = run(drives, [], release_when_others_are_ready)
assert all(file.closed for file in leases)
assert all(row(table, drive).endswith("fell behind, and caught up") for drive in laggards), table
assert peak <= LIMIT + OVERHEAD, peak
