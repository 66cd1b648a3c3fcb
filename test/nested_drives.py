#!/usr/bin/env python3
"""Has strace delay or fail the lookup of a drive that's inside another, which the fake disk can't."""
import os
import subprocess
from concurrent.futures import ThreadPoolExecutor

from helpers import PROGRAM, is_marked, make_drives, need_strace, row, with_fault, write

need_strace()

# The inner drive's name, what happens to its lookup, and whether it's known to be inside in time.
CASES = [
    ("link", "delay_enter=300ms", True),
    ("link", "error=EMFILE:when=1", True),
    ("d/maps", "delay_enter=5s", True),
    ("d/maps", "error=EIO", True),
    ("link", "delay_enter=5s", False),
]


def try_case(number):
    name, fault, is_known = CASES[number]
    here = os.path.abspath(str(number))
    write(f"{here}/maps/north", b"feeder 12")
    write(f"{here}/d/maps/north", b"feeder 10")
    write(f"{here}/d/.fanout-ready", b"edition of last year\n")
    make_drives(f"{here}/good")
    os.symlink("d/maps", f"{here}/link")

    inner = f"{here}/{name}"
    command = [*with_fault("openat2", fault, inner), PROGRAM, "maps", "d", inner, "good"]
    result = subprocess.run(command, cwd=here, capture_output=True, text=True)
    assert row(result.stdout, "good").startswith("READY"), (CASES[number], result)
    assert is_marked(f"{here}/d") == is_known, (CASES[number], result)
    if is_known:
        assert row(result.stdout, "d").endswith(f"it overlaps {inner}"), (CASES[number], result)
    else:
        assert row(result.stdout, inner).endswith("it overlaps d"), result
        assert result.stderr.index("good is ready") < result.stderr.index(f"{inner} is set aside"), result


with ThreadPoolExecutor(len(CASES)) as pool:
    list(pool.map(try_case, range(len(CASES))))
