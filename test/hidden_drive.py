#!/usr/bin/env python3
"""Has strace hide where a drive is, while --report names a crew's file on it."""
import os
import subprocess
from concurrent.futures import ThreadPoolExecutor

from helpers import PROGRAM, need_strace, write

need_strace()


def load(here, drive, fault, report, ctrl_c=None):
    """Loads d by its full path, or by that of a link. The fault hits each open of that path."""
    write(f"{here}/maps/index", b"2027")
    write(f"{here}/d/hours.csv", b"the crew's")
    drive = os.path.abspath(f"{here}/{drive}")
    command = ["strace", "-f", "-qq", "-o", "/dev/null", "-P", drive, "-e", f"inject=openat2:{fault}"]

    # If the link were already there, strace would follow it.
    command += ["sh", "-c", 'ln -s d link && exec "$@"', "sh"]
    if ctrl_c:
        command += ["timeout", "--foreground", "--preserve-status", "-s", "INT", str(ctrl_c)]
    command += [PROGRAM, "maps", drive, "--protect", "*.csv", "--report", report]
    if not ctrl_c:
        command += ["--stall-timeout", "3s"]
    return subprocess.run(command, cwd=here, capture_output=True, text=True)


def read(path):
    with open(path) as file:
        return file.read()


def check_protected(here, drive, fault, ctrl_c):
    result = load(here, drive, fault, "d/hours.csv", ctrl_c)
    assert read(f"{here}/d/hours.csv") == "the crew's", (drive, fault, ctrl_c, result)
    assert result.returncode in (2, 3) and "--report" in result.stderr, result


CASES = [
    (check_protected, "d", "delay_enter=1500ms", 3.5),
    (check_protected, "link", "delay_enter=10s", None),
]

with ThreadPoolExecutor(len(CASES)) as pool:
    for job in [pool.submit(check, str(number), *case) for number, (check, *case) in enumerate(CASES)]:
        job.result()
