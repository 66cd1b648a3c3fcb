#!/usr/bin/env python3
"""Has strace hide where a drive is, as the fake disk can't. The report may then replace no file."""
import itertools
import os
import select
import subprocess
from concurrent.futures import ThreadPoolExecutor

from helpers import PROGRAM, hung_run, make_drives, need_strace, with_fault, write

need_strace()

HANG = "delay_enter=10s"


def load(here, drive, fault, report, ctrl_c=None):
    """Loads d by its full path, or by that of a link. The fault hits each open of that path."""
    write(f"{here}/maps/index", b"2027")
    write(f"{here}/d/hours.csv", b"the crew's")
    drive = os.path.abspath(f"{here}/{drive}")
    command = with_fault("openat2", fault, drive)

    # If the link were already there, strace would follow it.
    command += ["sh", "-c", 'ln -s d link && exec "$@"', "sh"]
    if ctrl_c:
        command += ["timeout", "--foreground", "--preserve-status", "-s", "INT", str(ctrl_c)]
    command += [PROGRAM, "maps", drive, "--protect", "*.csv", "--report", report]
    if fault == HANG and not ctrl_c:
        command += ["--stall-timeout", "3s"]
    return subprocess.run(command, cwd=here, capture_output=True, text=True)


def read(path):
    with open(path) as file:
        return file.read()


def check_protected(here, drive, fault, ctrl_c):
    result = load(here, drive, fault, "d/hours.csv", ctrl_c)
    assert read(f"{here}/d/hours.csv") == "the crew's", (drive, fault, ctrl_c, result)
    assert result.returncode in (2, 3) and "--report" in result.stderr, result


def check_new_name(here, drive):
    result = load(here, drive, HANG, "new.csv")
    assert result.returncode == 1 and "SET ASIDE" in read(f"{here}/new.csv"), result


def check_old_report(here, drive):
    write(f"{here}/load.csv", b"last month")
    result = load(here, drive, HANG, "load.csv")
    assert result.returncode == 3 and "--report" in result.stderr and "SET ASIDE" in result.stdout, result
    assert read(f"{here}/load.csv") == "last month"


def check_named_in_full(here):
    result = load(here, "d", HANG, "d/new.csv")
    assert result.returncode == 2 and os.listdir(f"{here}/d") == ["hours.csv"], result


def check_known_from_load(here):
    """The drive is too slow for both of the report's checks, but not for its own load."""
    result = load(here, "link", "delay_enter=2500ms", "d/new.csv")
    assert result.returncode == 3 and result.stdout.endswith("Ready to hand out: 1 of 1\n"), result
    assert f"--report wasn't saved: it's inside {os.path.abspath(here)}/link" in result.stderr, result
    assert not os.path.exists(f"{here}/d/new.csv")


def check_others_load(here):
    """A drive that never says where it is keeps no other from being loaded."""
    write(f"{here}/maps/index", b"2027")
    hung, good = make_drives(os.path.abspath(f"{here}/hung"), f"{here}/good")
    command = with_fault("openat2", "delay_enter=300s", hung)
    command += [PROGRAM, f"{here}/maps", hung, good, "--report", f"{here}/load.csv", "--stall-timeout", "1h"]
    with hung_run(command, stderr=subprocess.PIPE) as process:
        assert select.select([process.stderr], [], [], 40)[0]
        assert process.stderr.readline() == f"fanout: {good} is ready\n"


DRIVES = ["d", "link"]
DELAYS = ["delay_enter=1500ms", "delay_enter=2500ms", HANG]
ERRORS = ["error=EIO", "error=EACCES", "error=EMFILE", "error=ENOTCONN", "error=ENOMEM"]
CASES = [
    (check_protected, "d", "delay_enter=1500ms", 3.5),
    *itertools.product([check_protected], DRIVES, DELAYS, [None, 6]),
    *itertools.product([check_protected], DRIVES, ERRORS, [None]),
    *itertools.product([check_new_name, check_old_report], DRIVES),
    (check_named_in_full,),
    (check_known_from_load,),
    (check_others_load,),
]

with ThreadPoolExecutor(len(CASES)) as pool:
    for job in [pool.submit(check, str(number), *case) for number, (check, *case) in enumerate(CASES)]:
        job.result()
