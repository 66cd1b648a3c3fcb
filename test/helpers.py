"""What the scripts share. Each runs the built program, $PROGRAM, in an empty folder."""
import fcntl
import os
import random
import shutil
import signal
import subprocess
import sys

PROGRAM = os.environ["PROGRAM"]
MIB = 1 << 20


def write(path, data):
    os.makedirs(os.path.dirname(path), exist_ok=True)
    with open(path, "wb") as file:
        file.write(data)


def noise(size):
    return random.randbytes(size)


def make_drives(*names):
    for name in names:
        os.makedirs(name)
    return list(names)


def is_marked(drive):
    return os.path.exists(f"{drive}/.fanout-ready")


def assert_loaded(source, drive):
    subprocess.run(["diff", "-r", "-x", ".fanout-ready", source, drive], check=True)
    assert is_marked(drive), drive


def row(table, drive):
    """Returns a drive's row without its name, and with one space between its words."""
    return next(" ".join(line.split()[1:]) for line in table.splitlines() if line.startswith(drive + " "))


def is_in_memory():
    return subprocess.check_output(["stat", "-f", "-c", "%T", "."], text=True).strip() == "tmpfs"


def lease(path):
    """Makes any other open of the file hang until the result is closed."""
    signal.signal(signal.SIGIO, signal.SIG_IGN)
    file = open(path, "r+b")
    fcntl.fcntl(file, fcntl.F_SETLEASE, fcntl.F_WRLCK)
    return file


def skip(reason):
    with open(os.environ["SKIP_FILE"], "w") as file:
        file.write(reason)
    sys.exit(0)


def need_strace():
    if not shutil.which("strace") or subprocess.run(["strace", "-o", "/dev/null", "true"]).returncode:
        skip("strace isn't installed, or may not trace")
