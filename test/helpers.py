"""What the scripts share. Each runs the built program, $PROGRAM, in an empty folder."""
import contextlib
import fcntl
import os
import random
import shutil
import signal
import struct
import subprocess
import sys
import time

PROGRAM = os.environ["PROGRAM"]
MIB = 1 << 20


def write(path, data):
    os.makedirs(os.path.dirname(path), exist_ok=True)
    with open(path, "wb") as file:
        file.write(data)


def noise(size):
    return random.randbytes(size)


def make_drives(*names):
    for name in names:
        os.makedirs(name)
    return list(names)


def is_marked(drive):
    return os.path.exists(f"{drive}/.fanout-ready")


def assert_loaded(source, drive):
    subprocess.run(["diff", "-r", "-x", ".fanout-ready", source, drive], check=True)
    assert is_marked(drive), drive


def row(table, drive):
    """Returns a drive's row without its name, and with one space between its words."""
    return next(" ".join(line.split()[1:]) for line in table.splitlines() if line.startswith(drive + " "))


def is_in_memory():
    return subprocess.check_output(["stat", "-f", "-c", "%T", "."], text=True).strip() == "tmpfs"


def lease(path):
    """Makes any other open of the file hang until the result is closed."""
    signal.signal(signal.SIGIO, signal.SIG_IGN)
    file = open(path, "r+b")
    fcntl.fcntl(file, fcntl.F_SETLEASE, fcntl.F_WRLCK)
    return file


@contextlib.contextmanager
def held_up_load(drive, *options):
    """Starts loading `maps` onto a drive that has an `index`, and holds it there during the block."""
    write(f"{drive}/.fanout-ready", b"edition of last year\n")

    # The run has opened the drive once the old mark has gone, and can't get past the lease.
    with lease(f"{drive}/index"):
        process = subprocess.Popen([PROGRAM, "maps", drive, *options], stdout=subprocess.PIPE, text=True)
        while is_marked(drive):
            assert process.poll() is None
            time.sleep(0.01)
        yield process


@contextlib.contextmanager
def hung_run(command, stderr=None):
    """Starts a run that may never end, and kills it after the block, along with its strace."""
    process = subprocess.Popen(command, stdout=subprocess.PIPE, stderr=stderr, text=True, start_new_session=True)
    try:
        yield process
    finally:
        os.killpg(process.pid, signal.SIGKILL)
        process.wait()


def skip(reason):
    with open(os.environ["SKIP_FILE"], "w") as file:
        file.write(reason)
    sys.exit(0)


def need_strace():
    if not shutil.which("strace") or subprocess.run(["strace", "-o", "/dev/null", "true"]).returncode:
        skip("strace isn't installed, or may not trace")


def strace(*options, output="/dev/null"):
    """Returns the words to put before a command to trace all its threads."""
    return ["strace", "-f", "-qq", "-o", output, *options]


def with_fault(calls, fault, *paths):
    """Like `strace`, but hangs, fails or alters these calls. Given paths, it only hits calls on those."""
    filters = [word for path in paths for word in ("-P", os.path.abspath(path))]
    return strace(*filters, "-e", f"inject={calls}:{fault}")


def with_free_blocks(drive, count, block_size):
    """Like `strace`, but has the drive say that this many of its 1,000 blocks are free."""
    first_fields = struct.pack("5l", 0, block_size, 1000, count, count)  # of a statfs
    return with_fault("fstatfs", f"poke_exit=@arg2={first_fields.hex()}", drive)
