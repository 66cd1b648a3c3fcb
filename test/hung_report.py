#!/usr/bin/env python3
"""Has strace delay the lookups that keep a report off the drives, which the fake disk can't."""
import os
import select
import signal
import subprocess

from helpers import PROGRAM, make_drives, need_strace, write

need_strace()

write("maps/index", b"2027")
make_drives("good", "slow")
slow = os.path.abspath("slow")

# A drive that doesn't say where it is keeps no other from being loaded.
command = ["strace", "-f", "-qq", "-o", "/dev/null", "-P", slow, "-e", "inject=openat2:delay_enter=300s"]
command += [PROGRAM, "maps", slow, "good", "--report", "load.csv", "--stall-timeout", "1h"]
process = subprocess.Popen(command, stdout=subprocess.PIPE, stderr=subprocess.PIPE, text=True, start_new_session=True)
try:
    assert select.select([process.stderr], [], [], 40)[0]
    assert process.stderr.readline() == "fanout: good is ready\n"
finally:
    os.killpg(process.pid, signal.SIGKILL)
    process.wait()
