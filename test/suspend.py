#!/usr/bin/env python3
"""A run that's suspended for longer than the stall timeout carries on when it's resumed."""
import os
import signal
import subprocess
import time

from helpers import PROGRAM, assert_loaded, make_drives, noise, write

for number in range(1000):
    write(f"maps/{number}", noise(1000))
make_drives("drive")

process = subprocess.Popen([PROGRAM, "maps", "drive", "--stall-timeout", "10s"])
while not os.listdir("drive"):
    assert process.poll() is None
    time.sleep(0.001)
process.send_signal(signal.SIGSTOP)
time.sleep(12)
process.send_signal(signal.SIGCONT)
assert process.wait() == 0
assert_loaded("maps", "drive")
