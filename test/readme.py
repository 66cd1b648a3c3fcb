#!/usr/bin/env python3
"""Runs README.md's examples in order, and compares what each prints with what it shows."""
import os
import re
import subprocess
import textwrap

from helpers import PROGRAM

with open(os.path.join(os.path.dirname(__file__), "..", "README.md")) as file:
    examples = re.findall(r"^    \$ (.*)\n((?:    (?!\$ ).*\n|\n)*)", file.read(), re.M)

# The program has been built already.
assert examples[0][0] == "stet build" and len(examples) > 1, examples
os.mkdir("tmp")
os.symlink(PROGRAM, "tmp/main")

for command, shown in examples[1:]:
    result = subprocess.run(command, shell=True, capture_output=True, text=True)
    assert result.stdout.strip() == textwrap.dedent(shown).strip(), result
    is_any_set_aside = command.startswith("tmp/main") and "SET ASIDE" in shown
    assert result.returncode == (1 if is_any_set_aside else 0), result
