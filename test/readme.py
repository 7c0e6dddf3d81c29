#!/usr/bin/env python3
"""Runs the commands that README.md shows, in order, and compares what they print."""
import os
import re
import shutil
import subprocess
import textwrap

from harness import EXAMPLES, PROGRAM, run

shutil.copytree(EXAMPLES, "examples")
os.mkdir("tmp")
os.symlink(PROGRAM, "tmp/repack")

# A command's output goes on to the next command, or to the end of the indented block.
shown = re.findall(r"^    \$ (.*)\n((?:\n*    (?!\$).*\n)*)", (EXAMPLES.parent / "README.md").read_text(), re.M)
assert shown
for line, printed in shown:
    result = run(line, shell=True, text=True, stderr=subprocess.STDOUT)
    assert result.stdout == textwrap.dedent(printed), (line, result.stdout)
