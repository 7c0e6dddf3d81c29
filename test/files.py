#!/usr/bin/env python3
"""Runs the built program on files that something else is using too."""
import os
import subprocess
from pathlib import Path

EXAMPLES = Path(__file__).resolve().parent.parent / "examples"
CONVERT = [os.environ["PROGRAM"], "convert", EXAMPLES / "level.bits", "--from", "kestrel", "--to", "heron"]
trouble = (EXAMPLES / "trouble.bin").read_bytes()
sound, dirty = trouble[:10], trouble[20:]

# The input is exported again, while the conversion waits for its findings to be read.
Path("in").write_bytes(dirty * 200_000)
os.utime("in", (0, 0))
Path("out").write_text("before")
running = subprocess.Popen([*CONVERT, "in", "out"], stdout=subprocess.PIPE, stderr=subprocess.PIPE)
running.stdout.read(1)
Path("in").write_bytes(sound * 200_000)
_, summary = running.communicate()
assert running.returncode == 2, summary
assert Path("out").read_text() == "before"

# The findings are sent to the input, as by `>> in`.
Path("in").write_bytes(dirty)
with open("in", "ab") as findings:
    result = subprocess.run([*CONVERT, "in", "out"], stdout=findings, stderr=subprocess.PIPE)
assert Path("in").read_bytes() == dirty
assert result.returncode == 2, result.stderr
