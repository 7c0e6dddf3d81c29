#!/usr/bin/env python3
"""Exports an input again, while the built program waits for its findings to be read. Nothing may be
saved."""
import os
import subprocess
from pathlib import Path

from harness import EXAMPLES, command

trouble = (EXAMPLES / "trouble.bin").read_bytes()
sound, dirty = trouble[:10], trouble[20:]

Path("d.bits").write_bytes((EXAMPLES / "level.bits").read_bytes())
Path("in").write_bytes(dirty * 200_000)
os.utime("in", (0, 0))
Path("out").write_text("before")
running = subprocess.Popen(command(), stdout=subprocess.PIPE, stderr=subprocess.PIPE)
running.stdout.read(1)
Path("in").write_bytes(sound * 200_000)
_, summary = running.communicate()
assert running.returncode == 2, summary
assert Path("out").read_text() == "before"
