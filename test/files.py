#!/usr/bin/env python3
"""Runs the built program on files that something else is using too."""
import itertools
import os
import subprocess
from pathlib import Path

EXAMPLES = Path(__file__).resolve().parent.parent / "examples"
CONVERT = [os.environ["PROGRAM"], *"convert level.bits in out --from kestrel --to heron".split()]
level = (EXAMPLES / "level.bits").read_bytes()
trouble = (EXAMPLES / "trouble.bin").read_bytes()
sound, dirty = trouble[:10], trouble[20:]

# The input is exported again, while the conversion waits for its findings to be read.
Path("level.bits").write_bytes(level)
Path("in").write_bytes(dirty * 200_000)
os.utime("in", (0, 0))
Path("out").write_text("before")
running = subprocess.Popen(CONVERT, stdout=subprocess.PIPE, stderr=subprocess.PIPE)
running.stdout.read(1)
Path("in").write_bytes(sound * 200_000)
_, summary = running.communicate()
assert running.returncode == 2, summary
assert Path("out").read_text() == "before"

# The findings are sent to each of the command's files, by `>` and by `>>`, and under another name.
originals = {"level.bits": level, "in": dirty, "out": b"before"}
for target, mode, is_linked in itertools.product(originals, ["wb", "ab"], [False, True]):
    for name, contents in originals.items():
        Path(name).write_bytes(contents)
    os.link(target, "link")
    with open("link" if is_linked else target, mode) as findings:
        before = {name: Path(name).read_bytes() for name in originals}
        result = subprocess.run(CONVERT, stdout=findings, stderr=subprocess.PIPE)
    assert {name: Path(name).read_bytes() for name in originals} == before, (target, mode)
    assert result.returncode == 2, (target, mode, result.stderr)
    os.remove("link")

# Any other file can take them, and a device can take both the findings and the output.
with open("log", "wb") as findings:
    assert subprocess.run(CONVERT, stdout=findings, stderr=subprocess.PIPE).returncode == 3
assert Path("log").read_text() == "Enemy[0] at offset 0: padding has 0xcd in byte 5\n"
check_only = ["/dev/null" if word == "out" else word for word in CONVERT]
assert subprocess.run(check_only, stdout=subprocess.DEVNULL, stderr=subprocess.PIPE).returncode == 3

# The summary is sent to the input, by `2>>`, and by `2>`, which empties it first.
for mode, left in [("ab", sound), ("wb", b"")]:
    Path("in").write_bytes(sound)
    Path("out").write_text("before")
    with open("in", mode) as summary:
        result = subprocess.run(CONVERT, stdout=subprocess.PIPE, stderr=summary)
    found = (result.returncode, result.stdout, Path("in").read_bytes(), Path("out").read_bytes())
    assert found == (2, b"", left, b"before"), (mode, found)
