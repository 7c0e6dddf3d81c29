#!/usr/bin/env python3
"""Sends the built program's streams to each of a conversion's files, under each kind of name, and
whatever else the conversion would have said. No file may change."""
import itertools
import os
import pty
import socket
import subprocess
from pathlib import Path

from harness import EXAMPLES, FORWARD, command, run, snapshot

trouble = (EXAMPLES / "trouble.bin").read_bytes()
FILES = {
    "description": (EXAMPLES / "level.bits").read_bytes(),
    "input": trouble[:10],
    "output": b"before",
    "misfit": trouble[10:20],
    "dirty": trouble[20:],
    "partial": trouble[:11],
    "typo": b"struct {",
}
SOUND = {"description": "description", "input": "input", "output": "output", "options": FORWARD}

# Each of these has something else to print. The loop can't even be looked up.
CHANGES = [
    {},
    *({"input": name} for name in ["misfit", "dirty", "partial", "missing", "loop", "/dev/null", "output"]),
    *({"description": name} for name in ["typo", "missing", "loop", "output"]),
    *({"output": name} for name in ["/dev/null", "missing/output", "loop", ".", "input", "description"]),
    {"options": "--from kestrel --to owl"},
    {"options": f"{FORWARD} --file Level"},
]
NAMES = ["{}", "folder/../{}", "{}.hard", "{}.soft", "/dev/stdin", "/dev/stderr"]


def restore():
    for name, contents in FILES.items():
        Path(name).write_bytes(contents)


restore()
os.mkdir("folder")
os.symlink("loop", "loop")
for name in FILES:
    os.link(name, f"{name}.hard")
    os.symlink(name, f"{name}.soft")

# Standard error is sent to each file, by `2>` and by `2>>`, with the findings and without.
roles = ["description", "input", "output"]
for change, role, name, mode, takes_findings in itertools.product(CHANGES, roles, NAMES, ["ab", "wb"], [False, True]):
    words = SOUND | change
    target = words[role]
    if target not in FILES:
        continue
    restore()
    words[role] = name.format(target)
    with open(target, mode) as log, open(target, "rb") as source:
        before = snapshot()
        result = run(command(**words), stdin=source, stdout=log if takes_findings else subprocess.PIPE, stderr=log)
    assert snapshot() == before and result.returncode == 2 and not result.stdout, (role, mode, result)

# The findings alone are sent to each file, by `>` and by `>>`, and under another name.
DIRTY = SOUND | {"input": "dirty"}
for role, name, mode in itertools.product(roles, ["{}", "{}.hard"], ["ab", "wb"]):
    restore()
    with open(name.format(DIRTY[role]), mode) as findings:
        before = snapshot()
        result = run(command(**DIRTY), stdout=findings)
    assert snapshot() == before and result.returncode == 2, (role, mode, result)

# A command line that can't be read is still explained.
restore()
with open("output", "wb") as log:
    assert run(command(**SOUND | {"options": "--from kestrel"}), stderr=log).returncode == 2
assert b"--to" in Path("output").read_bytes()

# Anything else can take the summary, and /dev/null can be the output too.
SUMMARY = b"repack: converted 1 record"
os.remove("output.hard")  # A development build warns if it replaces a file that has other names.
with open("log", "w+b") as log, open("removed", "w+b") as removed:
    os.remove("removed")
    for stream in [log, removed]:
        assert run(command(**SOUND), stdout=stream, stderr=stream).returncode == 0
        assert os.pread(stream.fileno(), 99, 0) == SUMMARY + b"\n"
sockets = socket.socketpair()
for reader, writer in [os.pipe(), pty.openpty(), [end.fileno() for end in sockets]]:
    assert run(command(**SOUND), stderr=writer).returncode == 0 and os.read(reader, 99).strip() == SUMMARY
assert run(command(**SOUND | {"output": "/dev/null"}), stderr=subprocess.DEVNULL).returncode == 0
assert run(command(**SOUND), preexec_fn=lambda: os.close(2)).returncode == 0

# Any other file can take the findings, and /dev/null can take both them and the output.
with open("log", "wb") as findings:
    assert run(command(**DIRTY), stdout=findings).returncode == 3
assert Path("log").read_text() == "Enemy[0] at offset 0: padding has 0xcd in byte 5\n"
assert run(command(**DIRTY | {"output": "/dev/null"}), stdout=subprocess.DEVNULL).returncode == 3
