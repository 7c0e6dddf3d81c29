#!/usr/bin/env python3
"""Gives the built program each kind of input, with and without records. Only an ordinary file may
be empty, since a stream that gives nothing has probably lost its writer."""
import itertools
import os
from pathlib import Path

from harness import EXAMPLES, FORWARD, run

OLD_ENEMY = bytes.fromhex("1fff8017 40000000 03e8")
NEW_ENEMY = bytes.fromhex("a3ff1700 7d000000 e8030000")

# Each of these gives the bytes of the file `in` to the shell function `convert`.
FILES = ["convert in", "convert link", "convert /dev/stdin < in"]
PIPES = [
    "cat in | convert /dev/stdin",
    "cat in | { sleep 0.1; convert /dev/stdin; }",
    "{ sleep 0.1; cat in; } | convert /dev/stdin",
    "cat in | convert /dev/fd/3 3<&0 < /dev/null",
    "cat in > fifo & convert fifo",
    "{ sleep 0.1; cat in > fifo; } & convert fifo",
]
DEVICES = ["convert /dev/null", "convert /dev/stdin < /dev/null"]


def run_in_shell(line, output="out"):
    body = f'timeout 60 "$PROGRAM" convert level.bits "$1" {output} {FORWARD}'
    return run(f"convert() {{ {body}; }}; {line}", shell=True, text=True)


def outputs():
    return {path.name: path.read_bytes() for path in Path().iterdir() if path.name not in GIVEN}


def expect_refusal(result):
    assert result.returncode == 2 and "empty" in result.stderr and result.stdout == "", result


Path("level.bits").write_bytes((EXAMPLES / "level.bits").read_bytes())
os.symlink("in", "link")
os.mkfifo("fifo")
GIVEN = ["level.bits", "in", "link", "fifo"]

for line, records, has_output in itertools.product(FILES + PIPES + DEVICES, [1, 0], [True, False]):
    Path("in").write_bytes(OLD_ENEMY * records)
    Path("out").write_text("before")
    if not has_output:
        os.remove("out")
    before = outputs()
    result = run_in_shell(line)
    if line in FILES or (line in PIPES and records > 0):
        assert result.returncode == 0 and outputs() == {"out": NEW_ENEMY * records}, result
    else:
        expect_refusal(result)
        assert outputs() == before, line

# A check that saves nothing mustn't pass either.
expect_refusal(run_in_shell("false | convert /dev/stdin", output="/dev/null"))
