#!/usr/bin/env python3
"""Kills the built program as it saves, and gives it what's left as an input or a description. Stet's
library names those files, so this finds them by looking, and fails if the program's idea differs."""
import contextlib
import itertools
import os
import random
import subprocess
from pathlib import Path

from harness import EXAMPLES, command, run, snapshot

CONTENTS = {
    "description": (EXAMPLES / "level.bits").read_bytes(),
    "input": (EXAMPLES / "enemies.bin").read_bytes(),
}
rng = random.Random(3)


@contextlib.contextmanager
def saving(output):
    """Gives the hidden file of a run that's waiting for its input, and then kills that run."""
    before = set(Path().rglob("*"))
    with subprocess.Popen(command(input="/dev/stdin", output=output), stdin=subprocess.PIPE) as running:
        try:
            # Once it has read this, which is more than a pipe holds, its hidden file is in use.
            running.stdin.write(bytes(1 << 20))
            running.stdin.flush()
            [hidden] = set(Path().rglob("*")) - before
            yield hidden
        finally:
            running.kill()


def expect_salvage_to_be_refused(hidden, output):
    for role, name in itertools.product(CONTENTS, [hidden, hidden.absolute(), "hard", "soft", "/dev/stdin"]):
        hidden.write_bytes(CONTENTS[role])
        os.link(hidden, "hard")
        os.symlink(hidden, "soft")
        before = snapshot()
        with open(hidden, "rb") as source:
            result = run(command(output=output, **{role: name}), stdin=source)
        assert snapshot() == before and result.returncode == 2 and b"rename" in result.stderr, result
        os.remove("hard")
        os.remove("soft")


def expect_conversion(output, input):
    Path(input).write_bytes(CONTENTS["input"])
    result = run(command(input=input, output=output))
    assert result.returncode == 0 and Path(input).read_bytes() == CONTENTS["input"], result


def long_name():
    """It's too long to go whole in a hidden file's name, and may be cut inside a character."""
    letters = rng.choices([b"X", "ż".encode(), "語".encode(), "🚪".encode(), b"\xbf", b"\xf3"], k=255)
    return os.fsdecode(b"".join(letters)[: rng.randrange(218, 256)])


Path("d.bits").write_bytes(CONTENTS["description"])
Path("in").write_bytes(CONTENTS["input"])
os.mkdir("folder")
os.symlink("folder", "linked_folder")
os.symlink("folder/target", "link")
os.symlink("../link", "folder/link_to_link")

NAMES = ["out.bin", "Out.BIN", ".out", "Żółć", os.fsdecode(b"\xaf\xf3\xb3\xe6"), os.fsdecode(b"\xbf" * 255)]
PLACES = ["folder/out", "linked_folder/out", "link", "folder/link_to_link", os.path.abspath("out")]
for output in NAMES + PLACES + [long_name() for _ in range(20)]:
    with saving(output) as hidden:
        pass
    expect_salvage_to_be_refused(hidden, output)

    # It can go to any other output, and a conversion of anything else still clears it away.
    expect_conversion("other", hidden)
    expect_conversion("/dev/null", hidden)
    expect_conversion(output, "in")
    assert not hidden.exists()

# A run that was beside others has a hidden file of its own, which goes once theirs are in the way.
with saving("out.bin") as first, saving("out.bin"):
    with saving("out.bin") as third:
        pass
    expect_salvage_to_be_refused(third, "out.bin")

# Only the very file is refused, and not one whose name is like it.
expect_conversion("folder/out.bin", first)
expect_conversion("OUT.bin", first)
expect_conversion("out.bin", ".out.bin.0123456789abcdef.saving~")
