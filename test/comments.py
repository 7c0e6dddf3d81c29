#!/usr/bin/env python3
"""Checks that a struct with comments in it has the members that gcc sees, with trigraphs and
without, or else is refused, just where README.md says."""
import os
import random
import re
import shutil
import subprocess
import sys
from pathlib import Path

from harness import PROGRAM, run

if not shutil.which("gcc"):
    Path(os.environ["SKIP_FILE"]).write_text("it needs gcc")
    sys.exit(0)

PLATFORM = b"platform p { byte_order = big; bit_order = high_first; word_bits = 8; straddle = no; max_align = 1; }\n"
STARTS = [b"", b"MEMBER", b"MEMBER", b"/* // */ MEMBER", b"/* art \\\n\\*/"]
ENDS = [b"", b"", b"// note", b"// /*", b"/* MEMBER */", b"// a\\b", b"// a\\", b"// a\\ \t", b"// \x94\\"]
LINE_ENDS = [b"\n", b"\r\n", b"\r"]
# A drawn comment is made of the bytes that mean something to C there, and of near misses.
MARKS = [b"\\", b"\\", b"??/", b"??/", b"?/", b"??"]
SPACES = [b"", b"", b"", b"", b" ", b"\t", b"\f", b"\v", b"\0", b" \0\v\t", b"\xa0", b"x"]
PIECES = [b"*", b"*", b"/", b"/", b"?", b"\\", b" ", b"MEMBER"]
CONTINUED = rb"(\\|\?\?/)[ \t\f\v\0]*\n"
rng = random.Random(3)


def listed_line():
    return rng.choice(STARTS) + rng.choice(ENDS) + rng.choice(LINE_ENDS)


def drawn_text():
    return b"".join(rng.choices(PIECES, k=rng.randrange(3)))


def drawn_end():
    return rng.choice(MARKS) + rng.choice(SPACES) + rng.choice(LINE_ENDS)


def drawn_line():
    start = rng.choice([b"", b" ", b"MEMBER"])
    if rng.randrange(3) == 0:
        return start + b"//" + drawn_text() + drawn_end() + rng.choice([b"", b"\n", b" \f\n"])
    breaks = b"".join(drawn_end() + rng.choice([b"", b"/", b"*", drawn_text()]) for _ in range(rng.randrange(4)))
    inside = drawn_text() + rng.choice([b"", b"*"]) + breaks + drawn_text()
    return start + b"/*" + inside.replace(b"*/", b"* /") + b"*/" + rng.choice(LINE_ENDS)


def line_to_refuse(description):
    text = re.sub(rb"\r\n?", b"\n", description)
    for comment in re.finditer(rb"/\*(.*?)\*/|//[^\n]*\n", text, re.DOTALL):
        if comment[1] is not None:
            is_refused = re.search(rb"\*(%s)+/" % CONTINUED, comment[1])
        else:
            is_refused = re.search(CONTINUED, comment[0]) and not re.match(rb"[ \t\f]*(\n|//)", text[comment.end() :])
        if is_refused:
            return 1 + text.count(b"\n", 0, comment.start())
    return None


def gcc_fields(struct, options):
    result = subprocess.run(f"gcc {options} -w -E -P -".split(), input=struct, capture_output=True, check=True)
    return re.findall(rb"\bf\d+", result.stdout)


for make_line, count in [(listed_line, 4)] * 300 + [(drawn_line, 2)] * 1000:
    lines = [make_line() for _ in range(count)]
    body = re.sub(b"MEMBER", lambda found: b"u8 f%d;" % found.start(), b"".join(lines))
    struct = b"struct R { u8 f999;\n" + body + rng.choice([b" \n", b"u8 f998;\n"]) + b" \n};\n"
    Path("r.bits").write_bytes(PLATFORM + struct)
    result = run([PROGRAM, *"layout r.bits --from p --to p".split()])
    if result.returncode == 0:
        found = re.findall(rb"\bf\d+", result.stdout.split(b"\n\n")[1])
        assert found == gcc_fields(struct, "") == gcc_fields(struct, "-std=c99"), (struct, found)
    if line := line_to_refuse(PLATFORM + struct):
        assert result.returncode == 2 and re.search(rb"r.bits:%d:.*backslash" % line, result.stderr), (struct, result)
    else:
        assert result.returncode == 0, (struct, result.stderr)
