#!/usr/bin/env python3
"""Checks that a struct with comments in it has the members that gcc sees, or else is refused."""
import os
import random
import re
import shutil
import subprocess
import sys
from pathlib import Path

if not shutil.which("gcc"):
    Path(os.environ["SKIP_FILE"]).write_text("it needs gcc")
    sys.exit(0)

PLATFORM = b"platform p { byte_order = big; bit_order = high_first; word_bits = 8; straddle = no; max_align = 1; }\n"
STARTS = [b"", b"MEMBER", b"MEMBER", b"/* // */ MEMBER", b"/* art \\\n\\*/"]
ENDS = [b"", b"", b"// note", b"// /*", b"/* MEMBER */", b"// a\\b", b"// a\\", b"// a\\ \t", b"// \x94\\"]
LINE_ENDS = [b"\n", b"\r\n", b"\r"]
rng = random.Random(3)


def fields(struct):
    """Returns the names in the drawing's legend, or None if the struct is refused."""
    Path("r.bits").write_bytes(PLATFORM + struct)
    result = subprocess.run([os.environ["PROGRAM"], *"layout r.bits --from p --to p".split()], capture_output=True)
    if result.returncode != 0:
        assert result.returncode == 2 and b"ends in a backslash" in result.stderr, (struct, result.stderr)
        return None
    return re.findall(rb"\bf\d+", result.stdout.split(b"\n\n")[1])


def gcc_fields(struct):
    result = subprocess.run("gcc -w -E -P -".split(), input=struct, capture_output=True, check=True)
    return re.findall(rb"\bf\d+", result.stdout)


for _ in range(300):
    lines = [rng.choice(STARTS) + rng.choice(ENDS) + rng.choice(LINE_ENDS) for _ in range(4)]
    body = re.sub(b"MEMBER", lambda found: b"u8 f%d;" % found.start(), b"".join(lines))
    struct = b"struct R { u8 f999;\n" + body + b" \n \n};\n"
    found = fields(struct)
    if found is None:
        assert re.search(rb"//[^\r\n]*\\[ \t]*(\r\n|\r|\n)(?!//)[^\r\n ]", struct), struct
    else:
        assert found == gcc_fields(struct), (struct, found)
