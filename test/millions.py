#!/usr/bin/env python3
"""Runs the built program on five million records, through a pipe, and on a very wide record."""
import random
from pathlib import Path

from harness import BACK, EXAMPLES, FORWARD, PROGRAM, convert, run

LEVEL = (EXAMPLES / "level.bits").read_text()
rng = random.Random(1)


def enemy():
    """Returns one random enemy for each console, packed as README.md's drawing shows."""
    kind, awake, gold = rng.randrange(32), rng.randrange(2), rng.randrange(65536)
    x, y, mood = rng.randrange(-2048, 2048), rng.randrange(-2048, 2048), rng.randrange(-8, 8)
    old = kind << 75 | awake << 74 | x % 4096 << 62 | y % 4096 << 50 | mood % 16 << 46 | gold
    new = kind | awake << 5 | x % 4096 << 6 | y % 4096 << 18 | mood % 128 << 32 | gold << 64
    return old.to_bytes(10, "big"), new.to_bytes(12, "little")


# A prime count keeps the repeats out of step with the program's batches.
enemies = [enemy() for _ in range(50_021)]
old, new = (b"".join(side) * 100 for side in zip(*enemies))
Path("d.bits").write_text(LEVEL)
summary = "repack: converted 5,002,100 records\n"
assert convert(old, before=None) == (0, [], summary, new)
assert convert(new, BACK, is_piped=True, before=None) == (0, [], summary, old)
assert convert(old, output="/dev/null", before=None) == (0, [], summary, None)

# A pipe's size isn't known until it ends.
code, _, _, saved = convert(old[:-1], is_piped=True, before=None)
assert (code, saved) == (2, None)

# Findings in later batches have the right numbers, and a misfit doesn't hide those after it.
damaged = bytearray(old)
damaged[30_000_000 + 6 : 30_000_000 + 10] = (65536).to_bytes(4, "big")
damaged[-5] = 0x80
findings = [
    "Enemy[3000000] at offset 30000000: gold is 65536, but heron holds only 0 to 65535",
    "Enemy[5002099] at offset 50020990: padding has 0x80 in byte 5",
]
for is_piped, output in [(False, "out"), (True, "out"), (False, "/dev/null")]:
    code, lines, _, saved = convert(damaged, FORWARD, is_piped, output, before=None)
    assert (code, lines, saved) == (1, findings, None)

# However many records have stray bits, each one is listed.
dirty = bytearray(old[:10_000_000])
dirty[5::10] = b"\xcd" * 1_000_000
code, lines, _, saved = convert(dirty)
assert lines == [f"Enemy[{n}] at offset {n * 10}: padding has 0xcd in byte 5" for n in range(1_000_000)]
assert (code, saved) == (3, new[:12_000_000])

# Small records are converted several to a lane. These are every possible tile, many times over.
Path("d.bits").write_text(LEVEL + "struct Tile { u16 a : 9; s16 b : 3 on heron s16 : 5; u16 c : 2; }")
tiles = [(n >> 7, (n >> 4 & 7 ^ 4) - 4, n >> 2 & 3) for n in range(65536)]
old = b"".join(n.to_bytes(2, "big") for n in range(65536)) * 9
new = b"".join((a | b % 32 << 9 | c << 14).to_bytes(2, "little") for a, b, c in tiles) * 9
code, lines, _, saved = convert(old, f"{FORWARD} --record Tile")
assert lines == [f"Tile[{n}] at offset {n * 2}: padding has 0x0{n & 3} in byte 1" for n in range(65536 * 9) if n & 3]
assert (code, saved) == (3, new)

# One record can be larger than a batch.
fields = "".join(f"u64 f{n};\n" for n in range(40_000))
Path("d.bits").write_text(LEVEL + f"struct Wide {{ {fields} }}")
wide = rng.randbytes(3 * 8 * 40_000)
options = f"{FORWARD} --record Wide"
assert b"f39999 63:56" in run([PROGRAM, "layout", "d.bits", *options.split()], check=True).stdout
assert b"out39999 |= in39999" in run([PROGRAM, "plan", "d.bits", *options.split()], check=True).stdout
code, _, _, saved = convert(wide, options)
assert (code, saved) == (0, b"".join(wide[at : at + 8][::-1] for at in range(0, len(wide), 8)))
