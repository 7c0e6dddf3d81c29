#!/usr/bin/env python3
"""Runs the built program on five million records, through a pipe, and on a very wide record."""
import os
import random
import subprocess
from pathlib import Path

LEVEL = Path(__file__).resolve().parent.parent / "examples" / "level.bits"
FORWARD = ["--from", "kestrel", "--to", "heron"]
BACK = ["--from", "heron", "--to", "kestrel"]
rng = random.Random(1)


def repack(*arguments, code=0, stdin=None):
    result = subprocess.run([os.environ["PROGRAM"], *arguments], input=stdin, capture_output=True)
    assert result.returncode == code, (arguments, result.returncode, result.stderr)
    return result.stdout.decode()


def enemy():
    """Returns one random enemy for each console, packed as README.md's drawing shows."""
    kind, awake, gold = rng.randrange(32), rng.randrange(2), rng.randrange(65536)
    x, y, mood = rng.randrange(-2048, 2048), rng.randrange(-2048, 2048), rng.randrange(-8, 8)
    old = kind << 75 | awake << 74 | x % 4096 << 62 | y % 4096 << 50 | mood % 16 << 46 | gold
    new = kind | awake << 5 | x % 4096 << 6 | y % 4096 << 18 | mood % 128 << 32 | gold << 64
    return old.to_bytes(10, "big"), new.to_bytes(12, "little")


# A prime count keeps the repeats out of step with the program's batches.
enemies = [enemy() for _ in range(50_021)]
old, new = (b"".join(side) * 100 for side in zip(*enemies))
Path("old").write_bytes(old)
assert repack("convert", LEVEL, "old", "new", *FORWARD) == ""
assert Path("new").read_bytes() == new
assert repack("convert", LEVEL, "/dev/stdin", "back", *BACK, stdin=new) == ""
assert Path("back").read_bytes() == old

# A pipe's size isn't known until it ends.
repack("convert", LEVEL, "/dev/stdin", "unsaved", *FORWARD, stdin=old[:-1], code=2)

# Findings in later batches have the right numbers, and a misfit doesn't hide those after it.
damaged = bytearray(old)
damaged[30_000_000 + 6 : 30_000_000 + 10] = (65536).to_bytes(4, "big")
damaged[-5] = 0x80
Path("damaged").write_bytes(damaged)
findings = [
    "Enemy[3000000] at offset 30000000: gold is 65536, but heron holds only 0 to 65535",
    "Enemy[5002099] at offset 50020990: padding has 0x80 in byte 5",
]
assert repack("convert", LEVEL, "damaged", "unsaved", *FORWARD, code=1).splitlines() == findings
assert repack("convert", LEVEL, "/dev/stdin", "unsaved", *FORWARD, stdin=damaged, code=1).splitlines() == findings
assert repack("convert", LEVEL, "damaged", "/dev/null", *FORWARD, code=1).count("\n") == 2
assert repack("convert", LEVEL, "old", "/dev/null", *FORWARD) == ""
assert sorted(os.listdir()) == ["back", "damaged", "new", "old"]

# However many records have stray bits, each one is listed.
dirty = bytearray(old[:10_000_000])
dirty[5::10] = b"\xcd" * 1_000_000
Path("dirty").write_bytes(dirty)
assert repack("convert", LEVEL, "dirty", "new", *FORWARD, code=3).splitlines() == [
    f"Enemy[{n}] at offset {n * 10}: padding has 0xcd in byte 5" for n in range(1_000_000)
]
assert Path("new").read_bytes() == new[:12_000_000]

# Small records are converted several to a lane. These are every possible tile, many times over.
Path("tile.bits").write_text(LEVEL.read_text() + "struct Tile { u16 a : 9; s16 b : 3 on heron s16 : 5; u16 c : 2; }")
tiles = [(n >> 7, (n >> 4 & 7 ^ 4) - 4, n >> 2 & 3) for n in range(65536)]
Path("tiles").write_bytes(b"".join(n.to_bytes(2, "big") for n in range(65536)) * 9)
assert repack("convert", "tile.bits", "tiles", "new", "--record", "Tile", *FORWARD, code=3).splitlines() == [
    f"Tile[{n}] at offset {n * 2}: padding has 0x0{n & 3} in byte 1" for n in range(65536 * 9) if n & 3
]
assert Path("new").read_bytes() == b"".join((a | b % 32 << 9 | c << 14).to_bytes(2, "little") for a, b, c in tiles) * 9

# One record can be larger than a batch.
fields = "".join(f"u64 f{n};\n" for n in range(40_000))
Path("wide.bits").write_text(LEVEL.read_text() + f"struct Wide {{ {fields} }}")
wide = rng.randbytes(3 * 8 * 40_000)
Path("wide").write_bytes(wide)
assert "f39999 63:56" in repack("layout", "wide.bits", "--record", "Wide", *FORWARD)
assert "out39999 |= in39999" in repack("plan", "wide.bits", "--record", "Wide", *FORWARD)
repack("convert", "wide.bits", "wide", "new", "--record", "Wide", *FORWARD)
assert Path("new").read_bytes() == b"".join(wide[at : at + 8][::-1] for at in range(0, len(wide), 8))
