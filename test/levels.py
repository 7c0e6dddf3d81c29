#!/usr/bin/env python3
"""Runs the built program on whole levels: through pipes, with millions of records, and with the
longest array."""
import random
from pathlib import Path

from harness import BACK, EXAMPLES, FORWARD, convert, convert_every_way

WHOLE = (EXAMPLES / "whole.bits").read_text()
rng = random.Random(3)

Path("d.bits").write_text(WHOLE + """
struct Counts { u64 tiles; u32 enemies; u8 name[5]; };
struct Blob { u16 samples[65536] on heron u32; };
file Arena { Header head; Door spawns[2 * head.height]; };
file Doors { Door doors[]; };
file Large { Counts head; Door door; Tile tiles[head.tiles]; Header mark; Enemy enemies[head.enemies] aligned; Door doors[]; };
file Sound { Header head; Blob blobs[head.width] aligned; };
""")

for example, code in [("whole.bin", 0), ("whole_trouble.bin", 1)]:
    assert convert_every_way((EXAMPLES / example).read_bytes(), f"{FORWARD} --file Level").code == code

# A count or a size that's wrong is refused, from a pipe as from a file.
for name, data, words in [
    ("Level", "4c56ffff00", "count of tiles"),
    ("Arena", "4c56000100 01010202 03", "left over after spawns"),
    ("Large", "ffffffffffffffff 00000000 000000000000 0000 0000", "before tiles does"),
    ("Large", "8000000000000001 00000000 000000000000 0000 0000", "before tiles does"),
]:
    for is_piped in [False, True]:
        code, lines, summary, out = convert(bytes.fromhex(data), f"{FORWARD} --file {name}", is_piped)
        assert (code, lines, out) == (2, [], b"before") and words in summary, summary

# Only an ordinary file may be empty.
assert convert(b"", f"{FORWARD} --file Doors") == (0, [], "repack: converted 0 records\n", b"")
for name in ["Doors", "Level"]:
    code, _, summary, out = convert(b"", f"{FORWARD} --file {name}", is_piped=True)
    assert (code, out) == (2, b"before") and "empty" in summary, summary


def tile():
    image, palette = rng.randrange(1024), rng.randrange(8)
    return (image << 6 | palette << 3).to_bytes(2, "big"), (image | palette << 10).to_bytes(2, "little")


def enemy():
    kind, x, gold = rng.randrange(32), rng.randrange(2048), rng.randrange(65536)
    return (kind << 43 | x << 32 | gold).to_bytes(6, "big"), (kind | x << 5 | gold << 32).to_bytes(8, "little")


def table(make, copies):
    """A prime count keeps the repeats out of step with the program's batches."""
    return [b"".join(side) * copies for side in zip(*(make() for _ in range(10_007)))]


def large_level(side, order, alignment):
    """Returns the level for one console, and the offsets of its gap and its doors."""
    level = (10_007 * 1000).to_bytes(8, order) + (10_007 * 200).to_bytes(4, order) + b"cave\0"
    level += bytes(-len(level) % alignment) + b"\1\2" + tiles[side] + b"LV\3\4\5"
    gap = len(level)
    level += bytes(-gap % alignment) + enemies[side]
    return level + b"\3\7" * 100_000, gap, len(level)


tiles, enemies = table(tile, 1000), table(enemy, 200)
old, gap, doors = large_level(0, "big", 2)
new = large_level(1, "little", 4)[0]
damaged = bytearray(old)
damaged[20 + 2 * 9_000_000 + 1] |= 1
damaged[gap] = 0xCD
damaged[doors - 4 : doors] = (65536).to_bytes(4, "big")
damaged[-1] = 8
for is_piped in [False, True]:
    assert convert(old, f"{FORWARD} --file Large", is_piped) == (0, [], "repack: converted 12,108,403 records\n", new)
    assert convert(new, f"{BACK} --file Large", is_piped)[::3] == (0, old)
    assert convert(damaged, f"{FORWARD} --file Large", is_piped) == (1, [
        "tiles[9000000] at offset 18000020: padding has 0x01 in byte 1",
        f"before enemies at offset {gap}: padding has 0xcd in byte 0",
        f"enemies[2001399] at offset {doors - 6}: gold is 65536, but heron holds only 0 to 65535",
        f"doors[99999] at offset {len(old) - 2}: lock is 8, but heron holds only -8 to 7",
    ], "repack: nothing was saved: 2 values don't fit; nonzero padding in 1 record and 1 gap\n", b"before")

# The longest array is larger than a batch, and its last element can be found.
samples = [rng.randrange(65536) for _ in range(2 * 65536)]
old = b"LV\2\0\0\0" + b"".join(sample.to_bytes(2, "big") for sample in samples)
new = b"LV\2\0\0\0\0\0" + b"".join(sample.to_bytes(4, "little") for sample in samples)
assert convert(old, f"{FORWARD} --file Sound")[::3] == (0, new)
assert convert(new[:-4] + b"\0\0\1\0", f"{BACK} --file Sound", is_piped=True)[:2] == (
    1, ["blobs[1] at offset 262152: samples[65535] is 65536, but kestrel holds only 0 to 65535"]
)
