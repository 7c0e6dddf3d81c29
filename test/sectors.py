#!/usr/bin/env python3
"""Runs the built program on levels that end in filler: through pipes, with the largest sectors, and
with millions of records."""
from pathlib import Path

from harness import EXAMPLES, FORWARD, convert, convert_every_way

WHOLE = (EXAMPLES / "whole.bits").read_text()
COUNTED, UNCOUNTED = f"{FORWARD} --file Counted", f"{FORWARD} --file Uncounted"
OLD_ENEMY, NEW_ENEMY = bytes.fromhex("1f7e00000164"), bytes.fromhex("c3ef000064010000")


def describe(old_sector, new_sector):
    text = WHOLE.replace("max_align = 2;", f"max_align = 2; sector_bytes = {old_sector};")
    text = text.replace("max_align = 4;", f"max_align = 4; sector_bytes = {new_sector};")
    Path("d.bits").write_text(text + """
    struct Count { u32 enemies; };
    file Counted { Count head; Enemy enemies[head.enemies]; };
    file Uncounted { Count head; Enemy enemies[]; };
    """)


def level(count):
    """Returns it for both consoles, with no filler."""
    return count.to_bytes(4, "big") + OLD_ENEMY * count, count.to_bytes(4, "little") + NEW_ENEMY * count


describe(16, 20)
old, new = level(1)
finding = "after enemies at offset 10: padding has 0x41 in byte 0, 0x7f in byte 5"
assert convert_every_way(old + b"A\0\0\0\0\x7f", COUNTED) == (
    3, [finding], "repack: converted 2 records; nonzero padding in 1 gap\n", new + bytes(8)
)

# Wherever the filler is cut, or however far the input goes on, the message names the last part. Only
# a pipe lists the filler, once it has all of it.
for size in [*range(10, 16), 17, 32]:
    data = (old + b"A\0\0\0\0\x7f" + bytes(16))[:size]
    code, lines, summary, out = convert(data, COUNTED, is_piped=True)
    assert (code, lines, out) == (2, [finding] * (size > 16), b"before") and "after enemies" in summary
    assert convert(data, COUNTED) == (2, [], summary, b"before")

# With no count, a part has all the whole records, and what remains has to be just the filler.
describe(4, 8)
for size in range(4, 30):
    count, spare = divmod(size - 4, 6)
    old, new = level(count)
    code, lines, summary, out = convert_every_way(old + bytes(spare), UNCOUNTED)
    if size % 4 == 0 and spare < 4:
        assert (code, lines, out) == (0, [], new + bytes(4)), size
    else:
        assert (code, lines, out) == (2, [], b"before") and "enemies" in summary, size

# If a sector is larger than its record, such a part is refused, whatever the input holds.
for old_sector, new_sector in [(1, 20), (7, 1)]:
    describe(old_sector, new_sector)
    for data in [b"", level(1)[0], b"A" * 28]:
        code, lines, summary, out = convert_every_way(data, UNCOUNTED)
        assert (code, lines, out) == (2, [], b"before") and "give enemies a count" in summary

# The largest filler has one line, however many of its bytes are set.
describe(65536, 65536)
old, new = level(0)
strays = ", ".join(f"0xcd in byte {at}" for at in range(65532))
code, lines, _, out = convert_every_way(old + b"\xcd" * 65532, COUNTED)
assert (code, lines, out) == (3, [f"after enemies at offset 4: padding has {strays}"], new + bytes(65532))

# The filler is found after a table that's read on two cores, or in many batches.
old, new = level(3_000_001)
for options, old_sector, new_sector in [(COUNTED, 2048, 32), (UNCOUNTED, 4, 8)]:
    describe(old_sector, new_sector)
    filler = -len(old) % old_sector
    code, lines, _, out = convert_every_way(old + bytes(filler - 1) + b"\1", options)
    assert lines == [f"after enemies at offset {len(old)}: padding has 0x01 in byte {filler - 1}"]
    assert (code, out) == (3, new + bytes(-len(new) % new_sector))
