#!/usr/bin/env python3
"""Cuts levels and plain records at chosen and drawn places, and pipes them into the built program. It
has to list just the findings of the whole records and gaps, and then refuse the input as it would a file."""
import random
from pathlib import Path

from harness import EXAMPLES, FORWARD, convert

PLATFORMS = """
platform old { byte_order = big; bit_order = high_first; word_bits = 8; straddle = no; max_align = 4; sector_bytes = %d; }
platform new { byte_order = little; bit_order = low_first; word_bits = 8; straddle = no; max_align = 4; }
"""
rng = random.Random(3)


class Input:
    """`findings` has each line, with the offset at which its record or gap ends."""

    def __init__(self):
        self.data, self.findings, self.edges = bytearray(), [], []

    def add(self, place, data, problems):
        start = len(self.data)
        self.data += data
        self.findings += [(len(self.data), f"{place} at offset {start}: {problem}") for problem in problems]
        self.edges.append(len(self.data))

    def add_gap(self, place, multiple):
        size = -len(self.data) % multiple
        if size:
            self.add(place, b"\xcd".ljust(size, b"\0"), ["padding has 0xcd in byte 0"])

    def add_records(self, name, size, count):
        for number in range(count):
            gold, stray = rng.choice([7, 70000]), rng.randrange(2)
            problems = ["gold is 70000, but new holds only 0 to 65535"] * (gold == 70000)
            problems += ["padding has 0x01 in byte 4"] * stray
            self.add(f"{name}[{number}]", (gold.to_bytes(4, "big") + bytes([stray])).ljust(size, b"\0"), problems)


def draw_table(name):
    """Returns a struct, its size and a count. A batch is 64 KB or 64 records, whichever is more."""
    size, most = rng.choice([(8, 5), (8, 20_000), (12, 200), (1000, 200), (4096, 140)])
    struct = f"struct {name} {{ u32 gold on new u16; u8 : 8; u8 map[{size - 5}]; }};"
    return struct, size, rng.choice([1, 1 + rng.randrange(most)])


def draw_records():
    struct, size, count = draw_table("R")
    made = Input()
    made.add_records("R", size, count)
    return PLATFORMS % 1 + struct, made, "--from old --to new --record R", lambda cut: cut % size == 0


def draw_level():
    made, text, block = Input(), "struct Byte { u8 value; };", ""
    for index in range(rng.randrange(1, 4)):
        struct, size, count = draw_table(f"R{index}")
        made.add(f"byte{index}[0]", b"\1", [])
        made.add_gap(f"before part{index}", 4)
        start = len(made.data)
        made.add_records(f"part{index}", size, count)
        brackets = "" if count == 1 else f"[{count}]"
        text, earlier = text + struct, block + f"Byte byte{index}; R{index} part{index}"
        block = f"{earlier}{brackets} aligned;"
    takes_rest = rng.randrange(2) == 0
    sector = rng.choice([1, 7, 8] if takes_rest else [1, 7, 2048])
    made.add_gap(f"after part{index}", sector)
    if takes_rest:
        block = f"{earlier}[] aligned;"

    def looks_whole(cut):
        return takes_rest and cut >= start and cut % sector == 0 and (cut - start) % size < sector

    return f"{PLATFORMS % sector}{text} file F {{ {block} }};", made, "--from old --to new --file F", looks_whole


# A pipe that ends inside a record still has the findings of the whole ones, large or small.
Path("d.bits").write_text((EXAMPLES / "level.bits").read_text() + """
struct A { u32 gold on heron u16; u8 map[65532]; };
struct Door { u8 key; s8 lock on heron s8 : 4; };
""")
gold = "gold is 1094795585, but heron holds only 0 to 65535"
lock = "but heron holds only -8 to 7"
for record, data, findings in [
    ("A", b"A" * 4_000_000, [f"A[{number}] at offset {number * 65536}: {gold}" for number in range(61)]),
    ("Door", b"\3\x08\4\7\5\x09\6", [f"Door[0] at offset 0: lock is 8, {lock}", f"Door[2] at offset 4: lock is 9, {lock}"]),
]:
    for is_piped, listed in [(True, findings), (False, [])]:
        code, lines, summary, saved = convert(data, f"{FORWARD} --record {record}", is_piped, before=None)
        assert (code, lines, saved) == (2, listed, None), (record, summary)
        assert f"the input's size, {len(data)}, isn't a multiple" in summary, summary

# Wherever a level is cut, the message names the part. Only a pipe lists the findings before that.
Path("d.bits").write_text((EXAMPLES / "whole.bits").read_text())
LEVEL = f"{FORWARD} --file Level"
trouble = (EXAMPLES / "whole_trouble.bin").read_bytes()
findings = convert(trouble, LEVEL).findings
for size in [*range(22), 23, 25]:
    part = "head" if size < 5 else "tiles" if size < 9 else "enemies" if size < 22 else "doors"
    code, lines, summary, out = convert(trouble[:size], LEVEL, is_piped=True)
    assert (code, out) == (2, b"before") and f"before {part} does" in summary, (size, summary)
    assert lines == findings[: (size >= 9) + (size >= 10) + (size >= 22)], (size, lines)
    assert convert(trouble[:size], LEVEL) == (2, [], summary, b"before")

# A pipe's findings are also listed up to a negative term, a cut in its filler, or bytes left over.
DOORS = """
platform old { byte_order = big; bit_order = high_first; word_bits = 16; straddle = yes; max_align = 2; sector_bytes = %d; }
platform new { byte_order = little; bit_order = low_first; word_bits = 32; straddle = no; max_align = 4; }
struct Header { u16 lit : 1; s16 door_count : 4; };
struct Door { u8 key; s8 lock on new s8 : 4; };
file Level { Header head; Door doors[head.door_count]; };
"""
misfit = "doors[0] at offset 2: lock is 8, but new holds only -8 to 7"
for sector, data, findings, message in [
    (1, "7801 0308", ["head[0] at offset 0: padding has 0x01 in byte 1"],
     "the count of doors has a negative term: head.door_count is -1"),
    (8, "0800 0308 410000", [misfit], "the input ends before the filler after doors does: its size is 7"),
    (8, "0800 0308 41000000 42", [misfit, "after doors at offset 4: padding has 0x41 in byte 0"],
     "the input has bytes left over after doors, from offset 8"),
]:
    Path("d.bits").write_text(DOORS % sector)
    for is_piped, listed in [(True, findings), (False, [])]:
        outcome = convert(bytes.fromhex(data), "--from old --to new --file Level", is_piped, before=None)
        assert outcome == (2, listed, f"repack: {message}\n", None), outcome

# Drawn inputs are cut anywhere, and on and beside the edges of their records and gaps.
for draw in [draw_records, draw_level, draw_level] * 20:
    description, made, options, looks_whole = draw()
    Path("d.bits").write_text(description)
    edges = [rng.choice(made.edges), rng.choice(made.edges[:70]), rng.choice(made.edges[-3:])]
    for cut in [rng.randrange(len(made.data)), *(edge + rng.randrange(-1, 2) for edge in edges)]:
        if not 0 < cut < len(made.data) or looks_whole(cut):
            continue
        code, lines, refusal, saved = convert(made.data[:cut], options)
        assert (code, lines, saved) == (2, [], b"before"), (description, cut, refusal)
        expected = [line for end, line in made.findings if end <= cut]
        piped = convert(made.data[:cut], options, is_piped=True)
        assert piped == (2, expected, refusal, b"before"), (description, cut, len(piped.findings), piped.summary)
