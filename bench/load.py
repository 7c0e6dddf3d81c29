"""Makes a whole game's worth of records in a folder, and times builds of repack on it.

The game has 235 million records of three kinds (1.2 GB), in 30 files. One file of each kind has
nonzero padding, and one file has values that don't fit. Each is converted, and what's saved is
converted back.

    python3 bench/load.py FOLDER PROGRAM...

The folder needs about 6 GB. The programs take turns, and all that they write has to agree.
"""
import hashlib
import os
import random
import statistics
import subprocess
import sys
import time
from collections import Counter, namedtuple
from pathlib import Path

ROUNDS = int(os.environ.get("ROUNDS", 5))
FILES_OF_EACH = 10
PLATFORMS = """
platform old { byte_order = big; bit_order = high_first; word_bits = 16; straddle = yes; max_align = 2; }
platform new { byte_order = little; bit_order = low_first; word_bits = 32; straddle = no; max_align = 4; }
platform new16 { byte_order = little; bit_order = low_first; word_bits = 16; straddle = no; max_align = 2; }
"""
rng = random.Random(5)

Field = namedtuple("Field", "is_signed width new_width is_member", defaults=[False])


def random_field(index):
    is_signed = index % 3 == 0
    if index % 12 == 7:
        bits = rng.choice([8, 16, 16, 32])
        return Field(is_signed, bits, bits, True)
    width = rng.randint(1, 13)
    return Field(is_signed, width, max(1, width + rng.choice([0] * 6 + [-2, -1, 2, 3])))


# Each kind's number of records, its platform on the new console, and its fields.
KINDS = {
    "Tile": (200_000_000, "new16", [Field(False, 9, 9), Field(True, 3, 4), Field(False, 2, 2)]),
    "Enemy": (30_000_000, "new", [
        Field(False, 6, 6), Field(True, 13, 13), Field(True, 13, 13), Field(False, 1, 1),
        Field(False, 10, 8), Field(True, 5, 7), Field(False, 3, 3), Field(False, 16, 16, True),
        Field(False, 7, 7), Field(True, 9, 9), Field(False, 4, 6), Field(False, 7, 7),
    ]),
    "Actor": (5_000_000, "new", [random_field(index) for index in range(80)]),
}


def declare(index, field, platform):
    sign = "s" if field.is_signed else "u"
    if field.is_member:
        return f"{sign}{field.width} f{index};"
    return f"{sign}16 f{index} : {field.width} on {platform} {sign}16 : {field.new_width};"


def pack(fields, padding=0, misfit=None):
    """Returns a random record for the old console, on which it's one stream of bits."""
    bits = mask = size = 0
    for index, field in enumerate(fields):
        narrowest = min(field.width, field.new_width)
        value = rng.getrandbits(narrowest) - (field.is_signed << narrowest - 1)
        if index == misfit:
            value = 1 << field.width - 1
        follows_member = index > 0 and fields[index - 1].is_member
        alignment = min(field.width, 16) if field.is_member else 16 if follows_member else 1
        if field.is_member and not follows_member:
            alignment = 16
        step = -size % alignment + field.width
        bits = bits << step | value % (1 << field.width)
        mask = mask << step | (1 << field.width) - 1
        size += step
    spare = -size % 16
    length = (size + spare) // 8
    stray = int.from_bytes(bytes([padding]) * length, "big") & ~(mask << spare)
    return (bits << spare | stray).to_bytes(length, "big")


def write_records(path, records, count):
    if not path.exists():
        path.write_bytes((b"".join(records) * (count // len(records) + 1))[: count * len(records[0])])


def make(folder):
    """Writes the files, and returns a job for each: its group, name, kind and exit code."""
    jobs, description = [], PLATFORMS
    for kind, (count, platform, fields) in KINDS.items():
        members = "\n".join(declare(index, field, platform) for index, field in enumerate(fields))
        description += f"struct {kind} {{\n{members}\n}}\n"
        clean = [pack(fields) for _ in range(10_007)]
        for number in range(FILES_OF_EACH):
            group, records, code = kind, clean, 0
            if number == 0:
                group, records, code = f"{kind} 0xcd", [pack(fields, 0xCD) for _ in clean], 3
            elif number == 1 and kind == "Enemy":
                records = [pack(fields, misfit=4 if n % 1000 == 999 else None) for n in range(10_000)]
                group, code = "Enemy misfit", 1
            write_records(folder / f"{kind}{number}", records, count // FILES_OF_EACH)
            jobs.append((group, f"{kind}{number}", kind, code))
    (folder / "game.bits").write_text(description)
    return jobs


def run(program, folder, jobs):
    """Converts every file there and back, and returns each group's seconds."""
    for path in folder.glob("out.*"):
        path.unlink()
    os.sync()
    seconds = Counter()
    for group, name, kind, code in jobs:
        new = KINDS[kind][1]
        trips = [(group, name, f"out.{name}.new", "old", new, code)]
        if code != 1:
            trips.append((f"{kind} back", f"out.{name}.new", f"out.{name}.back", new, "old", 0))
        for label, source, target, old, new, expected in trips:
            command = f"convert game.bits {source} {target} --record {kind} --from {old} --to {new}"
            with open(folder / f"{target}.findings", "wb") as findings:
                start = time.perf_counter()
                result = subprocess.run(
                    [program, *command.split()], cwd=folder, stdout=findings, stderr=subprocess.PIPE
                )
                seconds[label] += time.perf_counter() - start
            assert result.returncode == expected, (command, result)
    seconds["total"] = seconds.total()
    return seconds


def digest(folder):
    total = hashlib.sha1()
    for path in sorted(folder.glob("out.*")):
        with open(path, "rb") as file:
            total.update(path.name.encode() + hashlib.file_digest(file, "sha1").digest())
    return total.digest()


folder, programs = Path(sys.argv[1]), [os.path.abspath(name) for name in sys.argv[2:]]
folder.mkdir(exist_ok=True)
jobs = make(folder)
times, digests = {program: [] for program in programs}, set()
for number in range(ROUNDS):
    for program in programs:
        times[program].append(run(program, folder, jobs))
        if number == 0:
            digests.add(digest(folder))
assert len(digests) == 1, "the programs wrote different things"

print("median seconds", *(f"{Path(program).name:>10}" for program in programs))
for label in times[programs[0]][0]:
    medians = (statistics.median(seconds[label] for seconds in times[p]) for p in programs)
    print(f"{label:14}", *(f"{median:10.3f}" for median in medians))
