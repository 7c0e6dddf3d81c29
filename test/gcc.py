#!/usr/bin/env python3
"""Checks conversions against a real compiler, for the rules that gcc can be told to follow."""
import os
import random
import shutil
import subprocess
import sys
from pathlib import Path

from harness import command, run

if not shutil.which("gcc") or os.uname().machine != "x86_64":
    Path(os.environ["SKIP_FILE"]).write_text("it needs gcc for x86-64")
    sys.exit(0)

STRUCTS = 40
SMALL_STRUCTS = 15  # These are converted several to a lane.
PADDED_STRUCTS = 200  # These have unnamed members, many with a width of 0.

# The proofs trust the vector instructions that are built. This many records fill a whole tile and
# part of the next, even if each has one byte, so every lane is compared too.
RECORDS = 1500
BIG = "byte_order = big; bit_order = high_first;"
LITTLE = "byte_order = little; bit_order = low_first;"
UNITS = "word_bits = declared; straddle = no; max_align = 8;"
SHARED = UNITS + "share_words = yes;"
STREAM = "word_bits = 8; straddle = yes; max_align = 1;"

# Each platform's rules, and the attributes that mean the same to gcc.
PLATFORMS = {
    "big_units": (BIG + UNITS, 'ms_struct, scalar_storage_order("big-endian")'),
    "little_units": (LITTLE + UNITS, "ms_struct"),
    "big_shared": (BIG + SHARED, 'scalar_storage_order("big-endian")'),
    "little_shared": (LITTLE + SHARED, ""),
    "big_stream": (BIG + STREAM, 'packed, scalar_storage_order("big-endian")'),
    "little_stream": (LITTLE + STREAM, "packed"),
}
TYPES = {"char": 8, "short": 16, "int": 32, "long long": 64}
rng = random.Random(2)

# Even in a packed struct, gcc aligns a width of 0 to its type, which no stream of bytes does.
UNPACKED = [name for name, (_, attributes) in PLATFORMS.items() if "packed" not in attributes]


def random_padding():
    """Returns up to three unnamed members."""
    types = rng.choices(list(TYPES.items()), k=rng.choice([0, 0, 1, 1, 2, 3]))
    return "".join(f"{name} : {rng.choice([0, rng.randint(1, bits)])}; " for name, bits in types)


def random_struct(most_members, padding=lambda: ""):
    """Returns a struct's members, and C statements that give a random value to each."""
    members, assignments = padding(), ""
    for index in range(rng.randint(1, most_members)):
        name, type_bits = rng.choice(list(TYPES.items()))
        sign = rng.choice(["signed", "unsigned"])
        width = f": {rng.randint(1, type_bits)}" if rng.random() < 0.8 else ""
        members += f"{sign} {name} f{index} {width}; {padding()}"
        assignments += f"record.f{index} = noise(); "
    return members, assignments


structs = [(*random_struct(12), PLATFORMS) for _ in range(STRUCTS)]
structs += [(*random_struct(2), PLATFORMS) for _ in range(SMALL_STRUCTS)]
structs += [(*random_struct(4, random_padding), UNPACKED) for _ in range(PADDED_STRUCTS)]

description = "".join(f"platform {name} {{ {rules} }}\n" for name, (rules, _) in PLATFORMS.items())
source = """#include <stdio.h>
static unsigned long long state;
static unsigned long long noise(void) {
    state = state * 6364136223846793005ull + 1442695040888963407ull;
    return state ^ state >> 32;
}
int main(void) {
"""
for number, (members, assignments, platforms) in enumerate(structs):
    description += f"struct S{number} {{ {members} }};\n"
    for name in platforms:
        _, attributes = PLATFORMS[name]
        source += f"""{{
            static struct __attribute__(({attributes})) {{ {members} }} record;
            state = {number};
            FILE *file = fopen("{name}.{number}", "wb");
            for (int n = 0; n < {RECORDS}; n++) {{
                {assignments}
                fwrite(&record, sizeof record, 1, file);
            }}
            fclose(file);
        }}\n"""

Path("d.bits").write_text(description)
Path("structs.c").write_text(source + "}\n")
subprocess.run(["gcc", "-w", "structs.c", "-o", "structs"], check=True)
subprocess.run(["./structs"], check=True)

for number, (members, _, platforms) in enumerate(structs):
    for old in platforms:
        new = rng.choice([name for name in platforms if name != old])
        arguments = command(f"--record S{number} --from {old} --to {new}", input=f"{old}.{number}")
        result = run(arguments)
        assert result.returncode == 0, (arguments, members, result.stderr)
        assert Path("out").read_bytes() == Path(f"{new}.{number}").read_bytes(), (arguments, members)
