#!/usr/bin/env python3
"""Builds the program, and checks in its machine code that the transpose is vector instructions,
both when punching and for --back. No other test would notice if it weren't, since scalar code gives
the same strip and still takes less than a second."""
import os
import platform
import re
import subprocess
import sys

CALLERS = {"add_page", "store_segment"}

# Each copy that every caller has to have, and the bytes in its vectors.
COPIES = {"SSE": 16, "AVX2": 32}
REGISTER_SIZES = {"xmm": 16, "ymm": 32, "zmm": 64}

# The 32 tiles are 256 bytes. Three rounds of swaps take 12 to 20 instructions for each vector of
# them, with its loads and copies. Taking a tile or a byte at a time would need far more, or a loop.
TILE_BYTES = 256
MAX_STEPS_PER_VECTOR = 32

if platform.machine() not in ("x86_64", "AMD64"):
    with open(os.environ["SKIP_FILE"], "w") as reason:
        reason.write("it only reads x86-64's instructions\n")
    sys.exit(0)


def transposes_in(listing):
    """Returns the instructions that came from tiles.stet, by their copy and their caller."""
    found = {}
    copy = caller = source = None
    for line in listing.splitlines():
        if heading := re.match(r"transposed \(.*, (\S+) copy", line):
            copy, caller = heading[1], None
        elif heading := re.match(r"In (\S+):$", line):
            caller = heading[1]
        elif code := re.match(r" *(?:L\d+: | {7})([a-z].*?)(?: +(\w+\.stet):\d+.*)?$", line):
            source = code[2] or source  # It's only named where it changes.
            if source == "tiles.stet":
                found.setdefault((copy, caller), []).append(code[1])
    return found


def vector_size(instruction):
    return max((size for name, size in REGISTER_SIZES.items() if name in instruction), default=0)


def stet(*arguments):
    project = os.path.dirname(os.path.dirname(os.path.abspath(__file__)))
    return subprocess.run(["stet", *arguments], cwd=project, stdout=subprocess.PIPE, text=True,
                          check=True).stdout


# $PROGRAM won't do, since it's only optimized under --thorough.
program = os.path.abspath("punchstrip")
stet("build", "-o", program)
transposes = transposes_in(stet("asm", "transposed", program, "-v"))
missing = {(copy, caller) for copy in COPIES for caller in CALLERS} - transposes.keys()
assert not missing, f"there's no transpose in {missing}"

for (copy, caller), code in transposes.items():
    where = f"the {copy} copy of {caller}"
    size = COPIES.get(copy, 32)
    narrow = [instruction for instruction in code if vector_size(instruction) < size]
    assert not narrow, f"{where} has {len(narrow)} scalar or narrow instructions: {narrow[:5]}"
    assert len(code) <= MAX_STEPS_PER_VECTOR * TILE_BYTES // size, f"{where} takes {len(code)}"
    print(f"{where}: {len(code)} instructions, all on vectors")
