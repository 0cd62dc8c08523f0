#!/usr/bin/env python3
"""Times $PROGRAM on a made-up songbook, and on reading its strips back. The output that's timed
goes to /dev/null. The files, which take 5 GB unless you ask for fewer tunes, are left in the
current folder.

    PROGRAM=path/to/punchstrip load.py [TUNES]
"""
import os
import random
import subprocess
import sys
import time

NOTES = "C4 D4 E4 F4 F#4 G4 A4 Bb4 B4 C5 D5 E5 F5 F#5 G5 A5 Bb5 B5 C6 D6".split()
PROGRAM = os.environ["PROGRAM"]

rng = random.Random(1)
keys = "".join(rng.choices("x.", weights=[1, 6], k=1 << 22))


def make_stave():
    beats, bar = rng.randint(24, 64), rng.choice([6, 8])
    for note in rng.sample(NOTES, rng.randint(6, 14)):
        start = rng.getrandbits(21)
        row = keys[start:start + beats]
        yield f"{note} |{'|'.join([row[at:at + bar] for at in range(0, beats, bar)])}|\n"
    yield "\n"


def run(arguments, output):
    with open(output, "wb") as out:
        start = time.monotonic()
        subprocess.run([PROGRAM, *arguments], stdout=out, check=True)
        return time.monotonic() - start


with open("typed", "w") as typed:
    for number in range(int(sys.argv[1]) if len(sys.argv) > 1 else 240_000):
        typed.write(f"tune: Made-up tune No. {number + 1}\n")
        for _ in range(rng.randint(2, 10)):
            typed.writelines(make_stave())

run(["typed"], "strips")
for arguments in ["typed"], ["--back", "strips"]:
    print(f"{' '.join(arguments)}: {min(run(arguments, os.devnull) for _ in range(3)):.3f} s")

run(["--back", "strips"], "recovered")
with subprocess.Popen([PROGRAM, "recovered"], stdout=subprocess.PIPE) as again:
    subprocess.run(["cmp", "strips", "-"], stdin=again.stdout, check=True)
