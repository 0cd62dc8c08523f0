#!/usr/bin/env python3
"""Runs a few million beats, with each note's marks shared out among several rows, through the built
program, $PROGRAM. The strips have to be those of the same melodies typed with one row for each
note, which songbook.py and shifted.py check."""
import random

from common import NOTES, check_output, check_refused, save_output, write

rng = random.Random(2)


def make_stave(beats):
    """Returns a stave typed with one row for each note, and then with several."""
    whole, shared = [], []
    bars = rng.choice([[8], [3, 4, 7]])
    for note in rng.sample(NOTES, rng.randint(1, 8)):
        keys = "".join(rng.choices("x..", k=beats))
        whole.append(f"{note} {keys}\n")
        count = rng.randint(1, 4)
        owners = rng.choices(range(count), k=beats)
        for row in range(count):
            own = "".join(key if owner == row else "." for key, owner in zip(keys, owners))
            bar = rng.choice(bars)
            shared.append(f"{note} |{'|'.join(own[at:at + bar] for at in range(0, beats, bar))}|\n")
    rng.shuffle(shared)
    return "".join(whole), "".join(shared)


def check(whole, shared):
    write("whole", whole)
    write("shared", shared)
    save_output('"$PROGRAM" whole', "expected")
    for command in ['"$PROGRAM" shared', 'cat shared | "$PROGRAM"', '"$PROGRAM" --fit shared']:
        check_output(command, "expected")


def repeat(line, first_line, beat):
    return (line, 1, f"line {first_line} already has this note at beat {beat:,}"
                     " (a blank line starts a new stave)")


staves = [make_stave(beats) for beats in range(5, 156)]
tunes = [rng.choices(staves, k=3) for _ in range(13_000)]
whole, shared = ("".join("tune:\n" + "\n".join(stave[way] for stave in tune) for tune in tunes)
                 for way in (0, 1))
check(whole, shared)
lines = shared.count("\n")
check_refused(f"{shared}\nG4 .x\nG4 xx\n{shared}", [repeat(lines + 3, lines + 2, 2)])

# One long stave.
shared = "".join(f"G4 {bar * 1_000_000}\n" for bar in ["..x|", "x..", ".|x ."])
check(f"G4 {'x' * 3_000_000}\n", shared)
check_refused(f"{shared}G4 {'.' * 2_999_998}xx\n", [repeat(4, 3, 2_999_999)])

# One tall stave, where no row or report has time to look through all the rows before it.
shared = "G4 ..\n" * 250_000 + "G4 .x\n" + "G4 ..\n" * 250_000
check("G4 .x\n", shared)
check_refused(shared + "G4 .x\n" * 100_000,
              [repeat(line, 250_001, 2) for line in range(500_002, 600_002)])
