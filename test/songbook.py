#!/usr/bin/env python3
"""Runs made-up songbooks of a few million beats through the built program, $PROGRAM, and compares
all that it prints with strips that were made here by moving one mark at a time. Then it
reads the strips back, and punches the recovered tunes again."""
import os
import random
import subprocess
import time

NOTES = "C4 D4 E4 F4 F#4 G4 A4 Bb4 B4 C5 D5 E5 F5 F#5 G5 A5 Bb5 B5 C6 D6".split()
HEADING = """\
  C D E F F G A B B C D E F F G A B B C D
          #     b           #     b
  4 4 4 4 4 4 4 4 4 5 5 5 5 5 5 5 5 5 6 6
+-------------- this end in --------------+
"""
MAX_SECONDS = 10

rng = random.Random(20)


def make_stave(beats):
    """Returns the typed rows of a stave, by note, and the strip's line for each of its beats."""
    bar = rng.choice([3, 4, 6, 8, beats])
    rows = {}
    cells = [["."] * len(NOTES) for _ in range(beats)]
    for tooth, note in enumerate(NOTES):
        marks = "".join(rng.choices("x.", weights=[1, 7], k=beats))
        rows[note] = "|" + "|".join(marks[at:at + bar] for at in range(0, beats, bar)) + "|"
        for beat, mark in enumerate(marks):
            if mark == "x":
                cells[beat][tooth] = "O"
    return rows, [" ".join(line) for line in cells]


def write_tune(typed, strip, title, staves):
    typed.write(f"tune: {title}\n")
    lines = []
    for rows, stave_lines in staves:
        typed.writelines(f"{note} {row}\n" for note, row in rows.items())
        typed.write("\n")
        lines += stave_lines

    holes = sum(line.count("O") for line in lines)
    if strip.tell() > 0:
        strip.write("\n")
    strip.write(f"tune: {title}\n{HEADING}")
    strip.writelines(f"| {line} | {number}\n" for number, line in enumerate(lines, 1))
    strip.write(f"+{'-' * 41}+\n{len(lines):,} beats, {holes:,} holes\n")


def run(arguments, output):
    with open(output, "wb") as out:
        start = time.monotonic()
        subprocess.run([os.environ["PROGRAM"], *arguments], stdout=out, check=True)
        seconds = time.monotonic() - start
    print(f"{' '.join(arguments)}: {seconds:.2f} s")
    assert seconds < MAX_SECONDS


def check(name, tunes):
    with open(name, "w") as typed, open("expected", "w") as strip:
        for number, staves in enumerate(tunes, 1):
            write_tune(typed, strip, f"No. {number}", staves)

    run([name], "strip")
    subprocess.run(["cmp", "expected", "strip"], check=True)
    run(["--back", "strip"], "recovered")
    run(["recovered"], "strip")
    subprocess.run(["cmp", "expected", "strip"], check=True)


def check_refused(lines, places, message):
    with open("wrong", "w") as typed:
        typed.writelines(lines)
    for source, command in [("wrong", '"$PROGRAM" wrong'), ("wrong", '"$PROGRAM" --fit wrong'),
                            ("<stdin>", 'cat wrong | "$PROGRAM"')]:
        refused = subprocess.run(command, shell=True, capture_output=True, text=True)
        assert (refused.returncode, refused.stdout) == (1, "")
        assert refused.stderr == "".join(
            f"{source}:{line}:{column}: {message}\n" for line, column in places)


# Staves of every size put the start and end of a tune at every place in a tile.
staves = [make_stave(beats) for beats in range(5, 156)]
check("many-tunes", (rng.choices(staves, k=5) for _ in range(10_000)))

# A large file is read in pieces on several cores, and a mistake still has to get its own line.
with open("many-tunes") as typed:
    lines = typed.readlines()
wrong = sorted(rng.sample([at for at, line in enumerate(lines) if line.startswith("E4 ")], 50))
for at in wrong:
    lines[at] = "Eb4" + lines[at][2:]
with open("wrong", "w") as typed:
    typed.writelines(lines)
refused = subprocess.run([os.environ["PROGRAM"], "wrong"], capture_output=True, text=True)
assert (refused.returncode, refused.stdout) == (1, "")
assert refused.stderr == "".join(
    f"wrong:{at + 1}:1: the box can't play Eb4 (nearest: D4 or E4)\n" for at in wrong)

# So does a carriage return that hides a row, wherever it is in a file or a pipe.
hidden = sorted({1, len(lines) - 2, *wrong})
with open("many-tunes") as typed:
    lines = typed.readlines()
for at in hidden:
    lines[at] = "# chorus\r" + lines[at]
check_refused(lines, [(at + 1, 9) for at in hidden],
              "a carriage return has to have a line feed straight after it")

# So does a blank bar, in one row or lined up in all the rows of a stave.
with open("many-tunes") as typed:
    lines = typed.readlines()
blank = {1, len(lines) - 2, *wrong[::2]}
for at in wrong[1::2]:
    first_row = at - NOTES.index("E4")
    blank.update(range(first_row, first_row + len(NOTES)))
check_refused(
    [line[:-1] + "  |\n" if at in blank else line for at, line in enumerate(lines)],
    [(at + 1, len(lines[at]) - 1) for at in sorted(blank)],
    "this bar has no beats (type . for each rest)")

# So does a form feed before a row.
check_refused(
    [" \f" + line if at in hidden else line for at, line in enumerate(lines)],
    [(at + 1, 2) for at in hidden],
    "a form feed can't come before a row or a comment")

# Byte-order marks change nothing, whether they start each tune or every line.
for start in "tune:", "":
    for name, arguments, expected in ("many-tunes", [], "strip"), ("strip", ["--back"], "recovered"):
        with open(name) as unmarked, open("marked", "w", encoding="utf-8") as marked:
            marked.writelines("\ufeff" + line if line.startswith(start) else line for line in unmarked)
        run([*arguments, "marked"], "output")
        subprocess.run(["cmp", expected, "output"], check=True)

rows, lines = make_stave(1001)
check("one-long-stave", [[({note: row * 3001 for note, row in rows.items()}, lines * 3001)]])
