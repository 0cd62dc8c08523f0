#!/usr/bin/env python3
"""Runs a few million beats that are typed in other keys through the built program, $PROGRAM, as a
songbook and as one tune. Apart from their shift lines, the strips have to be those of the same
melodies typed in the box's own notes, which songbook.py checks."""
import random

from common import check_output, save_output

SCALE = "C C# D Eb E F F# G Ab A Bb B".split()
BOX = [48, 50, 52, 53, 54, 55, 57, 58, 59, 60, 62, 64, 65, 66, 67, 69, 70, 71, 72, 74]

rng = random.Random(36)


def make_stave(beats, notes):
    """Returns the keys of some rows, by the pitch that the box plays."""
    return {pitch: "".join(rng.choices("x..", k=beats)) for pitch in rng.sample(BOX, notes)}


def fitted(pitches):
    """Every tune here can be played in some key."""
    shifts = [shift for shift in range(-36, 37) if all(pitch + shift in BOX for pitch in pitches)]
    return min(shifts, key=lambda shift: (abs(shift), -shift))


def rows(staves, up):
    for stave in staves:
        for pitch, keys in stave.items():
            yield f"{SCALE[(pitch + up) % 12]}{(pitch + up) // 12} |{keys}|\n"
        yield "\n"


def check(tunes):
    """Each tune comes with how far above the box it's typed."""
    shifts = []
    with open("own", "w") as own, open("bare", "w") as bare, open("lined", "w") as lined:
        for number, (up, staves) in enumerate(tunes):
            shift = fitted({pitch + up for stave in staves for pitch in stave})
            shifts.append(shift)
            title = f"tune: {number}\n"
            typed = "".join(rows(staves, up))
            own.writelines([title, *rows(staves, up + shift)])
            bare.writelines([title, typed])
            lined.writelines([title, f"shift: {shift if number % 2 else 'fit'}\n", typed])

    save_output('"$PROGRAM" own', "strip")
    with open("strip") as strip, open("expected", "w") as expected:
        for line in strip:
            expected.write(line)
            if line.startswith("tune:") and (shift := shifts[int(line[5:])]):
                expected.write(f"shift: {shift:+}\n")

    for command in ['"$PROGRAM" lined', 'cat lined | "$PROGRAM"', '"$PROGRAM" --fit bare',
                    'cat bare | "$PROGRAM" --fit', '"$PROGRAM" --back expected | "$PROGRAM"']:
        check_output(command, "expected")


staves = [make_stave(beats, rng.randint(1, 6)) for beats in range(5, 156)]
check((rng.randint(-36, 36), rng.choices(staves, k=3)) for _ in range(13_000))

# This tune fits as it's typed, until its very last stave.
opening = {48: "x..x" * 4, 52: ".x.." * 4, 55: "..x." * 4}
check([(2, [opening] * 190_000 + [make_stave(3, 20)])])
