#!/usr/bin/env python3
"""Runs made-up songbooks of a few million beats through the built program, $PROGRAM, and compares
all that it prints with strips that were made here by moving one mark at a time. Then it
reads the strips back, and punches the recovered tunes again."""
import random

from common import NOTES, check_output, check_refused, read_lines, save_output, write

HEADING = """\
  C D E F F G A B B C D E F F G A B B C D
          #     b           #     b
  4 4 4 4 4 4 4 4 4 5 5 5 5 5 5 5 5 5 6 6
+-------------- this end in --------------+
"""

rng = random.Random(20)


def make_stave(beats):
    """Returns the typed rows of a stave, by note, and the strip's line for each of its beats."""
    bar = rng.choice([3, 4, 6, 8, beats])
    rows = {}
    cells = [["."] * len(NOTES) for _ in range(beats)]
    for tooth, note in enumerate(NOTES):
        marks = "".join(rng.choices("x.", weights=[1, 7], k=beats))
        rows[note] = "|" + "|".join(marks[at:at + bar] for at in range(0, beats, bar)) + "|"
        for beat, mark in enumerate(marks):
            if mark == "x":
                cells[beat][tooth] = "O"
    return rows, [" ".join(line) for line in cells]


def write_tune(typed, strip, title, staves):
    typed.write(f"tune: {title}\n")
    lines = []
    for rows, stave_lines in staves:
        typed.writelines(f"{note} {row}\n" for note, row in rows.items())
        typed.write("\n")
        lines += stave_lines

    holes = sum(line.count("O") for line in lines)
    if strip.tell() > 0:
        strip.write("\n")
    strip.write(f"tune: {title}\n{HEADING}")
    strip.writelines(f"| {line} | {number}\n" for number, line in enumerate(lines, 1))
    strip.write(f"+{'-' * 41}+\n{len(lines):,} beats, {holes:,} holes\n")


def check_both_ways(tunes):
    """Leaves the songbook in the files "typed", "strips" and "recovered"."""
    with open("typed", "w") as typed, open("strips", "w") as strips:
        for number, staves in enumerate(tunes, 1):
            write_tune(typed, strips, f"No. {number}", staves)

    check_output('"$PROGRAM" typed', "strips")
    save_output('"$PROGRAM" --back strips', "recovered")
    check_output('"$PROGRAM" recovered', "strips")


def check_mistakes(lines, places, change, column_in, message):
    """Changes the lines at those places, and expects a report for each, at `column_in(line)`."""
    check_refused("".join(change(line) if at in places else line for at, line in enumerate(lines)),
                  [(at + 1, column_in(lines[at]), message) for at in sorted(places)])


def check_unplayable_notes(lines, e4_rows):
    check_mistakes(lines, set(e4_rows), lambda line: "Eb4" + line[2:], lambda _: 1,
                   "the box can't play Eb4 (nearest: D4 or E4)")


def check_carriage_returns(lines, rows):
    check_mistakes(lines, rows, lambda line: "# chorus\r" + line, lambda _: 9,
                   "a carriage return has to have a line feed straight after it")


def check_form_feeds(lines, rows):
    check_mistakes(lines, rows, lambda line: " \f" + line, lambda _: 2,
                   "a form feed can't come before a row or a comment")


def check_blank_bars(lines, rows):
    check_mistakes(lines, rows, lambda line: line[:-1] + "  |\n", lambda line: len(line) - 1,
                   "this bar has no beats (type . for each rest)")


def rows_of_staves(e4_rows):
    """Returns every row of the staves that these rows are in."""
    return {at - NOTES.index("E4") + tooth for at in e4_rows for tooth in range(len(NOTES))}


def check_reports(lines):
    """A large input is read in pieces on several cores, and each mistake still has to be reported
    at its own line."""
    all_e4_rows = [at for at, line in enumerate(lines) if line.startswith("E4 ")]
    e4_rows = sorted(rng.sample(all_e4_rows, 50))
    first_and_last = {1, len(lines) - 2}
    check_unplayable_notes(lines, e4_rows)
    check_carriage_returns(lines, {*first_and_last, *e4_rows})
    check_form_feeds(lines, {*first_and_last, *e4_rows})

    # Some blank bars are in one row, and some are lined up in all the rows of a stave.
    check_blank_bars(lines, {*first_and_last, *e4_rows[::2], *rows_of_staves(e4_rows[1::2])})


def check_byte_order_marks(lines, command, expected):
    """They change nothing, whether they start each tune or every line."""
    for start in "tune:", "":
        marked = ("\ufeff" + line if line.startswith(start) else line for line in lines)
        write("marked", "".join(marked))
        check_output(f"{command} marked", expected)


def check_many_tunes():
    # Staves of every size put the start and end of a tune at every place in a tile.
    staves = [make_stave(beats) for beats in range(5, 156)]
    check_both_ways(rng.choices(staves, k=5) for _ in range(10_000))

    lines = read_lines("typed")
    check_reports(lines)
    check_byte_order_marks(lines, '"$PROGRAM"', "strips")
    check_byte_order_marks(read_lines("strips"), '"$PROGRAM" --back', "recovered")


def check_one_long_stave():
    rows, lines = make_stave(1001)
    check_both_ways([[({note: row * 3001 for note, row in rows.items()}, lines * 3001)]])


check_many_tunes()
check_one_long_stave()
