# Notes

## Rules that must always hold
Each holds anywhere in a songbook of any size, from a file or a pipe, whether a tune is shifted, fitted or neither, and whether or not its bar lines line up.

1. Every mark that I type becomes exactly one hole, at its own beat, and at its own note after its tune's shift. No two marks share a hole.
2. There's never a hole that I didn't type, wherever my tune begins or ends in a tile.
3. My strip is the one that I'd get by moving the marks one at a time. So sharing a row's marks out among several rows for that note, in any order, doesn't change it.
4. Transposing the strip back with `--back` gives my melody at the pitches that I typed, and my title with its direction marks unchanged. Punching what it types gives the same strip.
5. If I type a note that the box can't play after its tune's shift, I'm told which one and where, as I typed it, and I get no strip.
6. All of a tune's marks move by the same number of semitones, the one on its strip. A shift never affects another tune.
7. If any shift in range makes every row playable, fitting finds one, and it never moves a tune that already fits.
8. Whatever my line endings are, a row that I typed is either punched or I'm told of a mistake.
9. I never get a strip from a row with a bar of only spaces or tabs, or from a row or a comment that's indented with a form feed.
10. Byte-order marks at the starts of lines never change a strip, a typed-out tune or the place of a report.
11. A few million beats take seconds at most, as a songbook or as one tune, however many rows a note has.
12. The tiles are transposed by vector instructions, many tiles together, in both directions.

## Other rules that a user would notice
SPEC.md and README.md give the rest.

### Rows
- Two spellings of a note, such as A#4 and Bb4, are one note. A note's letter may be in lower case.
- The bar lines of a stave's rows needn't line up.
- A row for a note that the box can't play is a mistake even if it has no marks.
- A row with no beats, a tune with no rows and input with no tunes are mistakes. A tune of nothing but rests isn't.

### Titles and shift lines
- Rows before any title, or under an empty one, are a tune called "Untitled".
- A title has to be UTF-8, with no tabs, no Unicode line breaks and no characters that change the direction of text, apart from the three marks that README.md lists. It's reported at the first character or byte at fault, by `--back` too.
- `shift:` and `fit` are in lower case. A number may have leading zeros, and `-0` is 0. The line may be indented as any other may, but anything except spaces and tabs around its value, even a carriage return, makes that a bad value.
- A refused shift line counts as a comment, so it starts no tune, doesn't make a later one the second, and doesn't keep `--fit` from its tune. It's reported once, for the first of these that applies: its value, coming after a row, or being the second.
- A line that's reported for not starting with a note counts as a row, so a shift line after it is too late.

### Unseen characters
- A carriage return with no line feed straight after it is a mistake even at the very end of typed tunes. It's reported at its own column, and so is a form feed in the indent of a row or a comment. Only a line's first of these is reported, and only if the line isn't refused for another mistake. The line still counts as the row, title, shift line, comment or blank line that it otherwise is.
- A line may start with any number of byte-order marks. They take no column, and don't start a tune or end a stave. A line with nothing else before its ending is blank, and marks that end the input aren't a line. Anywhere else, one is a character like any other.

### Reports
- Mistakes are reported in the order of their lines, and columns count bytes.
- Every row with a mistake is reported. Apart from an unplayable note, that's just the row's first mistake.
- A blank bar is reported at the first of its two bar lines, as a stray character there would be, so a row with several of either reports only the leftmost.
- A row that repeats a mark is reported at its note, with the first such beat and the first line that marked it. The row's other marks still count against later rows, but those of a row with an unplayable note, a stray character, a blank bar or the wrong number of beats don't.
- A file whose size or time changes while it's being read is refused with exit code 2.

### Strips and `--back`
- A tune's strip is one length of plain text, with no page breaks.
- `--back` takes strips only as they were printed, apart from their titles, the blank lines between them, byte-order marks that start lines, CR LF endings and a missing last line feed, and stops at the first line that differs. So a hole that's added by hand is refused unless the strip's count is changed too.
- `--back` doesn't recover comments, spellings, bar lines or staves. It types 64 beats to a stave and 8 to a bar.
