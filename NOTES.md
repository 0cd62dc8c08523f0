# Notes

## Open questions about the spec
None.

## Rules that must always hold
1. Every mark that I type becomes exactly one hole, at its own beat, and at its own note after its tune's shift. No two marks share a hole.
2. There's never a hole that I didn't type, wherever my tune begins or ends in a tile.
3. My strip is the one that I'd get by moving the marks one at a time.
4. Transposing the strip back gives my melody.
5. If I type a note that the box can't play after its tune's shift, I'm told which one and where, as I typed it, and I get no strip.
6. A few million beats take seconds at most, as a songbook or as one tune, shifted, fitted or neither, and however many rows a note has.
7. The tiles are transposed by vector instructions, many tiles together, in both directions.
8. Whatever my line endings are, a row that I typed is either punched or I'm told of a mistake. That's so anywhere in a songbook of any size, from a file or a pipe.
9. Byte-order marks at the starts of lines never change a strip, a typed-out tune or the place of a report.
10. All of a tune's marks move by the same number of semitones, the one on its strip. A shift never affects another tune.
11. If any shift in range makes every row playable, fitting finds one, and it never moves a tune that already fits. That's so anywhere in a songbook of any size, from a file or a pipe.
12. `--back` gives my melody at the pitches that I typed, and punching what it types gives the same strip.
13. Sharing a row's marks out among several rows for that note, in any order, doesn't change the strip. That's so whether or not the bar lines line up, anywhere in a songbook of any size.
14. I never get a strip from a row with a bar of only spaces or tabs. That's so lined up or not, shifted or fitted, anywhere in a songbook of any size.
15. Nor do I get one from a row or a comment that's indented with a form feed, in any of those cases.
16. A title that's accepted comes through punching and `--back` with its direction marks unchanged.

## Other rules that a user would notice
- A strip is plain text for a fixed-width font. There's no SVG or PDF.
- One mistake withholds every strip in the input.
- A row for a note that the box can't play is a mistake even if it has no marks.
- Two spellings of a note, such as A#4 and Bb4, are one note. A note's letter may be in lower case.
- A row that marks a beat which its note already has in that stave is reported at its note. The report gives the first such beat, counted from the start of the stave, and the first line that marked it. The row's other marks still count against later rows, but those of a row with an unplayable note, a stray character, a blank bar or the wrong number of beats don't.
- A blank bar is two bar lines with nothing but one or more spaces or tabs between them. It's reported at the first of the two, as a stray character there would be, so a row with several of either reports only the leftmost.
- Only the number of beats in a stave's rows has to agree. Their bar lines needn't line up.
- A comment takes a whole line, and doesn't end a stave, so that rows can be commented out.
- A form feed, a vertical tab or a Unicode line break doesn't end a line, and is accepted after a comment's `#`.
- A form feed in the indent of a row or a comment is reported as a lone carriage return there would be. If a line has both, only the first is reported. One on an otherwise blank line, or before a title or a shift line, is accepted.
- A refused shift line counts as a comment, so it starts no tune, doesn't make a later one the second, and doesn't keep `--fit` from its tune. It's reported once, for the first of these that applies: its value, coming after a row, or being the second.
- `shift:` and `fit` are in lower case. A number may have leading zeros, and `-0` is 0. The line may be indented as any other may, but anything except spaces and tabs around its value, even a carriage return, makes that a bad value.
- A line that's reported for not starting with a note counts as a row, so a shift line after it is too late.
- Rows before any title, or under an empty one, are a tune called "Untitled".
- A title has to be UTF-8 with no control characters, tabs included, and no Unicode line breaks or characters that change the direction of text, apart from the marks U+200E, U+200F and U+061C. It's reported at the first character or byte at fault, by `--back` too.
- A row with no beats, a tune with no rows and input with no tunes are mistakes. A tune of nothing but rests isn't.
- Every row with a mistake is reported. Apart from an unplayable note, that's just the row's first mistake.
- A carriage return by itself doesn't end a line. In typed tunes, one that isn't straight before a line feed is a mistake, even at the very end. Its line is reported once, at the first of them, unless that line is refused for another mistake. The line still counts as the row, title, shift line, comment or blank line that it otherwise is.
- Byte-order marks at the very start of a line are ignored in both directions, however many there are. They take no column, and don't start a tune or end a stave. A line with nothing else before its ending is blank, and marks that end the input aren't a line. Anywhere else, one is a character like any other.
- Mistakes are reported in the order of their lines, and columns count bytes.
- A file whose size or time changes while it's being read is refused, with exit code 2. A write that changes neither needn't be noticed.
- A tune's strip is one length, with no page breaks, and its beats are numbered from 1.
- `--back` takes strips only as they were printed, apart from their titles, the blank lines between them, byte-order marks that start lines, CR LF endings and a missing last line feed, and stops at the first line that differs. So a hole that's added by hand is refused unless the strip's count is changed too.
- `--back` needn't notice a moved hole, a missing strip, or a shift line that was removed or changed to another that could be printed.
- `--back` doesn't recover comments, spellings, bar lines, staves or how a note's marks were shared among rows. It types 64 beats to a stave and 8 to a bar.
