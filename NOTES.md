# Notes

## Open questions about the spec
- Is plain text "printable" enough? The strip is text for a fixed-width font, and the invented box is sized to fit it. There's no SVG or PDF.
- Should a tune with a note that the box can't play still get a strip? Here it doesn't, and nor do the other tunes in its file, since a strip that silently lacks a note would waste paper and punching.

## Rules that must always hold
1. Every mark that I type becomes exactly one hole, at its own note and beat.
2. There's never a hole that I didn't type, wherever my tune begins or ends in a tile.
3. My strip is the one that I'd get by moving the marks one at a time.
4. Transposing the strip back gives my melody.
5. If I type a note that the box can't play, I'm told which one and where, and I get no strip.
6. A songbook of a few million beats takes seconds at most.
