# Reviews

## 2027-01-06, at 35c81ef
**No bug found.**

### What I tried
- About 25,000 generated songbooks, and 147 of about 3 MB, against a model of my own in Python. They had shifts, fitting, several rows for a note, uneven bar lines, staves of about 8, 64, 128 and 10,000 beats, mixed line endings, byte-order marks and titles that look like rows. Nearly half had mistakes. They came from a named file, a redirect or a pipe. Every strip, every report's place and kind, and every trip through `--back` agreed.
- Odd titles, shift values and blank lines, UTF-16, empty input, the same tune twice, and the program piped into itself.
- A link, a named pipe, a terminal, a folder, input that was partly read already, pipes that are non-blocking or stall for 70 s, full or closed output, output appended to the input, and several settings of STET_CORES.
- A file that's replaced, cut short or overwritten while it's read, 90 times. Each run gave one version's strips, or exit code 2.
- Four million beats as one stave of all marks and as one-beat staves, three million fitted tunes, four million mistakes, and a title of 30 million characters. None took over 2 s.

### For the owner to decide
These follow the format's rules, so I don't count them as bugs. The first three give an unintended strip with no warning.

1. **Should README.md say that each joined file needs a title?** It says that files can be joined with `cat` if each ends with a line ending. But join `tune: A\nshift: 2\nC4 x.\n` and `G4 .x\n`, which each punch well, and you get one strip of two beats. The second file is played on top of the first one's last stave, and takes its shift, so its G4 is punched as A4. The program can't see where a file began.
2. **Is a forgotten blank line still caught often enough?** `# verse 1\nC4 x...\nG4 ..x.\n# verse 2\nC4 .x..\nG4 ...x\n` gives four beats, and not eight. When you decided that a comment doesn't end a stave, this was refused because the verses share a note. Now they have to share a mark. If you allow that too, as the open question in NOTES.md asks, staves of one length will never be caught. Until then, two hands that strike a note together are refused.
3. **Should a sharp that's typed before its letter be a mistake?** A score has it in that order. In `C4 x.\n#F4 .x\n` the second row is a comment, so it gets no hole.
4. **Should a title be allowed a right-to-left mark (U+200F)?** One that's pasted in Hebrew or Arabic may have it unseen. It's refused as a control character, and the report points at `tune:` and not at the mark.

These can also give an unintended answer with no warning, but you've decided them already, and they're as README.md says:
- `--back` types another melody if a hole was moved or the shift line was removed.
- A row that follows a Unicode line break in a comment isn't punched.
- A row with no marks can move a fitted tune: `C4 x\nC#4 .\n` is shifted by +4.

### What README.md called proved
Three sentences said more than their claims. I put these slips into a copy of src/songbook.stet, and all of that file's claims were still proved. The program has none of them, and README.md now lists these jobs as only tested.
- "No stave is lost where it, its tune or the input ends." `fit_tune` can drop all of a tune's lines, if they have no carriage return.
- Staves that are read all at once are stored "each stave once and in order". `read_next` can start such a read in the middle of a stave, which splits it and stores its later rows first.
- An unplayable note is reported "with the typed pitch". The report prints the note's name, which the claim leaves out, so it can name another note.
