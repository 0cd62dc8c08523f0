# Reviews

## 2027-01-06, at 35c81ef
**No bug found.**

### What I tried
- About 25,000 generated songbooks, and 147 of about 3 MB, against a model of my own in Python. They had shifts, fitting, several rows for a note, uneven bar lines, staves of about 8, 64, 128 and 10,000 beats, mixed line endings, byte-order marks and titles that look like rows. Nearly half had mistakes. They came from a named file, a redirect or a pipe. Every strip, every report's place and kind, and every trip through `--back` agreed.
- Odd titles, shift values and blank lines, UTF-16, empty input, the same tune twice, and the program piped into itself.
- A link, a named pipe, a terminal, a folder, input that was partly read already, pipes that are non-blocking or stall for 70 s, full or closed output, output appended to the input, and several settings of STET_CORES.
- A file that's replaced, cut short or overwritten while it's read, 90 times. Each run gave one version's strips, or exit code 2.
- Four million beats as one stave of all marks and as one-beat staves, three million fitted tunes, four million mistakes, and a title of 30 million characters. None took over 2 s.

### For the owner to decide
These follow the format's rules, so I don't count them as bugs. The first three give an unintended strip with no warning.

1. **Should README.md say that each joined file needs a title?** It says that files can be joined with `cat` if each ends with a line ending. But join `tune: A\nshift: 2\nC4 x.\n` and `G4 .x\n`, which each punch well, and you get one strip of two beats. The second file is played on top of the first one's last stave, and takes its shift, so its G4 is punched as A4. The program can't see where a file began.
2. **Is a forgotten blank line still caught often enough?** `# verse 1\nC4 x...\nG4 ..x.\n# verse 2\nC4 .x..\nG4 ...x\n` gives four beats, and not eight. When you decided that a comment doesn't end a stave, this was refused because the verses share a note. Now they have to share a mark. If you allow that too, as the open question in NOTES.md asks, staves of one length will never be caught. Until then, two hands that strike a note together are refused.
3. **Should a sharp that's typed before its letter be a mistake?** A score has it in that order. In `C4 x.\n#F4 .x\n` the second row is a comment, so it gets no hole.
4. **Should a title be allowed a right-to-left mark (U+200F)?** One that's pasted in Hebrew or Arabic may have it unseen. It's refused as a control character, and the report points at `tune:` and not at the mark.

These can also give an unintended answer with no warning, but you've decided them already, and they're as README.md says:
- `--back` types another melody if a hole was moved or the shift line was removed.
- A row that follows a Unicode line break in a comment isn't punched.
- A row with no marks can move a fitted tune: `C4 x\nC#4 .\n` is shifted by +4.

### What README.md called proved
Three sentences said more than their claims. I put these slips into a copy of src/songbook.stet, and all of that file's claims were still proved. The program has none of them, and README.md now lists these jobs as only tested.
- "No stave is lost where it, its tune or the input ends." `fit_tune` can drop all of a tune's lines, if they have no carriage return.
- Staves that are read all at once are stored "each stave once and in order". `read_next` can start such a read in the middle of a stave, which splits it and stores its later rows first.
- An unplayable note is reported "with the typed pitch". The report prints the note's name, which the claim leaves out, so it can name another note.

## 2027-01-06, a second review, at a280d51
**No bug found.** I looked where the review above didn't, and didn't check again what README.md calls proved.

### What I tried
- About 248,000 inputs against a new model in Python, half of them strips for `--back`. Most were damaged: a bit flipped, bytes put in or taken out, a line lost or repeated, or the end cut off. About 20,000 were set in a larger input, across a seam between the pieces that the cores read. Every exit code, every output and the whole wording of every report agreed.
- Every Unicode character in a title, and each one that's accepted through `--back`.
- Both directions without AVX-512, under valgrind, with tunes that pass 10,000 and 100,000 beats.
- Strips, and 100,000 reports, sent to a stalled pipe, socket or terminal, blocking or not, while the program was stopped and continued. Nothing was lost. An interrupt while it reads prints nothing, and a limit on the output's size gives exit code 3.
- Odd and repeated options, file names with a dash, a line feed or bytes that aren't UTF-8, closed input, and strips given without `--back`.
- `--back` on a file of 4.5 GB, which took 3.4 s, and one tune of 8.4 million beats there and back.
- The program as it was before the latest ticket (2110a07), on six large runs. The output was the same, and the times were within about 3%. Fitting one long tune took at most 2.7 times its typed size in memory, as README.md allows.

### For the owner to decide
Each of these can give an unintended strip with no warning. They break no rule in README.md or NOTES.md, so I don't count them as bugs.

1. **Should a bar that has only spaces be a mistake?** It's a natural way to type a hand that rests for a bar. Spaces take no time, and bar lines needn't line up, so these rows look like eight beats, but give four, with both holes at beat 1. It's caught only if the rows leave out different numbers of beats.

       C4 |x...|    |
       E4 |    |x...|

2. **Should a form feed before a row be a mistake, as a carriage return there is?** `C4 x.\n\fD4 .x\n` is one stave of two beats, though an editor that breaks the line there shows two staves. You decided that a form feed doesn't end a line, but README.md only warns of one in a comment.
3. **Are a file's size and time enough to tell that it changed?** README.md names this gap. I paused a run on two million copies of `tune: A\nC4 x...\n\n`, overwrote the file in place with D4 for C4, and put its time back. It exited with 0, and printed 925,214 strips of the old version and the rest of the new. Without the time put back, it exited with 2. This is unlikely to happen by accident.

NOTES.md lists how a strip may differ from what was printed and still be taken by `--back`. The list leaves out CR LF endings and a missing last line feed, which are both accepted, and give the right melody.
