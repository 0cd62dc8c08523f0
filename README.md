# punchstrip

Turns melodies, typed as one row for each note, into punch strips for the Linnet 20, an invented music box with these twenty notes:

    C4 D4 E4 F4 F#4 G4 A4 Bb4 B4 C5 D5 E5 F5 F#5 G5 A5 Bb5 B5 C6 D6

Build it with `stet build -o tmp/punchstrip`. It reads the file that you name, or standard input.

    $ cat examples/twinkle.txt
    tune: Twinkle, Twinkle
    A5 |....|xx..|
    G5 |..xx|..x.|
    C5 |xx..|....|
    F4 |....|x...|
    E4 |..x.|..x.|
    C4 |x...|....|

    # How I wonder what you are
    F5 |xx..|....|
    E5 |..xx|....|
    D5 |....|xx..|
    C5 |....|..x.|
    G4 |....|x...|
    D4 |x...|....|
    C4 |..x.|..x.|

    $ tmp/punchstrip examples/twinkle.txt
    tune: Twinkle, Twinkle
      C D E F F G A B B C D E F F G A B B C D
              #     b           #     b
      4 4 4 4 4 4 4 4 4 5 5 5 5 5 5 5 5 5 6 6
    +-------------- this end in --------------+
    | O . . . . . . . . O . . . . . . . . . . | 1
    | . . . . . . . . . O . . . . . . . . . . | 2
    | . . O . . . . . . . . . . . O . . . . . | 3
    | . . . . . . . . . . . . . . O . . . . . | 4
    | . . . O . . . . . . . . . . . O . . . . | 5
    | . . . . . . . . . . . . . . . O . . . . | 6
    | . . O . . . . . . . . . . . O . . . . . | 7
    | . . . . . . . . . . . . . . . . . . . . | 8
    | . O . . . . . . . . . . O . . . . . . . | 9
    | . . . . . . . . . . . . O . . . . . . . | 10
    | O . . . . . . . . . . O . . . . . . . . | 11
    | . . . . . . . . . . . O . . . . . . . . | 12
    | . . . . . O . . . . O . . . . . . . . . | 13
    | . . . . . . . . . . O . . . . . . . . . | 14
    | O . . . . . . . . O . . . . . . . . . . | 15
    | . . . . . . . . . . . . . . . . . . . . | 16
    +-----------------------------------------+
    16 beats, 22 holes

Print the strip in a fixed-width font, cut it out and punch each `O`. A note's name runs down its column. The box is sized for 10 characters and 6 lines to the inch.

## Typing a tune
- A row is a note and then its beats: `x` or `X` for a mark, and `.` or `-` for a rest. Bar lines, spaces and tabs take no time.
- **A space is never a rest,** so type `.` for each beat that a note is silent. A bar of only spaces or tabs, as in `C4 |x...|    |`, is a mistake. A double bar line, `||`, is fine.
- A note is a letter, then `#` or `b` if it needs one, and an octave. C4 is middle C.
- Rows with no blank line between them are a stave, and sound together. They need the same number of beats, and a note can have several (see below). The next stave carries on the tune. **A forgotten blank line between staves of one length is noticed only if they share a mark,** at the same note and beat. Otherwise they're played on top of each other.
- `tune: TITLE` starts a tune, so one file can be a whole songbook. A title can be in any script, and keeps the unseen direction marks that Hebrew or Arabic may have (U+200E, U+200F and U+061C). A control character in it is a mistake, and the report gives its column, counted in bytes.
- A line that begins with `#` is a comment. It doesn't end a stave, so you can comment a row out. **Two staves with only a comment between them are read as one,** so leave a blank line there too.
- **A sharp goes after its letter.** In `C4 x.\n#F4 .x\n`, the second line is a comment, so it gets no hole and no warning. Type `F#4 .x`.
- A line ends with a line feed, or a carriage return and a line feed. Any other carriage return is a mistake, even in a comment.
- A form feed, a vertical tab or a Unicode line break doesn't end a line, and is accepted after a comment's `#`. If your editor breaks a comment at one, what it shows after that is still comment, and isn't punched.
- A form feed before a row or a comment is a mistake. For a page break, put it on a line of its own, which ends the stave, or before a title or a shift line.
- Byte-order marks at the start of a line are ignored, by `--back` too.
- Files can be joined with `cat`, if each ends with a line ending. **Each has to begin with a title,** since nothing else shows where it began. Otherwise its rows become part of the tune before, and take that tune's shift. With no blank line between, they also join that tune's last stave, and are played on top of it. So `tune: A\nshift: 2\nC4 x.\n` and then `G4 .x\n` give one strip of two beats, with the G4 punched as A4.

Mistakes are reported with their line and column, and then no strip is printed for any tune in the input.

    $ echo 'Eb4 x..x' | tmp/punchstrip
    <stdin>:1:1: the box can't play Eb4 (nearest: D4 or E4)

`--back` transposes printed strips back into typed tunes.

    $ tmp/punchstrip examples/twinkle.txt | tmp/punchstrip --back
    tune: Twinkle, Twinkle
    A5  |....xx..|........|
    G5  |..xx..x.|........|
    F5  |........|xx......|
    E5  |........|..xx....|
    D5  |........|....xx..|
    C5  |xx......|......x.|
    G4  |........|....x...|
    F4  |....x...|........|
    E4  |..x...x.|........|
    D4  |........|x.......|
    C4  |x.......|..x...x.|

`--back` checks a strip by its layout and its counts. So it doesn't notice a hole that was moved, and types out the changed melody. Nor does it notice that a whole strip is missing, or that a shift line was removed or changed to another.

It exits with 1 for a mistake in the input, 2 for a wrong option or input that can't be read, and 3 if the output couldn't be written.

## Several rows for a note
A note can have any number of rows, anywhere in its stave, so you can copy a score one hand at a time. All of their marks are punched in that note's column, in a shifted or fitted tune too.

    $ cat examples/hands.txt
    tune: Two hands
    # right
    C5 |x...|
    G4 |.x..|
    # left
    G4 |...x|
    C4 |x.x.|

    $ tmp/punchstrip examples/hands.txt
    tune: Two hands
      C D E F F G A B B C D E F F G A B B C D
              #     b           #     b
      4 4 4 4 4 4 4 4 4 5 5 5 5 5 5 5 5 5 6 6
    +-------------- this end in --------------+
    | O . . . . . . . . O . . . . . . . . . . | 1
    | . . . . . O . . . . . . . . . . . . . . | 2
    | O . . . . . . . . . . . . . . . . . . . | 3
    | . . . . . O . . . . . . . . . . . . . . | 4
    +-----------------------------------------+
    4 beats, 5 holes

Every mark needs a hole of its own. So if both hands strike a note at the same beat, mark it in just one of the rows. The report counts beats from the start of the stave.

    $ printf 'G4 .x.x\nG4 x..x\n' | tmp/punchstrip
    <stdin>:2:1: line 1 already has this note at beat 4 (a blank line starts a new stave)

`--back` types at most one row for a note in each stave.

## Changing key
A major scale fits the box only in C, F and G. You can type a tune in another key as it's written, and have it moved. This one is in D.

    $ cat examples/joy.txt
    tune: Joy to the World
    shift: fit
    D5  |x...|....|
    C#5 |.x..|....|
    B4  |..x.|....|
    A4  |...x|....|
    G4  |....|x...|
    F#4 |....|.x..|
    E4  |....|..x.|
    D4  |....|...x|

    $ tmp/punchstrip examples/joy.txt
    tune: Joy to the World
    shift: -2
      C D E F F G A B B C D E F F G A B B C D
              #     b           #     b
      4 4 4 4 4 4 4 4 4 5 5 5 5 5 5 5 5 5 6 6
    +-------------- this end in --------------+
    | . . . . . . . . . O . . . . . . . . . . | 1
    | . . . . . . . . O . . . . . . . . . . . | 2
    | . . . . . . O . . . . . . . . . . . . . | 3
    | . . . . . O . . . . . . . . . . . . . . | 4
    | . . . O . . . . . . . . . . . . . . . . | 5
    | . . O . . . . . . . . . . . . . . . . . | 6
    | . O . . . . . . . . . . . . . . . . . . | 7
    | O . . . . . . . . . . . . . . . . . . . | 8
    +-----------------------------------------+
    8 beats, 8 holes

- `shift: N` moves every note of its tune up N semitones, or down if N is negative, from -36 to 36. A tune may have one shift line, after its title and before its first row. One before any title or row starts the tune "Untitled".
- `shift: fit` takes the shift that leaves the fewest rows unplayable, over all the tune's staves. Among equals, it takes the nearest to zero, and then the upward one. Every row whose note can be read counts, even with no marks or with another mistake.
- `--fit` fits each tune that has no shift line, and `shift: 0` keeps a tune where it is. `--fit` can't be used with `--back`.
- The strip gives the shift under its title, unless it's zero. Its columns are still the box's own notes.
- `--back` types the shift line, and the rows at the pitches that you typed. A silent stave's one row is the note that shifts to C4. Notes are spelled C, C#, D, Eb, E, F, F#, G, Ab, A, Bb and B.

A note that still can't be played is reported as you typed it, with what you could type there instead.

    $ printf 'shift: -2\nF4 x\n' | tmp/punchstrip
    <stdin>:2:1: the box can't play F4 shifted by -2 (nearest: E4 or F#4)

## How it works
- The input is read in pieces on all cores (src/input.stet). A stave whose bar lines line up, and whose notes have one row each, is packed into bits all at once (src/aligned.stet), and any other a row at a time (src/row.stet).
- A tune that's to be fitted is held as text until its end, and then read under the best shift (src/fit.stet). A shifted tune is read a row at a time.
- Nothing is printed until all of the input has been checked, so the packed rows wait in memory, at about a bit and a quarter for each beat of a row (src/pages.stet).
- Each 64 beats are then laid out in eight-by-eight tiles (src/grid.stet). Masks and shifts transpose all of those tiles together, one in each lane of a vector (src/tiles.stet).
- The lines are printed from tables, again on all cores (src/paper.stet and src/output.stet).

slow/load.py times a made-up songbook of 63 million beats, which is 815 MB typed and 3 GB printed. On four cores with AVX-512:

| | To /dev/null | To a file | Memory |
|-|-|-|-|
| Punching | 0.15 s | 1.0 s | 112 MB |
| `--back` | 0.19 s | 0.6 s | 139 MB |

A songbook of four million beats takes about 15 ms and 17 MB, if its output is thrown away. Each beat takes several times as long in a stave that isn't lined up, has several rows for a note or has over 64 beats, and after a tune's first 10,000 beats or so. A songbook with a byte-order mark before every title is read on one core. With `--fit`, the large songbook takes 0.5 s. Fitting a tune takes up to about three times its typed size in memory. Set STET_CORES to use fewer cores.

## What's proved
There are claims about each step from a typed row to its printed holes, and back, though not about the program as a whole. They compare the fast code with plain descriptions that take one byte or one mark at a time: src/notation.stet for what's typed, and src/appearance.stet for what's printed.

**Reading**
- A note's name gives its pitch. Each pitch in the box's list goes to its own tooth, which is a column of the strip, and no other pitch gets one.
- A row that's accepted gives its own note, moved by its tune's shift, exactly its marks, each at its beat, wherever its bar lines are. It keeps the marks of the stave's earlier rows, its own note's included, and no two marks share a hole.
- A row that's otherwise right is refused if it repeats a mark that its stave has, and accepted if it doesn't, however many rows its note has had.
- A row for a note that the box can't play after the shift is a mistake. So is a row with a bar of only spaces or tabs.
- Lined-up rows that are read all at once are stored as one stave, with exactly their marks. No row with a mistake is read that way.
- A stave whose rows have been read isn't lost where it, its tune or the input ends.
- All of a tune's staves are moved by one shift, the one that's stored for its strip.
- Given the pitches of a tune's rows, fitting takes the shift that leaves the fewest unplayable, then the nearest to zero, then the upward one. So it makes them all playable if any shift from -36 to 36 can, and doesn't move them if they already are.
- In typed tunes, a carriage return that isn't straight before a line feed is a mistake, in a fitted tune too.
- A row or a comment whose indent has a form feed is a mistake.
- Once a mistake is found, there's no songbook to print. Every mistake that was found is listed, in the order of the lines.

**Keeping**
- A songbook in memory gives back exactly the titles, shifts, marks and counts that were put in it, in order, wherever its pages end. A stave of any length is stored whole, and its tune gains just as many beats.

**Punching**
- The strip has a hole at a note and beat exactly if a mark was stored there. It has none beside its teeth or after its last beat.
- The text for a stave is one numbered line for each of its beats, with an `O` for each mark and a `.` for each rest, as if each had been moved by itself. Nothing that's written past the last beat is kept. Titles, shifts and counts are printed as they were stored.

**`--back`**
- Transposing a strip back gives the same marks, and none after the last beat.
- The beats that `--back` stores would be printed as exactly the lines that it took for beats, and none is lost where the input ends. No two melodies print alike, so they're the melody that was punched.
- A shift that it stores would be printed as exactly the line that it came from.
- It types each stored shift, and each stored mark at its own beat and at the note that shifts to its tooth, and no others. That note's name reads back as the same tooth under the same shift.

## Where the proofs stop
These are only tested:
- Cutting the input into lines, ignoring byte-order marks, telling a row from a title, a shift line, a comment or a blank line, and so where tunes and staves begin and end. The proofs about a single row begin once it has been picked out, and take its line and column as given.
- That a stave is never split in two, or stored twice.
- That a fitted tune keeps all of its staves. Its lines wait unread until it ends, and the proofs don't cover gathering their pitches, or that they're then all read under the chosen shift.
- Reading a shift line's value, that it affects no other tune, and which tunes `--fit` fits.
- That a comment changes nothing, which titles are accepted, that a strip's title is the one that was typed, direction marks included, and that its count of holes is right for the whole tune.
- That right input is accepted as a whole, in either direction, and that ordinary staves and lines take the fast paths. The proofs say what accepted input means.
- That sharing a row's marks out among several rows, in any order, gives the same strip. The proofs take one row at a time.
- Finding the other mistakes, and what every report says. That includes its line and column, the name of an unplayable note, and the earlier line and the beat of a repeated mark.
- Sharing the work among cores, putting it back in order, and writing it out. That includes printing nothing if there's a mistake.
- Refusing a file that changes while it's read. That goes by its size and time, so a write that changes neither isn't noticed.
- A strip's heading, which names each column's note, its last edge, and `--back`'s checks of those and of the counts.
- That the transpose is vector instructions. test/vector_code.py reads the machine code for SSE, AVX2 and AVX-512, and is skipped on processors other than x86-64.
- The time. test/songbook.py punches songbooks of three and four million beats, compares them with strips made a mark at a time, and reads them back. test/shifted.py shifts and fits three million, as a songbook and as one tune, from a file and a pipe. test/shared_rows.py punches three million whose notes have several rows, and a stave of half a million rows.

The whole program is also compared with a plain version, src/plain.tests, on generated songbooks and strips, with and without mistakes.

The proofs are about calls that return. So they don't rule out a crash. Sizes and indexes that aren't proved safe are checked at run time, and so are these rules:
- Strips that another core has read are only added between two strips.
- A tune's shift is stored at most once, and before its beats.
- No line is read while its tune is waiting to be fitted.
