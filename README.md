# punchstrip

This command makes punch strips for the Linnet 20, an invented music box. It's easiest to type a tune with one row for each note and time running across the page, but a music box reads one beat at a time. So punchstrip turns your rows into a strip that you can print, which shows where to punch each hole.

The box has these twenty notes, where C4 is middle C:

    C4 D4 E4 F4 F#4 G4 A4 Bb4 B4 C5 D5 E5 F5 F#5 G5 A5 Bb5 B5 C6 D6

## Punching a tune
Build the program with `stet build -o tmp/punchstrip`. It reads the file that you name, or else standard input.

    $ cat examples/twinkle.txt
    tune: Twinkle, Twinkle
    A5 |....|xx..|
    G5 |..xx|..x.|
    C5 |xx..|....|
    F4 |....|x...|
    E4 |..x.|..x.|
    C4 |x...|....|

    # How I wonder what you are
    F5 |xx..|....|
    E5 |..xx|....|
    D5 |....|xx..|
    C5 |....|..x.|
    G4 |....|x...|
    D4 |x...|....|
    C4 |..x.|..x.|

    $ tmp/punchstrip examples/twinkle.txt
    tune: Twinkle, Twinkle
      C D E F F G A B B C D E F F G A B B C D
              #     b           #     b
      4 4 4 4 4 4 4 4 4 5 5 5 5 5 5 5 5 5 6 6
    +-------------- this end in --------------+
    | O . . . . . . . . O . . . . . . . . . . | 1
    | . . . . . . . . . O . . . . . . . . . . | 2
    | . . O . . . . . . . . . . . O . . . . . | 3
    | . . . . . . . . . . . . . . O . . . . . | 4
    | . . . O . . . . . . . . . . . O . . . . | 5
    | . . . . . . . . . . . . . . . O . . . . | 6
    | . . O . . . . . . . . . . . O . . . . . | 7
    | . . . . . . . . . . . . . . . . . . . . | 8
    | . O . . . . . . . . . . O . . . . . . . | 9
    | . . . . . . . . . . . . O . . . . . . . | 10
    | O . . . . . . . . . . O . . . . . . . . | 11
    | . . . . . . . . . . . O . . . . . . . . | 12
    | . . . . . O . . . . O . . . . . . . . . | 13
    | . . . . . . . . . . O . . . . . . . . . | 14
    | O . . . . . . . . O . . . . . . . . . . | 15
    | . . . . . . . . . . . . . . . . . . . . | 16
    +-----------------------------------------+
    16 beats, 22 holes

Print the strip in a fixed-width font, cut it out and punch each `O`. A note's name runs down its column. The box is sized for 10 characters and 6 lines to the inch.

## Typing a tune
- A row is a note and then its beats. Type `x` or `X` for a mark, which becomes a hole, and `.` or `-` for a rest. Bar lines, spaces and tabs take no time.
- A note is a letter, then `#` or `b` if it needs one, and then an octave.
- Rows with no blank line between them are a *stave*. They sound together, so they need the same number of beats. The next stave carries on the tune.
- `tune: TITLE` starts a tune, so one file can be a whole songbook.
- A line that begins with `#` is a comment. It doesn't end a stave, so you can comment a row out.

## Slips to watch for
These can give you the wrong strip with no warning.
- **A space is never a rest,** so type `.` for each beat that a note is silent. A bar of only spaces or tabs, as in `C4 |x...|    |`, is reported as a mistake, though a double bar line, `||`, is fine. But spaces with a bar line on only one side, as in `C4     |x...|`, just take no time.
- **A forgotten blank line between staves of one length is noticed only if they share a mark,** at the same note and beat. Otherwise they're played on top of each other.
- **Two staves with only a comment between them are read as one,** so leave a blank line there too.
- **A sharp goes after its letter.** A line such as `#F4 .x` is a comment, so it gets no hole. Type `F#4 .x`.
- **Each file that you join with `cat` has to begin with a title,** since nothing else shows where it began. It has to end with a line ending too. Without a title, its rows become part of the tune before, and take that tune's [shift](#changing-key). With no blank line between, they also join that tune's last stave, and are played on top of it. So `tune: A\nshift: 2\nC4 x.\n` and then `G4 .x\n` give one strip of two beats, with the G4 punched as A4.

## Mistakes and exit codes
Mistakes are reported with their line and column, and then no strip is printed for any tune in the input.

    $ echo 'Eb4 x..x' | tmp/punchstrip
    <stdin>:1:1: the box can't play Eb4 (nearest: D4 or E4)

The command exits with 0 if all went well, 1 for a mistake in the input, 2 for a wrong option or input that can't be read, and 3 if the output couldn't be written.

## Several rows for a note
A note can have any number of rows, anywhere in its stave, so you can copy a score one hand at a time. All of their marks are punched in that note's column, in a shifted or fitted tune too.

    $ cat examples/hands.txt
    tune: Two hands
    # right
    C5 |x...|
    G4 |.x..|
    # left
    G4 |...x|
    C4 |x.x.|

    $ tmp/punchstrip examples/hands.txt
    tune: Two hands
      C D E F F G A B B C D E F F G A B B C D
              #     b           #     b
      4 4 4 4 4 4 4 4 4 5 5 5 5 5 5 5 5 5 6 6
    +-------------- this end in --------------+
    | O . . . . . . . . O . . . . . . . . . . | 1
    | . . . . . O . . . . . . . . . . . . . . | 2
    | O . . . . . . . . . . . . . . . . . . . | 3
    | . . . . . O . . . . . . . . . . . . . . | 4
    +-----------------------------------------+
    4 beats, 5 holes

Every mark needs a hole of its own. So if both hands strike a note at the same beat, mark it in just one of the rows. The report counts beats from the start of the stave.

    $ printf 'G4 .x.x\nG4 x..x\n' | tmp/punchstrip
    <stdin>:2:1: line 1 already has this note at beat 4 (a blank line starts a new stave)

## Changing key
A major scale fits the box only in C, F and G. You can type a tune in another key as it's written, and have it moved. This one is in D.

    $ cat examples/joy.txt
    tune: Joy to the World
    shift: fit
    D5  |x...|....|
    C#5 |.x..|....|
    B4  |..x.|....|
    A4  |...x|....|
    G4  |....|x...|
    F#4 |....|.x..|
    E4  |....|..x.|
    D4  |....|...x|

    $ tmp/punchstrip examples/joy.txt
    tune: Joy to the World
    shift: -2
      C D E F F G A B B C D E F F G A B B C D
              #     b           #     b
      4 4 4 4 4 4 4 4 4 5 5 5 5 5 5 5 5 5 6 6
    +-------------- this end in --------------+
    | . . . . . . . . . O . . . . . . . . . . | 1
    | . . . . . . . . O . . . . . . . . . . . | 2
    | . . . . . . O . . . . . . . . . . . . . | 3
    | . . . . . O . . . . . . . . . . . . . . | 4
    | . . . O . . . . . . . . . . . . . . . . | 5
    | . . O . . . . . . . . . . . . . . . . . | 6
    | . O . . . . . . . . . . . . . . . . . . | 7
    | O . . . . . . . . . . . . . . . . . . . | 8
    +-----------------------------------------+
    8 beats, 8 holes

- `shift: N` moves every note of its tune up N semitones, or down if N is negative, from -36 to 36. A tune may have one shift line, after its title and before its first row. One before any title or row starts the tune "Untitled".
- `shift: fit` takes the shift that leaves the fewest rows unplayable, over all the tune's staves. Among equals, it takes the nearest to zero, and then the upward one. Every row whose note can be read counts, even with no marks or with another mistake.
- `--fit` fits each tune that has no shift line, and `shift: 0` keeps a tune where it is. `--fit` can't be used with `--back`.
- The strip gives the shift under its title, unless it's zero. Its columns are still the box's own notes.

A note that still can't be played is reported as you typed it, with what you could type there instead.

    $ printf 'shift: -2\nF4 x\n' | tmp/punchstrip
    <stdin>:2:1: the box can't play F4 shifted by -2 (nearest: E4 or F#4)

## Reading a strip back
`--back` transposes printed strips back into typed tunes.

    $ tmp/punchstrip examples/twinkle.txt | tmp/punchstrip --back
    tune: Twinkle, Twinkle
    A5  |....xx..|........|
    G5  |..xx..x.|........|
    F5  |........|xx......|
    E5  |........|..xx....|
    D5  |........|....xx..|
    C5  |xx......|......x.|
    G4  |........|....x...|
    F4  |....x...|........|
    E4  |..x...x.|........|
    D4  |........|x.......|
    C4  |x.......|..x...x.|

It types at most one row for a note in each stave. For a shifted tune, it types the shift line, and the rows at the pitches that you typed. A silent stave's one row is the note that shifts to C4. Notes are spelled C, C#, D, Eb, E, F, F#, G, Ab, A, Bb and B.

`--back` checks a strip by its layout and its counts. So **it doesn't notice a hole that was moved,** and types out the changed melody. Nor does it notice that a whole strip is missing, or that a shift line was removed or changed to another.

## Characters that you can't see
You'll only need this if your text was pasted in, or came from an unusual editor.
- A line ends with a line feed, or a carriage return and a line feed. Any other carriage return is a mistake, even in a comment.
- A form feed, a vertical tab or a Unicode line break doesn't end a line, and is accepted after a comment's `#`. **If your editor breaks a comment at one, what it shows after that is still comment,** and isn't punched.
- A form feed before a row or a comment is a mistake. For a page break, put it on a line of its own, which ends the stave, or before a title or a shift line.
- White space around a title is dropped, even a form feed.
- A title can be in any script, and keeps the direction marks that Hebrew or Arabic may have (U+200E, U+200F and U+061C). A control character in it is a mistake, and the report gives its column, counted in bytes.
- Byte-order marks at the start of a line are ignored, by `--back` too.

## What's proved and what's tested
**The main steps are each proved, and the program as a whole is only tested.** It's proved that an accepted row gives exactly its marks, that each stored mark is printed as one hole and there are no others, and that transposing a strip back gives the same marks. Cutting the input into lines and tunes, the wording of the reports, sharing the work among cores and the speed are only tested.

The proofs compare the fast code with plain descriptions that take one byte or one mark at a time, which are in src/notation.stet and src/appearance.stet. The tests compare the whole program with a plain version, src/plain.tests, on generated songbooks and strips, with and without mistakes. To check both, run `stet prove --thorough` and then `stet test --thorough --scripts`. The rest of this section has the details for each step.

### Reading rows
These are proved, once a line has been picked out:
- A note's name gives its pitch. Each of the box's pitches has its own column of the strip, and no other pitch has one.
- An accepted row adds exactly its marks to its stave, each at its own beat and at its note after the tune's shift. Earlier marks are kept, and no two share a hole. Lined-up rows that are read all at once also give exactly their marks.
- A row is refused if the box can't play its note after the shift, or if it has a bar of only spaces or tabs. One that's otherwise right is refused exactly if it repeats a mark.
- A form feed in the indent of a row or a comment is a mistake.

It's also proved that a carriage return in typed tunes is a mistake unless a line feed comes straight after it, and that a stave whose rows have been read isn't lost where it, its tune or the input ends.

Finding the lines is only tested. That covers ignoring byte-order marks and comments, telling the kinds of line apart, and so where tunes and staves begin and end. It's also only tested that a stave is never split or stored twice, that sharing a row's marks out among several rows gives the same strip, and that right input is accepted as a whole.

### Shifting and fitting
It's proved that all of a tune's staves are moved by one shift, the one that's stored for its strip. Given the pitches of a tune's rows, fitting is proved to choose its shift as [described above](#changing-key). So it makes them all playable if any shift from -36 to 36 can, and doesn't move them if they already are.

Reading a shift line's value, keeping it from other tunes and choosing which tunes `--fit` fits are only tested. So are gathering a fitted tune's pitches, and then reading all of its staves under the chosen shift.

### Reporting mistakes
It's proved that once a mistake is found there's no songbook to print, and that every mistake that was found is listed, in the order of the lines.

Finding the mistakes that aren't named above, such as a bad title, is only tested. So is what every report says, including its line, its column and the name of an unplayable note. Refusing a file that changes while it's read is tested too. That goes by its size and time, so **a write that changes neither isn't noticed.**

### Storing and printing
These are proved:
- A songbook in memory gives back exactly the titles, shifts, marks and counts that were put in it, in order. A stave of any length is stored whole.
- The strip has a hole at a note and beat exactly if a mark was stored there. It has none beside its columns or after its last beat.
- Each beat is printed as one numbered line, with an `O` for each mark and a `.` for each rest, as if each had been moved by itself. Titles, shifts and counts are printed as they were stored.

It's only tested that a strip's title is the one that was typed, that its count of holes is right for the whole tune, and that its heading and last edge are right. The same goes for sharing the work among cores, putting it back in order and writing it out, or writing nothing if there's a mistake.

### Reading strips back
These are proved:
- Transposing a strip back gives the same marks, and none after the last beat.
- The beats and shifts that `--back` stores would be printed as exactly the lines that they came from, and no beat is lost where the input ends. No two melodies print alike, so they're the melody that was punched.
- It types each stored shift, and each stored mark at its own beat and at the note that shifts to its column, and no others. That note's name reads back as the same column under the same shift.

It's only tested that a right strip is accepted, and that a wrong heading, last edge or count is refused.

### Speed
Speed is only tested, as is that ordinary staves and lines take the fast paths.
- test/vector_code.py checks that the transpose is vector instructions, by reading the machine code for SSE, AVX2 and AVX-512. It's skipped on processors other than x86-64.
- test/songbook.py punches songbooks of three and four million beats, compares them with strips made a mark at a time, and reads them back.
- test/shifted.py shifts and fits three million beats, as a songbook and as one tune, from a file and a pipe.
- test/shared_rows.py punches three million beats whose notes have several rows, and a stave of half a million rows.

### Crashes
The proofs are about calls that return, so they don't rule out a crash. Sizes and indexes that aren't proved safe are checked at run time, and so are these rules:
- Strips that another core has read are only added between two strips.
- A tune's shift is stored at most once, and before its beats.
- No row is added while its tune is waiting to be fitted.

## How it works
- The input is read in pieces on all cores (src/input.stet), and src/songbook.stet follows its tunes and staves. That asks src/typed_line.stet what kind of line it has, and src/top_lines.stet reads titles and shift values.
- A stave whose bar lines line up, and whose notes have one row each, is packed into bits all at once (src/aligned.stet). Any other is read a row at a time (src/row.stet and src/stave.stet), as is every stave of a shifted tune.
- A tune that's to be fitted is held as text until its end (src/tune_shift.stet), and then read under the best shift (src/fit.stet).
- Nothing is printed until all of the input has been checked, so the staves wait in memory, cut into *segments* of up to 64 beats. They take about a bit and a quarter for each beat of a row (src/pages.stet).
- Each segment is then laid out in eight-by-eight tiles (src/grid.stet). Masks and shifts transpose all of those tiles together, one in each lane of a vector (src/tiles.stet).
- The lines are printed from tables, again on all cores (src/paper.stet and src/output.stet).
- For `--back`, src/read_back.stet reads the strips, and src/retype.stet types them out.

slow/load.py times a made-up songbook of 63 million beats, which is 815 MB typed and 3 GB printed. On four cores with AVX-512:

| | To /dev/null | To a file | Memory |
|-|-|-|-|
| Punching | 0.15 s | 1.0 s | 112 MB |
| `--back` | 0.19 s | 0.6 s | 139 MB |

A songbook of four million beats takes about 15 ms and 17 MB, if its output is thrown away. Each beat takes several times as long in a stave that isn't lined up, has several rows for a note or has over 64 beats, and after a tune's first 10,000 beats or so. A songbook with a byte-order mark before every title is read on one core. With `--fit`, the large songbook takes 0.5 s. Fitting a tune takes up to about three times its typed size in memory. Set STET_CORES to use fewer cores.
