# punchstrip

Turns melodies, typed as one row for each note, into punch strips for the Linnet 20, an invented music box with these twenty notes:

    C4 D4 E4 F4 F#4 G4 A4 Bb4 B4 C5 D5 E5 F5 F#5 G5 A5 Bb5 B5 C6 D6

Build it with `stet build -o tmp/punchstrip`. It reads the file that you name, or standard input.

    $ cat examples/twinkle.txt
    tune: Twinkle, Twinkle
    A5 |....|xx..|
    G5 |..xx|..x.|
    C5 |xx..|....|
    F4 |....|x...|
    E4 |..x.|..x.|
    C4 |x...|....|

    # How I wonder what you are
    F5 |xx..|....|
    E5 |..xx|....|
    D5 |....|xx..|
    C5 |....|..x.|
    G4 |....|x...|
    D4 |x...|....|
    C4 |..x.|..x.|

    $ tmp/punchstrip examples/twinkle.txt
    tune: Twinkle, Twinkle
      C D E F F G A B B C D E F F G A B B C D
              #     b           #     b
      4 4 4 4 4 4 4 4 4 5 5 5 5 5 5 5 5 5 6 6
    +-------------- this end in --------------+
    | O . . . . . . . . O . . . . . . . . . . | 1
    | . . . . . . . . . O . . . . . . . . . . | 2
    | . . O . . . . . . . . . . . O . . . . . | 3
    | . . . . . . . . . . . . . . O . . . . . | 4
    | . . . O . . . . . . . . . . . O . . . . | 5
    | . . . . . . . . . . . . . . . O . . . . | 6
    | . . O . . . . . . . . . . . O . . . . . | 7
    | . . . . . . . . . . . . . . . . . . . . | 8
    | . O . . . . . . . . . . O . . . . . . . | 9
    | . . . . . . . . . . . . O . . . . . . . | 10
    | O . . . . . . . . . . O . . . . . . . . | 11
    | . . . . . . . . . . . O . . . . . . . . | 12
    | . . . . . O . . . . O . . . . . . . . . | 13
    | . . . . . . . . . . O . . . . . . . . . | 14
    | O . . . . . . . . O . . . . . . . . . . | 15
    | . . . . . . . . . . . . . . . . . . . . | 16
    +-----------------------------------------+
    16 beats, 22 holes

Print the strip in a fixed-width font, cut it out and punch each `O`. A note's name runs down its column. The box is sized for 10 characters and 6 lines to the inch.

## Typing a tune
- A row is a note and then its beats: `x` or `X` for a mark, and `.` or `-` for a rest. Bar lines, spaces and tabs take no time.
- A note is a letter, then `#` or `b` if it needs one, and an octave. C4 is middle C.
- Rows with no blank line between them are a stave, and sound together. They need the same number of beats, and each note can have only one. The next stave carries on the tune.
- `tune: TITLE` starts a tune, so one file can be a whole songbook. A line that begins with `#` is a comment.

Mistakes are reported with their line and column, and then no strip is printed.

    $ echo 'Eb4 x..x' | tmp/punchstrip
    <stdin>:1:1: the box can't play Eb4 (nearest: D4 or E4)

`--back` transposes printed strips back into typed tunes.

    $ tmp/punchstrip examples/twinkle.txt | tmp/punchstrip --back
    tune: Twinkle, Twinkle
    A5  |....xx..|........|
    G5  |..xx..x.|........|
    F5  |........|xx......|
    E5  |........|..xx....|
    D5  |........|....xx..|
    C5  |xx......|......x.|
    G4  |........|....x...|
    F4  |....x...|........|
    E4  |..x...x.|........|
    D4  |........|x.......|
    C4  |x.......|..x...x.|

It exits with 1 for a mistake in the input, 2 for a wrong option or input that can't be read, and 3 if the output couldn't be written.

## How it works
Typed rows are packed into bits 64 bytes at a time (src/row.stet), and kept in eight-by-eight tiles (src/grid.stet). One loop of masks and shifts transposes all of a songbook's tiles, four at a time with AVX2 (src/tiles.stet). A songbook of four million beats takes under half a second and about 15 MB.

## What's proved
These are about the bits, once a row has been packed and before the strip is printed.
- Putting a row's marks in the tiles adds exactly those marks, and loses none that were there.
- The strip has a hole at a note and beat exactly if the melody has a mark there, as if each had been moved by itself. The holes that are fetched to print a beat are exactly that beat's.
- The padding at the edge of a tile never has a mark or a hole.
- Transposing the strip back gives the same melody.
- A pitch gets a tooth exactly if it's in the box's list, and then it's that pitch's tooth.

## What's only tested
- Reading the typed text: note names, packing rows, where staves and tunes begin, and reporting mistakes with their places, unplayable notes among them.
- Printing the strip, and reading and typing out the text for `--back`.
- The whole program, against plain versions that move one mark at a time. test/songbook.py does that on songbooks of three and four million beats, reads them back, and checks the time.

Sizes and indexes that aren't proved safe are checked at run time.
