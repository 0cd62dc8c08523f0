import ./grid { max_beats }
import ./plain { Tune }

// Returns the tunes in a book, and checks their tallies and the beats that come before each
// segment.
pub fn tunes_in(book: [Page]) -> List<Tune> {
  var tunes = List<Tune>()
  for page in book {
    for entry in page.entries() {
      match entry {
        :title(title) => tunes.push(Tune { title: title.utf8_lossy() })
        :shift(shift) => tunes[tunes.size - 1].shift = shift
        :segment(packed, beats_before, shift) => {
          expect shift == tunes[tunes.size - 1].shift
          edit beats = tunes[tunes.size - 1].beats
          expect beats_before == beats.size
          segment = packed.unpack().to_strip().to_segment(max_beats)
          expect segment.rows.all(row => row.bit_width() <= packed.beats)
          beats.append(beats_of(Segment { ..segment, beats: packed.beats }))
        }
        :tally(beats, holes) => {
          tune = tunes[tunes.size - 1]
          expect beats == tune.beats.size
          expect holes == tune.beats.sum(beat => beat.count(is_played => is_played))
        }
      }
    }
  }

  tunes
}

// Returns what the command would print.
pub fn text_of(book: [Page], add_page: fn(edit Buffer, Page)) -> Text {
  var out = Buffer()
  for page in book { add_page(edit out, page) }
  out.written()[1..].utf8() else panic("the output isn't UTF-8")
}

fn beats_of(segment: Segment) -> List<List<Bool>> {
  List.filled_by(segment.beats, beat => segment.rows.map(row => (row >> beat) & 1 == 1))
}

data Step { starts_tune: Bool, shift: Shift, segment: Segment }

test "a book gives back the tunes that were put in it" (steps: List<Step>) {
  var book = Book(), expected = List<Tune>()
  for at, step in steps {
    if at == 0 or step.starts_tune {
      book.start_tune("No. {at}")
      if step.shift != 0 { book.shift_tune(step.shift) }
      expected.push(Tune { title: "No. {at}", shift: step.shift })
    }

    var segment = step.segment
    for edit row in segment.rows { row &= u64.max_value() >> (max_beats - segment.beats) }
    book.add_segment(segment)
    expected[expected.size - 1].beats.append(beats_of(segment))
  }

  expect tunes_in(book.finish()) == expected
}

test "a long tune runs on over several pages" {
  segment = Segment { beats: 61, rows: [0x1234_5678_9abc_def1; tooth_count] }
  var book = Book()
  book.start_tune("a")
  for _ in 0..140 { book.add_segment(segment) }
  pages = book.finish()
  expect pages.size == 4 and pages.all(page => page.bytes.size <= page_size)
  expect tunes_in(pages) == [Tune { title: "a", beats: beats_of(segment).repeat(140) }]
}

test "a page ends after so many lines, even if they take few bytes" {
  var book = Book()
  book.start_tune("a")
  for _ in 0..200 {
    book.add_segment(Segment { beats: 64, rows: [0; tooth_count] })
  }

  expect book.finish().map(page => page.beats_before) == [0, 8192]
}

test "a title can be larger than a page" {
  title = "a".repeat(2 * page_size)
  var book = Book()
  book.start_tune(title)
  book.add_segment(Segment { beats: 1, rows: [1; tooth_count] })
  expect tunes_in(book.finish()) == [Tune { title, beats: [List.filled(tooth_count, true)] }]
}

test "a shift lasts to the end of its tune, wherever the pages end" {
  title = "a".repeat(page_size - each(8..16))
  segment = Segment { beats: 64, rows: [1; tooth_count] }
  var book = Book()
  book.start_tune(title)
  book.shift_tune(-36)
  for _ in 0..50 { book.add_segment(segment) }
  book.start_tune("b")
  for _ in 0..50 { book.add_segment(segment) }
  expect tunes_in(book.finish()).map(tune => tune.shift) == [-36, 0]
}
