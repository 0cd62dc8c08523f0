// Writes a songbook as it might have been typed. A strip doesn't record bar lines or staves, so
// they're put at regular places.
import ./box { Tooth, note_names, tooth_count }
import ./buffer { Buffer }
import ./grid { Melody }
import ./paper
import ./songbook { Songbook }

const beats_in_bar = 8
const beats_in_stave = 64

const label_size = 5
const labels: List<u64> = note_names.map(name => "{name.pad_end(3)} |".bytes.load_le64_padded())

// The keys of a bar and its bar line, for every pattern of marks.
const bars: [[u8; 16]; 256] = all_bars()

fn all_bars() -> [[u8; 16]; 256] {
  var keys = [[u8('|'); 16]; 256]
  for marks in 0..256 {
    for at in 0..beats_in_bar {
      keys[marks][at] = if (marks >> at) & 1 == 1 { 'x' } else { '.' }
    }
  }

  keys
}

pub fn print<E>(book: Songbook, write: fn([u8]) fails E) fails E {
  var out = Buffer()
  for at, tune in book.tunes {
    if at > 0 { out.add("\n") }
    paper.add_title(edit out, tune.title)
    for done in 0..tune.beats by beats_in_stave {
      if done > 0 { out.add("\n") }
      beats = min(beats_in_stave, tune.beats - done)
      add_stave(edit out, book.melody, tune.first_beat + done, beats)
      write(out.written())
      out.clear()
    }
  }
}

// Adds a row for each note that's played, from the highest down.
fn add_stave(edit out: Buffer, melody: Melody, first_beat: Size, beats: Size) {
  var is_silent = true
  for tooth in reverse 0..tooth_count {
    marks = melody.marks_at(tooth, first_beat, beats)
    if marks == 0 { continue }
    add_row(edit out, tooth, marks, beats)
    is_silent = false
  }

  // Without a row, the stave's beats would be lost.
  if is_silent { add_row(edit out, 0, 0, beats) }
}

// Writes all eight bars, and then ends the row after its last beat.
inline fn add_row(edit out: Buffer, tooth: Tooth, marks: u64, beats: Size) {
  require 1 <= beats <= beats_in_stave

  edit row = out.room(96)
  row.store_le64(0, labels[tooth])
  for bar in 0..8 {
    at = label_size + (beats_in_bar + 1) * bar
    row[at..at + 16].copy_from(bars[u8.wrap(marks >> (beats_in_bar * bar))])
  }

  end = label_size + beats + (beats - 1) / beats_in_bar
  row[end..end + 2].copy_from("|\n")
  out.keep(end + 2)
}
