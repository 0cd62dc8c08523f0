// Writes a songbook as it might have been typed. A strip doesn't record bar lines or staves, so
// they're put at regular places.
import ./box { Tooth, note_names, tooth_count }
import ./grid { Melody }
import ./songbook { Songbook, title_prefix }

const beats_in_bar = 8
const beats_in_stave = 64

const row_starts: List<Text> = note_names.map(name => "{name.pad_end(3)} |")

pub fn print<E>(book: Songbook, write: fn([u8]) fails E) fails E {
  var out = List<u8>()
  for at, tune in book.tunes {
    if at > 0 { out.push('\n') }
    out.extend("{title_prefix} {tune.title}\n")
    for done in 0..tune.beats by beats_in_stave {
      if done > 0 { out.push('\n') }
      beats = min(beats_in_stave, tune.beats - done)
      add_stave(edit out, book.melody, tune.first_beat + done, beats)
      write(out)
      out.clear()
    }
  }
}

// Adds a row for each note that's played, from the highest down.
fn add_stave(edit out: List<u8>, melody: Melody, first_beat: Size, beats: Size) {
  var is_silent = true
  for tooth in reverse 0..tooth_count {
    marks = melody.marks_at(tooth, first_beat, beats)
    if marks == 0 { continue }
    add_row(edit out, tooth, marks, beats)
    is_silent = false
  }

  // Without a row, the stave's beats would be lost.
  if is_silent { add_row(edit out, 0, 0, beats) }
}

fn add_row(edit out: List<u8>, tooth: Tooth, marks: u64, beats: Size) {
  out.extend(row_starts[tooth])
  for bar in 0..beats by beats_in_bar {
    var keys = [u8(0); beats_in_bar]
    for at in 0..beats_in_bar {
      keys[at] = if (marks >> (bar + at)) & 1 == 1 { 'x' } else { '.' }
    }

    out.extend(keys[..min(beats_in_bar, beats - bar)])
    out.push('|')
  }

  out.push('\n')
}
