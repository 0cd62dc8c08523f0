// Writes a songbook as it might have been typed. A strip doesn't record bar lines or staves, so
// they're put at regular places.
import ./box { Tooth, note_names }
import ./buffer { Buffer }
import ./grid { Beats }
import ./pages { PackedStave, Page }
import ./paper

const beats_in_bar = 8

const label_size = 5
const labels: List<u64> = note_names.map(name => "{name.pad_end(3)} |".bytes.load_le64_padded())

// The keys of a bar and its bar line, for every pattern of marks.
const bars: [[u8; 16]; 256] = all_bars()

fn all_bars() -> [[u8; 16]; 256] {
  var keys = [[u8('|'); 16]; 256]
  for marks in 0..256 {
    for at in 0..beats_in_bar {
      keys[marks][at] = if (marks >> at) & 1 == 1 { 'x' } else { '.' }
    }
  }

  keys
}

// Types out a page. Each tune has a blank line before it.
pub simd fn add_page(edit out: Buffer, page: Page) {
  page.each_entry(entry => match entry {
    :title(title) => paper.add_title(edit out, title)
    :stave(stave, beats_before) => {
      if beats_before > 0 { out.add("\n") }
      add_stave(edit out, stave)
    }
    :tally(_, _) => {}
  })
}

// Adds a row for each note that's played, from the highest down.
inline fn add_stave(edit out: Buffer, stave: PackedStave) {
  // Without a row, the stave's beats would be lost.
  if stave.teeth == 0 { return add_row(edit out, 0, 0, stave.beats) }

  var teeth = stave.teeth
  for rank in reverse 0..teeth.count_ones() {
    tooth = teeth.bit_width() - 1
    add_row(edit out, tooth, stave.row(rank), stave.beats)
    teeth ^= u32(1) << tooth
  }
}

// Writes all eight bars, and then ends the row after its last beat.
inline fn add_row(edit out: Buffer, tooth: Tooth, marks: u64, beats: Beats) {
  edit row = out.room(96)
  row.store_le64(0, labels[tooth])
  for bar in 0..8 {
    at = label_size + (beats_in_bar + 1) * bar
    row[at..at + 16].copy_from(bars[u8.wrap(marks >> (beats_in_bar * bar))])
  }

  end = label_size + beats + (beats - 1) / beats_in_bar
  row[end..end + 2].copy_from("|\n")
  out.keep(end + 2)
}
