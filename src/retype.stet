// Writes a songbook as it might have been typed. A strip doesn't record bar lines or staves, so
// they're put at regular places.
import ./box { Tooth, note_names, tooth_count }
import ./buffer { Buffer }
import ./pages { PackedStave, Page }
import ./paper

const beats_in_bar = 8

const label_size = 5
const labels: List<u64> = note_names.map(name => "{name.pad_end(3)} |".bytes.load_le64_padded())
const max_row_size = label_size + 8 * (beats_in_bar + 1) + 1

// How far ahead the output is fetched into the nearest cache, which makes storing it quicker.
const look_ahead = 512

// The first 64 bytes after a row's label. Each has the bar that it's in, its beat's bit in that
// bar, and what's typed if that bit isn't set. A bar line has no bit.
data Layout { bar: [u8; 64], bit: [u8; 64], silent: [u8; 64] }

const layout = row_layout()

fn row_layout() -> Layout {
  var made = Layout { bar: [0; 64], bit: [0; 64], silent: ['|'; 64] }
  for at in 0..64 {
    (bar, beat) = (at / (beats_in_bar + 1), at % (beats_in_bar + 1))
    made.bar[at] = u8(bar)
    if beat < beats_in_bar { (made.bit[at], made.silent[at]) = (u8(1) << beat, '.') }
  }

  made
}

// Types out a page. Each tune has a blank line before it.
pub simd fn add_page(edit out: Buffer, page: Page) {
  for entry in page.entries() {
    match entry {
      :title(title) => paper.add_title(edit out, title)
      :stave(stave, beats_before) => {
        if beats_before > 0 { out.add("\n") }
        add_stave(edit out, stave)
      }
      :tally(_, _) => {}
    }
  }
}

// Adds a row for each note that's played, from the highest down.
inline fn add_stave(edit out: Buffer, stave: PackedStave) {
  row_size = label_size + stave.beats + (stave.beats - 1) / beats_in_bar + 2
  edit room = out.room(tooth_count * max_row_size + 2 * look_ahead)

  // Without a row, the stave's beats would be lost.
  if stave.teeth == 0 {
    put_row(edit room, 0, 0, row_size)
    return out.keep(row_size)
  }

  var teeth = stave.teeth, at = 0
  for rank in reverse 0..teeth.count_ones() {
    tooth = teeth.bit_width() - 1
    room.prefetch(at + look_ahead)
    room.prefetch(at + look_ahead + 64)
    put_row(edit room[at..at + max_row_size], tooth, stave.row(rank), row_size)
    teeth ^= u32(1) << tooth
    at += row_size
  }

  out.keep(at)
}

// Writes all eight bars, and then ends the row after `size` bytes.
inline fn put_row(edit row: [u8], tooth: Tooth, marks: u64, size: Int) {
  bars = marks.le_bytes()
  var keys = [u8(0); 64], last_bar = [u8(0); beats_in_bar]
  for at in 0..64 {
    keys[at] = if bars[layout.bar[at] % 8] & layout.bit[at] != 0 { 'x' } else { layout.silent[at] }
  }

  for at in 0..beats_in_bar {
    last_bar[at] = if (bars[7] >> at) & 1 != 0 { 'x' } else { '.' }
  }

  row.store_le64(0, labels[tooth])
  row[label_size..label_size + 64].copy_from(keys)
  row[label_size + 63..label_size + 71].copy_from(last_bar)
  row[size - 2..size].copy_from("|\n")
}
