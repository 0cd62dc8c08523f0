// Writes a songbook as it might have been typed. A strip doesn't record bar lines or staves, so
// each segment becomes a stave, with its bar lines at regular places.
part proofs/retype

import ./appearance
import ./box { Pitch, Shift, spellings, tooth_count, typed_pitch }
import ./buffer { Buffer }
import ./grid { Beats, Segment }
import ./notation
import ./pages { Entry, PackedSegment, Page, Stored }
import ./paper

const beats_in_bar = 8

const label_size = 5
const labels: List<u64> = spellings.map(name => "{name.pad_end(3)} |".bytes.load_le64_padded())
const max_typed_row_size = label_size + 8 * (beats_in_bar + 1) + 1

// How far ahead the output is fetched into the nearest cache, which makes storing it quicker.
const look_ahead = 512

// The first 64 bytes after a row's label. Each has the bar that it's in, its beat's bit in that
// bar, and what's typed if that bit isn't set. A bar line has no bit.
data Layout { bar: [u8; 64], bit: [u8; 64], silent: [u8; 64] }

const layout = row_layout()

fn row_layout() -> Layout {
  var made = Layout { bar: [0; 64], bit: [0; 64], silent: ['|'; 64] }
  for at in 0..64 {
    (bar, beat) = (at / (beats_in_bar + 1), at % (beats_in_bar + 1))
    made.bar[at] = u8(bar)
    if beat < beats_in_bar { (made.bit[at], made.silent[at]) = (u8(1) << beat, '.') }
  }

  made
}

// The first `count` beats of a row, with a bar line after each eight but the last.
spec fn typed_keys(marks: u64, count: Int) -> [u8] {
  if count <= 0 { return [] }
  before = typed_keys(marks, count - 1)
  key: u8 = if has_bit(marks, count - 1) { 'x' } else { '.' }
  if count > 1 and count % 8 == 1 { before + ['|'] + [key] } else { before + [key] }
}

spec fn typed_label(pitch: Int) -> [u8] {
  if not (0 <= pitch < spellings.size) { return [] }
  name = spellings[pitch].bytes
  name + if name.size == 2 { "  |".bytes } else { " |".bytes }
}

spec fn typed_row(pitch: Int, marks: u64, beats: Int) -> [u8] {
  typed_label(pitch) + typed_keys(marks, beats) + "|\n".bytes
}

// The rows of the played teeth, from the highest down to `lowest`.
spec fn typed_rows(segment: Segment, shift: Shift, lowest: Int) -> [u8] {
  require 0 <= lowest
  decreases tooth_count - lowest

  if lowest >= tooth_count { return [] }
  marks = segment.rows[lowest]
  typed_rows(segment, shift, lowest + 1)
    + if marks != 0 { typed_row(typed_pitch(lowest, shift), marks, segment.beats) } else { [] }
}

spec fn typed_stave(segment: Segment, shift: Shift) -> [u8] {
  is_silent = every tooth in 0..tooth_count { segment.rows[tooth] == 0 }
  if is_silent {
    typed_row(typed_pitch(0, shift), 0, segment.beats)
  } else {
    typed_rows(segment, shift, 0)
  }
}

spec fn typed(stored: Stored) -> [u8] {
  match stored.content {
    :title(title) => appearance.title_lines(title)
    :shift(shift) => appearance.shift_line(shift)
    :segment(segment) =>
      (if stored.beats_before > 0 { "\n".bytes } else { [] }) + typed_stave(segment, stored.shift)
    :tally(_) => []
  }
}

// The beats that are typed out mean just the marks that they were typed from.
pub proof fn typed_keys_read_back(marks: u64, beats: Int) {
  require 0 <= beats

  spec keys = typed_keys(marks, beats)
  claim notation.has_no_stray(keys)
  claim notation.beats_in(keys) == range_list(0, beats).map(beat => has_bit(marks, beat))

  if beats > 0 { typed_keys_read_back(marks, beats - 1) }
}

// Types out a page. Each tune has a blank line before it.
pub simd fn add_page(edit out: Buffer, page: Page) {
  // Each stored mark is typed at its own beat and the note that shifts to its tooth,
  // and nothing else is.
  claim out.written() == (old out).written() + page.stored.flat_map(stored => typed(stored))

  spec var done = 0
  for entry in page.entries() {
    invariant 0 <= done <= page.stored.size and _rest.remaining() == page.stored[done..]
    invariant out.written()
      == (old out).written() + page.stored[..done].flat_map(stored => typed(stored))

    add_entry(edit out, entry, proof_only(page.stored[done]))
    spec done += 1
  }
}

inline fn add_entry(edit out: Buffer, entry: Entry, stored: ProofOnly<Stored>) {
  proved require entry.is_stored(stored)
  claim out.written() == (old out).written() + typed(stored)

  match entry {
    :title(title) => paper.add_title(edit out, title)
    :shift(shift) => paper.add_shift(edit out, shift)
    :segment(segment, beats_before, shift) => {
      if beats_before > 0 { out.add("\n") }
      add_stave(edit out, segment, shift)
    }
    :tally(_, _) => {}
  }
}

inline fn add_stave(edit out: Buffer, packed: PackedSegment, shift: Shift) {
  claim out.written() == (old out).written() + typed_stave(packed.segment, shift)

  size = put_stave(edit out.room(tooth_count * max_typed_row_size + 2 * look_ahead), packed, shift)
  out.keep(size)
}

// Writes a row for each note that's played, from the highest down, and returns their size.
inline fn put_stave(edit room: [u8], packed: PackedSegment, shift: Shift) -> Size {
  claim result <= room.size and room[..result] == typed_stave(packed.segment, shift)

  size = typed_row_size(packed.beats)

  // Without a row, the stave's beats would be lost.
  if packed.teeth == 0 {
    put_row(edit room, typed_pitch(0, shift), 0, packed.beats)
    return size
  }

  var teeth = packed.teeth, at = 0
  spec var lowest = tooth_count

  for rank in reverse 0..teeth.count_ones() {
    invariant 0 <= lowest <= tooth_count and rank == count_ones(packed.teeth, lowest)
    invariant every tooth in 0..32 {
      has_bit(teeth, tooth) == (tooth < lowest and has_bit(packed.teeth, tooth))
    }

    invariant 0 <= at <= room.size and room[..at] == typed_rows(packed.segment, shift, lowest)

    tooth = teeth.bit_width() - 1
    proof highest_tooth(packed.teeth, teeth, lowest)
    proof silent_teeth_have_no_rows(packed.segment, shift, tooth + 1, lowest)
    room.prefetch(at + look_ahead)
    room.prefetch(at + look_ahead + 64)
    put_row(
      edit room[at..at + max_typed_row_size],
      typed_pitch(tooth, shift),
      packed.row(rank),
      packed.beats,
    )
    teeth ^= u32(1) << tooth
    at += size
    spec lowest = tooth
  }

  proof no_teeth_are_left(packed.teeth, lowest)
  proof silent_teeth_have_no_rows(packed.segment, shift, 0, lowest)
  prove has_bit(packed.teeth, packed.teeth.trailing_zeros())
  at
}

inline fn typed_row_size(beats: Beats) -> Size {
  label_size + beats + (beats - 1) / beats_in_bar + 2
}

// Writes all eight bars, and then ends the row after its last beat.
inline fn put_row(edit row: [u8], pitch: Pitch, marks: u64, beats: Beats) {
  claim typed_row_size(beats) <= row.size
    and row[..typed_row_size(beats)] == typed_row(pitch, marks, beats)

  (keys, last_bar) = (first_keys(marks), last_keys(marks))
  size = typed_row_size(beats)
  row.store_le64(0, labels[pitch])
  row[label_size..label_size + 64].copy_from(keys)
  row[label_size + 63..label_size + 71].copy_from(last_bar)
  row[size - 2..size].copy_from("|\n")
  proof label_is_typed(pitch)
  proof keys_by_place(marks, beats)
}

inline fn first_keys(marks: u64) -> [u8; 64] {
  claim every at in 0..64 { result[at] == key_at(marks, at) }

  bars = marks.le_bytes()
  var keys = [u8(0); 64]
  for at in 0..64 {
    keys[at] = if bars[layout.bar[at] % 8] & layout.bit[at] != 0 { 'x' } else { layout.silent[at] }
  }

  keys
}

inline fn last_keys(marks: u64) -> [u8; beats_in_bar] {
  claim every at in 0..beats_in_bar { result[at] == key_at(marks, 63 + at) }

  bar = marks.le_bytes()[7]
  var keys = [u8(0); beats_in_bar]
  for at in 0..beats_in_bar {
    keys[at] = if (bar >> at) & 1 != 0 { 'x' } else { '.' }
  }

  keys
}
