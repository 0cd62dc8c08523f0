// How a strip looks on paper: a title, a column for each tooth and a numbered line for each beat.
part proofs/paper

import masks
import ./appearance {
  beat_line, beat_lines, chord_of, edged, line_end, segment_chords, strip_chord, strip_chords,
}
import ./box { Shift, note_names, tooth_count }
import ./buffer { Buffer }
import ./grid { Beats, Holes, Melody, Strip, max_beats }
import ./pages { Entry, Page, PackedSegment, Stored }
import ./top_lines { shift_prefix, title_prefix }

const hole = "O "
const no_hole = ". "
const edge = "| "

// Each note's name runs down its column, above the strip's leading edge.
pub const heading: List<Text> = [
  name_line(name => name[..1]),
  name_line(name => if name.size == 3 { name[1..2] } else { " " }),
  name_line(name => name[name.size - 1..]),
  "+-------------- this end in --------------+",
]

pub const last_edge = "+-----------------------------------------+"

pub const heading_text = "{heading.join("\n")}\n"

// A beat's line has 22 columns of two bytes before its number: the left edge, the teeth and the
// right edge.
const cells_size = 44
const all_columns: u32 = (1 << (tooth_count + 2)) - 1

// These have the text of eight columns each, for every pattern of holes.
const low_cells = cells_from(0)
const middle_cells = cells_from(8)
const high_cells = cells_from(16)

const full_line = "{edge}{hole.repeat(tooth_count)}{edge}".pad_end(64)
const silent_line = "{edge}{no_hole.repeat(tooth_count)}{edge}".pad_end(64)

// The ends of the first lines of a strip. Each has a beat's number and a line feed in its low
// bytes, and the size of the whole line in its top byte.
type LineEnds { ends: List<u64> }
  claim @ends.size == 10_000 and every number, end in @ends { is_end_of(end, number) }

const line_ends = all_line_ends()

// The bytes of such an end that are text, for each size of line.
const end_masks: List<u64> =
  List.filled_by(256, size => (u64(1) << (8 * (size - cells_size).clamp(0, 7))) - 1)

const max_line_size = cells_size + 5

// This is enough for eight lines whatever their top bytes say, so their stores need no guards.
const bar_room = 8 * 256

// How far ahead the output is fetched into the nearest cache, which makes storing it quicker.
const look_ahead = 1024

fn name_line(part: fn(Str) -> Str) -> Text {
  "  {note_names.map(name => "{part(name)}").join(" ").trim_end()}"
}

fn all_line_ends() -> LineEnds {
  LineEnds { ends: List.filled_by(10_000, number => packed_end(number)) }
}

fn packed_end(number: Size) -> u64 {
  require number < 10_000

  claim is_end_of(result, number)

  end = "{number}\n"
  proof size_of_end(number)
  text = end.bytes.load_le64_padded()
  text | (u64(cells_size + end.size) << 56)
}

fn cells_from(first_column: Int) -> [[u8; 16]; 256] {
  claim every holes in 0..256 { are_cells(result[holes], u8(holes), first_column) }

  var cells = [[u8(0); 16]; 256]
  for holes in 0..256 { cells[holes] = eight_cells(u8(holes), first_column) }
  cells
}

fn eight_cells(holes: u8, first_column: Int) -> [u8; 16] {
  claim are_cells(result, holes, first_column)

  var cells = [u8(0); 16]
  for at in 0..8 {
    is_tooth = 1 <= first_column + at <= tooth_count
    cell = if not is_tooth { edge } else if (holes >> at) & 1 == 1 { hole } else { no_hole }
    cells[2 * at..2 * at + 2].copy_from(cell)
  }

  cells
}

pub spec fn printed(stored: Stored) -> [u8] {
  match stored.content {
    :title(title) => appearance.title_lines(title)
    :shift(shift) => appearance.shift_line(shift)
    :segment(segment) =>
      heading_at(stored.beats_before) + beat_lines(segment_chords(segment), stored.beats_before)
    :tally(holes) => last_edge.bytes + ['\n'] + appearance.tally_line(stored.beats_before, holes)
  }
}

// The heading comes with a tune's first beat, and so under its title and any shift.
spec fn heading_at(beats_before: Int) -> [u8] {
  if beats_before == 0 { heading_text.bytes } else { [] }
}

// What's stored of a melody prints as if its marks had been moved one at a time: a line for each of
// its beats, with a hole for each of its marks.
pub proof fn melody_is_punched(melody: Melody, beats_before: Size, shift: Shift) {
  claim pages.segments_of(melody, beats_before, shift, melody.segment_count())
      .flat_map(stored => printed(stored))
    == (if melody.beats > 0 { heading_at(beats_before) } else { [] })
      + beat_lines(appearance.melody_chords(melody, melody.beats), beats_before)

  first_segments_are_punched(melody, beats_before, shift, melody.segment_count())
}

// Prints a page. Each tune has a blank line before it.
pub simd fn add_page(edit out: Buffer, page: Page) {
  // Each stored beat gets one line, with a hole for each of its marks, and nothing else is printed.
  claim out.written() == (old out).written() + page.stored.flat_map(stored => printed(stored))

  spec var done = 0
  for entry in page.entries() {
    invariant 0 <= done <= page.stored.size and _rest.remaining() == page.stored[done..]
    invariant out.written()
      == (old out).written() + page.stored[..done].flat_map(stored => printed(stored))

    add_entry(edit out, entry, proof_only(page.stored[done]))
    spec done += 1
  }
}

inline fn add_entry(edit out: Buffer, entry: Entry, stored: ProofOnly<Stored>) {
  proved require entry.is_stored(stored)
  claim out.written() == (old out).written() + printed(stored)

  match entry {
    :title(title) => add_title(edit out, title)
    :shift(shift) => add_shift(edit out, shift)
    :segment(segment, beats_before, _) => {
      if beats_before == 0 { out.add(heading_text) }
      add_beats(edit out, strip_of(segment), segment.beats, beats_before)
    }
    :tally(beats, holes) => {
      out.add(last_edge)
      out.add("\n")
      add_tally(edit out, beats, holes)
    }
  }
}

inline fn strip_of(packed: PackedSegment) -> Strip {
  // There's a hole for each stored mark, and no other, not even after the last beat.
  claim every tooth in 0..tooth_count {
    every beat in 0..64 {
      result.plays(tooth, beat)
        == (beat < packed.beats and has_bit(packed.segment.rows[tooth], beat))
    }
  }

  claim strip_chords(result, 0, packed.beats) == segment_chords(packed.segment)

  packed.unpack().to_strip()
}

// Writes lines eight at a time, and drops those after the last beat.
inline fn add_beats(edit out: Buffer, strip: Strip, beats: Beats, beats_before: Size) {
  claim out.written() == (old out).written() + first_lines(strip, beats, beats_before)

  ends =
    line_ends_after(beats_before) else return add_late_beats(edit out, strip, beats, beats_before)
  bars = (beats + 7) / 8
  put_bars(
    edit out.room(max_beats * max_line_size + bar_room),
    strip,
    bars,
    ends,
    proof_only(beats_before),
  )
  proof size_of_first_lines(strip, beats, beats_before)
  proof lines_only_grow(strip, beats, 8 * bars, beats_before)
  out.keep(size_of_lines(beats_before + beats) - size_of_lines(beats_before))
}

inline fn put_bars(
  edit room: [u8],
  strip: Strip,
  bars: Int,
  ends: [u64],
  beats_before: ProofOnly<Int>,
) {
  proved require 0 <= bars <= 8, are_ends_after(ends, beats_before)
  claim first_lines(strip, 8 * bars, beats_before).is_prefix_of(room)

  var at = 0
  for bar in 0..bars {
    // A line's extra bytes lie after it, where the next line is written over them.
    invariant 0 <= at <= room.size and room[..at] == first_lines(strip, 8 * bar, beats_before)

    spec before = room[..at]
    size = put_bar(edit room[at..at + bar_room], strip, bar, ends, beats_before, proof_only(before))
    at += size
  }
}

// Returns the size of the bar's lines.
inline fn put_bar(
  edit lines: [u8],
  strip: Strip,
  bar: Int,
  ends: [u64],
  beats_before: ProofOnly<Int>,
  before: ProofOnly<List<u8>>,
) -> Int {
  proved require 0 <= bar < 8,
    are_ends_after(ends, beats_before),
    before == first_lines(strip, 8 * bar, beats_before)
  claim 0 <= result <= lines.size
    and before + lines[..result] == first_lines(strip, 8 * bar + 8, beats_before)

  for cache_line in 0..6 { lines.prefetch(look_ahead + 64 * cache_line) }
  var size = 0
  for beat in 0..8 {
    // Each beat adds its own line to those before it.
    invariant 0 <= size <= lines.size
      and before + lines[..size] == first_lines(strip, 8 * bar + beat, beats_before)

    (holes, end) = (strip.holes_at(bar, beat), ends[8 * bar + beat])
    put_line(edit lines[size..size + 64], holes, end)
    proof one_more_line(strip, 8 * bar + beat, holes, beats_before)
    size += Int(end >> 56)
  }

  size
}

// Writes lines whose numbers aren't in the table.
fn add_late_beats(edit out: Buffer, strip: Strip, beats: Beats, beats_before: Size) {
  claim out.written() == (old out).written() + first_lines(strip, beats, beats_before)

  for beat in 0..beats {
    holes = strip.holes_at(beat / 8, beat % 8)
    proof one_more_line(strip, beat, holes, beats_before)
    add_beat(edit out, holes, beats_before + beat + 1)
  }
}

// Returns the ends of the next 64 lines, if the table has them.
inline fn line_ends_after(beats: Size) -> [u64]? {
  claim if result is some(ends) { are_ends_after(ends, beats) }

  line_ends.ends.slice(beats + 1, beats + 1 + max_beats)
}

// Returns the size of a strip's first lines.
inline fn size_of_lines(count: Size) -> Int {
  require count < 10_000

  (cells_size + 2) * count + max(count - 9, 0) + max(count - 99, 0) + max(count - 999, 0)
}

pub fn add_title(edit out: Buffer, title: [u8]) {
  claim out.written() == (old out).written() + appearance.title_lines(title)

  out.add("\n")
  out.add(title_prefix)
  out.add(" ")
  out.add(title)
  out.add("\n")
}

pub fn add_shift(edit out: Buffer, shift: Shift) {
  require shift != 0

  claim out.written() == (old out).written() + appearance.shift_line(shift)

  out.add(shift_prefix)
  if shift > 0 { out.add(" +") } else { out.add(" -") }
  out.add_number(u64(shift.abs()))
  out.add("\n")
}

pub inline fn add_beat(edit out: Buffer, holes: Holes, number: Size) {
  claim out.written() == (old out).written() + beat_line(chord_of(holes), number)

  put_line(edit out.room(64), holes, 0)
  out.keep(cells_size)
  out.add_number(u64(number))
  out.add("\n")
}

// Writes a beat's line, and a few bytes too many.
inline fn put_line(edit line: [u8], holes: Holes, end: u64) {
  require line.size == 64

  claim line[..cells_size] == edged(chord_of(holes))
  claim every at in 0..8 { line[cells_size + at] == byte_of(end, at) }

  line[..16].copy_from(low_cells[u8.wrap(holes)])
  line[16..32].copy_from(middle_cells[u8.wrap(holes >> 8)])
  line[32..48].copy_from(high_cells[u8.wrap(holes >> 16)])
  line.store_le64(cells_size, end)
  proof tables_make_line(line, holes)
}

// The text from `start` to `end` is the lines of `count` beats of `strip`, whose other beats are as
// they were.
pub spec fn has_read(
  text: [u8],
  start: Int,
  end: Int,
  was: Strip,
  strip: Strip,
  beats_before: Int,
  count: Int,
) -> Bool {
  first = beats_before % max_beats
  0 <= start <= end <= text.size
    and 0 <= count <= max_beats - first
    and text[start..end] == beat_lines(strip_chords(strip, first, first + count), beats_before)
    and every beat in 0..max_beats {
      first <= beat < first + count or strip_chord(strip, beat) == strip_chord(was, beat)
    }
}

// Reads beats' lines from `at` on, as far as the end of a segment, and returns how many it read. It
// stops at a line that isn't exactly as it would be printed, and may leave others too.
pub inline fn read_beats(text: [u8], edit at: Size, beats_before: Size, edit strip: Strip) -> Size {
  proved require at <= text.size

  // What it passes over is exactly the lines of the beats that it sets, and it sets no others.
  claim has_read(text, old at, at, old strip, strip, beats_before, result)

  first = beats_before % max_beats
  ends = line_ends_after(beats_before - first) else return 0
  if first % 8 != 0 { return 0 }
  last_start = text.size - 64
  var start = at
  for bar in first / 8..8 {
    invariant has_read(text, at, start, old strip, strip, beats_before, 8 * bar - first)

    for beat in 0..8 {
      spec (count, before) = (8 * bar + beat - first, strip)
      end = ends[8 * bar + beat]
      found = if start <= last_start {
        holes_if_as_printed(text[start..start + 64], end, proof_only(beats_before + count + 1))
      } else {
        none
      }

      holes = found else {
        at = start
        return 8 * bar + beat - first
      }

      strip.set(bar, beat, holes)
      proof one_more_is_read(
        text,
        at,
        start,
        start + Int(end >> 56),
        old strip,
        before,
        strip,
        holes,
        beats_before,
        count,
      )
      start += Int(end >> 56)
    }
  }

  at = start
  max_beats - first
}

inline fn holes_if_as_printed(line: [u8], end: u64, number: ProofOnly<Int>) -> Holes? {
  proved require line.size == 64 and is_end_of(end, number)
  claim if result is some(holes) {
    grid.is_on_teeth(holes) and line[..Int(end >> 56)] == beat_line(chord_of(holes), number)
  }

  (full, silent) = (matching_columns(line, full_line), matching_columns(line, silent_line))
  if ~(full | silent) & all_columns != 0 { return none }
  if (line.load_le64(cells_size) ^ end) & end_masks[end >> 56] != 0 { return none }
  holes = full & grid.tooth_columns  // The edges match both lines.
  proof matches_make_line(line, full, silent)
  proof masked_end_matches(line, end, number)
  holes
}

inline fn matching_columns(line: [u8], other: [u8]) -> u32 {
  proved require line.size == 64 and other.size == 64
  claim are_matches(result, line, other)

  masks.bitmask_x32(column => line.load_le16(2 * column) == other.load_le16(2 * column))
}

// Returns the holes that a beat's line shows. The rest of the line isn't looked at.
pub fn holes_in(line: [u8]) -> Holes {
  claim grid.is_on_teeth(result)

  var holes = u32(0)
  for tooth in 0..tooth_count {
    holes |= u32(Int(line.get(2 + 2 * tooth) == hole[0])) << (tooth + 1)
  }

  holes
}

pub fn add_tally(edit out: Buffer, beats: Size, holes: Size) {
  claim out.written() == (old out).written() + appearance.tally_line(beats, holes)

  add_with_commas(edit out, beats)
  if beats == 1 { out.add(" beat, ") } else { out.add(" beats, ") }
  add_with_commas(edit out, holes)
  if holes == 1 { out.add(" hole\n") } else { out.add(" holes\n") }
}

// Most counts have no comma, and then this doesn't allocate.
fn add_with_commas(edit out: Buffer, count: Size) {
  claim out.written() == (old out).written() + decimal_with_commas(count)

  if count < 1000 { out.add_number(u64(count)) } else { out.add(count.with_commas()) }
}
