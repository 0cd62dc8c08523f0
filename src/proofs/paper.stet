// Why the tables give the lines that appearance.stet describes.
part of paper

spec fn first_lines(strip: Strip, count: Int, beats_before: Int) -> [u8] {
  beat_lines(strip_chords(strip, 0, count), beats_before)
}

spec fn are_cells(cells: [u8; 16], holes: u8, first_column: Int) -> Bool {
  every at in 0..8 {
    is_tooth = 1 <= first_column + at <= tooth_count
    cells[2 * at] == (if not is_tooth { '|' } else if has_bit(holes, at) { 'O' } else { '.' })
      and cells[2 * at + 1] == ' '
  }
}

spec fn is_end_of(end: u64, number: Int) -> Bool {
  text = line_end(number)
  text.size <= 5
    and end >> 56 == cells_size + text.size
    and every at in 0..text.size { byte_of(end, at) == text[at] }
}

spec fn are_ends_after(ends: [u64], beats: Int) -> Bool {
  ends.size == max_beats
    and 0 <= beats < 10_000 - max_beats
    and every at in 0..max_beats { is_end_of(ends[at], beats + at + 1) }
}

proof fn size_of_end(number: Int) {
  require 0 <= number < 10_000
  claim line_end(number).size == 2 + Int(number > 9) + Int(number > 99) + Int(number > 999)
}

proof fn tables_make_line(line: [u8], holes: Holes) {
  require line.size == 64
  require every at in 0..16 { line[at] == low_cells[u8.wrap(holes)][at] }
  require every at in 0..16 { line[16 + at] == middle_cells[u8.wrap(holes >> 8)][at] }
  require every at in 0..12 { line[32 + at] == high_cells[u8.wrap(holes >> 16)][at] }
  claim line[..cells_size] == edged(chord_of(holes))

  prove are_cells(low_cells[u8.wrap(holes)], u8.wrap(holes), 0)
  prove are_cells(middle_cells[u8.wrap(holes >> 8)], u8.wrap(holes >> 8), 8)
  prove are_cells(high_cells[u8.wrap(holes >> 16)], u8.wrap(holes >> 16), 16)
}

spec fn shows_column(line: [u8], holes: Holes, column: Int) -> Bool {
  require 0 <= column, 2 * column + 2 <= line.size

  is_tooth = 1 <= column <= tooth_count
  line[2 * column] == (if not is_tooth { '|' } else if has_bit(holes, column) { 'O' } else { '.' })
    and line[2 * column + 1] == ' '
}

proof fn columns_make_line(line: [u8], holes: Holes) {
  require line.size >= cells_size,
    every column in 0..tooth_count + 2 { shows_column(line, holes, column) }
  claim line[..cells_size] == edged(chord_of(holes))

  prove every at in 0..cells_size { line[at] == edged(chord_of(holes))[at] } by {
    prove shows_column(line, holes, at / 2)
  }
}

proof fn one_more_line(strip: Strip, beat: Int, holes: Holes, beats_before: Int) {
  require 0 <= beat,
    every tooth in 0..tooth_count { has_bit(holes, tooth + 1) == strip.plays(tooth, beat) }
  claim first_lines(strip, beat + 1, beats_before)
    == first_lines(strip, beat, beats_before) + beat_line(chord_of(holes), beats_before + beat + 1)

  prove chord_of(holes) == strip_chord(strip, beat)
}

proof fn next_line(strip: Strip, beat: Int, beats_before: Int) {
  require 0 <= beat
  claim first_lines(strip, beat + 1, beats_before)
    == first_lines(strip, beat, beats_before)
      + beat_line(strip_chord(strip, beat), beats_before + beat + 1)
}

proof fn lines_only_grow(strip: Strip, fewer: Int, more: Int, beats_before: Int) {
  require 0 <= fewer <= more
  claim first_lines(strip, fewer, beats_before).is_prefix_of(first_lines(strip, more, beats_before))

  if fewer < more {
    lines_only_grow(strip, fewer, more - 1, beats_before)
    next_line(strip, more - 1, beats_before)
  }
}

proof fn size_of_first_lines(strip: Strip, count: Int, beats_before: Int) {
  require 0 <= count, 0 <= beats_before, beats_before + count < 10_000
  claim first_lines(strip, count, beats_before).size
    == size_of_lines(beats_before + count) - size_of_lines(beats_before)

  if count > 0 {
    size_of_first_lines(strip, count - 1, beats_before)
    size_of_end(beats_before + count)
  }
}

spec fn are_matches(columns: u32, line: [u8], other: [u8]) -> Bool {
  line.size == 64 and other.size == 64 and every column in 0..32 {
    has_bit(columns, column)
      == (line[2 * column] == other[2 * column] and line[2 * column + 1] == other[2 * column + 1])
  }
}

proof fn matches_make_line(line: [u8], full: u32, silent: u32) {
  require are_matches(full, line, full_line), are_matches(silent, line, silent_line)
  require ~(full | silent) & all_columns == 0

  spec holes = full & grid.tooth_columns
  claim line[..cells_size] == edged(chord_of(holes))

  columns_make_line(line, holes)
}

proof fn masked_end_matches(line: [u8], end: u64, number: Int) {
  require line.size == 64, is_end_of(end, number)
  require (line.load_le64(cells_size) ^ end) & end_masks[Int(end >> 56)] == 0
  claim every at in 0..line_end(number).size { line[cells_size + at] == byte_of(end, at) }

  (word, size) = (line.load_le64(cells_size), line_end(number).size)
  prove every at in 0..5 { at >= size or byte_of(word, at) == byte_of(end, at) }
}

proof fn one_more_is_read(
  text: [u8],
  start: Int,
  end: Int,
  new_end: Int,
  was: Strip,
  strip: Strip,
  new_strip: Strip,
  holes: Holes,
  beats_before: Int,
  count: Int,
) {
  spec first = beats_before % max_beats

  require has_read(text, start, end, was, strip, beats_before, count),
    0 <= beats_before,
    first + count < max_beats
  require end <= new_end <= text.size,
    text[end..new_end] == beat_line(chord_of(holes), beats_before + count + 1)
  require appearance.has_new_beat(strip, new_strip, first + count, holes)

  claim has_read(text, start, new_end, was, new_strip, beats_before, count + 1)

  appearance.new_beat_adds_line(strip, new_strip, first, first + count, holes, beats_before)
}

proof fn first_segments_are_punched(melody: Melody, beats_before: Size, shift: Shift, count: Int) {
  require 0 <= count <= melody.segment_count()
  claim pages.segments_of(melody, beats_before, shift, count).flat_map(stored => printed(stored))
    == (if count > 0 { heading_at(beats_before) } else { [] })
      + beat_lines(appearance.melody_chords(melody, min(64 * count, melody.beats)), beats_before)

  if count > 0 {
    first_segments_are_punched(melody, beats_before, shift, count - 1)
    (segment, start) = (melody.segment(count - 1), 64 * (count - 1))
    before = appearance.melody_chords(melody, start)

    prove appearance.melody_chords(melody, start + segment.beats)
      == before + segment_chords(segment)
    appearance.lines_join(before, segment_chords(segment), beats_before)
  }
}
