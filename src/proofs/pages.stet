// The bytes of a page, and why they read back as what was stored.
part of pages

spec fn bytes_of(word: u64, size: Int) -> [u8] {
  require 0 <= size <= 8

  range_list(0, size).map(at => byte_of(word, at))
}

// A bit for each of the first `count` teeth that's played.
spec fn teeth_of(segment: Segment, count: Int) -> u32 {
  require 0 <= count <= tooth_count
  claim every tooth in 0..64 {
    has_bit(result, tooth) == (tooth < count and segment.rows[tooth] != 0)
  }

  if count == 0 { return 0 }
  teeth_of(segment, count - 1)
    | if segment.rows[count - 1] != 0 { u32(1) <<% (count - 1) } else { 0 }
}

spec fn head_of(segment: Segment) -> [u8] {
  [u8(segment.beats)] + bytes_of(teeth_of(segment, tooth_count), 3)
}

// The rows of the first `count` teeth.
spec fn packed_rows(segment: Segment, count: Int) -> [u8] {
  require 0 <= count <= tooth_count

  if count == 0 { return [] }
  row = segment.rows[count - 1]
  packed_rows(segment, count - 1)
    + if row != 0 { bytes_of(row, packed_row_size(segment.beats)) } else { [] }
}

spec fn packed(segment: Segment) -> [u8] { head_of(segment) + packed_rows(segment, tooth_count) }

spec fn encoded(stored: Stored) -> [u8] {
  claim result.size > 0

  match stored.content {
    :title(title) => [u8(title_tag)] + title + ['\n']
    :shift(shift) => [u8(shift_tag), u8(shift + max_shift)]
    :segment(segment) => packed(segment)
    :tally(holes) => [u8(tally_tag)] + leb128.encoding(max(holes, 0))
  }
}

spec fn Stored.is_valid(self) -> Bool {
  match @content {
    :title(title) => not title.has('\n')
    :shift(_) => true
    :segment(segment) => segment.is_trim()
    :tally(holes) => 0 <= holes <= 1 << 56
  }
}

spec fn Stored.beats_after(self) -> Int {
  match @content {
    :title(_) | :shift(_) => @beats_before
    :segment(segment) => @beats_before + segment.beats
    :tally(_) => 0
  }
}

spec fn beats_after(entries: [Stored], count: Int, beats_before: Int) -> Int {
  require 0 <= count <= entries.size

  if count == 0 { beats_before } else { entries[count - 1].beats_after() }
}

// Each begins at the beat where the one before it ended, so a page needn't have their numbers.
spec fn are_in_order(entries: [Stored], beats_before: Int) -> Bool {
  every at in 0..entries.size {
    entries[at].is_valid() and entries[at].beats_before == beats_after(entries, at, beats_before)
  }
}

spec fn Stored.shift_after(self) -> Int {
  match @content {
    :title(_) | :segment(_) => @shift
    :shift(shift) => shift
    :tally(_) => 0
  }
}

spec fn shift_after(entries: [Stored], count: Int, shift_before: Int) -> Int {
  require 0 <= count <= entries.size

  if count == 0 { shift_before } else { entries[count - 1].shift_after() }
}

// A shift lasts from its own entry to the end of its tune, so a segment's bytes needn't have it.
spec fn keep_shift(entries: [Stored], shift_before: Int) -> Bool {
  every at in 0..entries.size { entries[at].shift == shift_after(entries, at, shift_before) }
}

spec fn all_encoded(entries: [Stored]) -> [u8] {
  claim entries.size == 0 or result.size > 0 by {
    if entries.size > 0 { prove entries == [entries[0]] + entries[1..] }
  }

  entries.flat_map(stored => encoded(stored))
}

spec fn is_open_page(bytes: [u8], entries: [Stored], beats_before: Int, beats: Int) -> Bool {
  bytes == all_encoded(entries)
    and are_in_order(entries, beats_before)
    and beats == beats_after(entries, entries.size, beats_before)
}

spec fn is_page(bytes: [u8], entries: [Stored], beats_before: Int, shift: Int) -> Bool {
  bytes == all_encoded(entries) + repeated_byte(0, margin)
    and are_in_order(entries, beats_before)
    and keep_shift(entries, shift)
}

proof fn first_of_page(bytes: [u8], entries: [Stored], beats_before: Int, shift: Int) {
  require is_page(bytes, entries, beats_before, shift), bytes.size > margin
  claim entries.size > 0 and entries[0].is_valid() and entries[0].beats_before == beats_before
  claim entries[0].shift == shift and appears_at(bytes, encoded(entries[0]), 0)
  claim is_page(
    bytes[encoded(entries[0]).size..],
    entries[1..],
    entries[0].beats_after(),
    entries[0].shift_after(),
  )

  prove entries == [entries[0]] + entries[1..]
}

spec fn segment_in(stored: Stored) -> Segment {
  if stored.content is :segment(segment) {
    segment
  } else {
    Segment { beats: 1, rows: [0; tooth_count] }
  }
}

proof fn segment_reads_back(bytes: [u8], stored: Stored) {
  spec segment = segment_in(stored)

  require appears_at(bytes, encoded(stored), 0)
  require bytes[0] != title_tag, bytes[0] != shift_tag, bytes[0] != tally_tag

  claim stored.content is :segment(_) and bytes.size >= 4 and bytes[0] == segment.beats
  claim bytes.load_le32(0) >> 8 == teeth_of(segment, tooth_count)
  claim appears_at(bytes[4..], packed_rows(segment, tooth_count), 0)
  claim encoded(stored).size
    == 4 + teeth_of(segment, tooth_count).count_ones() * packed_row_size(segment.beats)

  prove bytes[0] == encoded(stored)[0]
  prove encoded(stored) == packed(segment)
  teeth = teeth_of(segment, tooth_count)
  prove teeth < 1 << 24 by bits
  prove bytes[1] == byte_of(teeth, 0)
    and bytes[2] == byte_of(teeth, 1)
    and bytes[3] == byte_of(teeth, 2)
  prove every at in 0..packed_rows(segment, tooth_count).size {
    bytes[4..][at] == packed(segment)[4 + at]
  }

  size_of_rows(segment, tooth_count)
  prove every count in tooth_count..=64 {
    count_ones(teeth, count) == count_ones(teeth, tooth_count)
  }
}

proof fn size_of_rows(segment: Segment, count: Int) {
  require 0 <= count <= tooth_count
  claim packed_rows(segment, count).size
    == count_ones(teeth_of(segment, tooth_count), count) * packed_row_size(segment.beats)

  if count > 0 { size_of_rows(segment, count - 1) }
}

proof fn row_reads_back(segment: Segment, rows: [u8], tooth: Int, start: Int) {
  require segment.is_trim(), appears_at(rows, packed_rows(segment, tooth_count), 0)
  require 0 <= tooth < tooth_count, segment.rows[tooth] != 0
  require start
      == count_ones(teeth_of(segment, tooth_count), tooth) * packed_row_size(segment.beats),
    start + 8 <= rows.size
  claim grid.first_beats(rows.load_le64(start), segment.beats) == segment.rows[tooth]

  (row, word, size) = (segment.rows[tooth], rows.load_le64(start), packed_row_size(segment.beats))
  size_of_rows(segment, tooth)
  prove every count in tooth + 1..=tooth_count {
    packed_rows(segment, tooth + 1).is_prefix_of(packed_rows(segment, count))
  }

  prove every at in 0..size {
    packed_rows(segment, tooth + 1)[start + at] == byte_of(row, at)
  }

  loaded_word_has_bytes(rows, start)
  same_first_beats(word, row, segment.beats)
}

proof fn same_first_beats(word: u64, row: u64, beats: Beats) {
  require every at in 0..8 {
    if 8 * at < beats { byte_of(word, at) == byte_of(row, at) }
  }

  require every beat in 0..64 { beat < beats or not has_bit(row, beat) }
  claim grid.first_beats(word, beats) == row by bits
}
