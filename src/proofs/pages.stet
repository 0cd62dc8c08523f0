// The bytes of a page, and why they read back as what was stored.
part of pages

spec fn bytes_of(word: u64, size: Int) -> [u8] {
  require 0 <= size <= 8

  range_list(0, size).map(at => byte_of(word, at))
}

// A bit for each of the first `count` teeth that's played.
spec fn teeth_of(stave: Stave, count: Int) -> u32 {
  require 0 <= count <= tooth_count
  claim every tooth in 0..64 {
    has_bit(result, tooth) == (tooth < count and stave.rows[tooth] != 0)
  }

  if count == 0 { return 0 }
  teeth_of(stave, count - 1) | if stave.rows[count - 1] != 0 { u32(1) <<% (count - 1) } else { 0 }
}

spec fn head_of(stave: Stave) -> [u8] {
  [u8(stave.beats)] + bytes_of(teeth_of(stave, tooth_count), 3)
}

// The rows of the first `count` teeth.
spec fn packed_rows(stave: Stave, count: Int) -> [u8] {
  require 0 <= count <= tooth_count

  if count == 0 { return [] }
  row = stave.rows[count - 1]
  packed_rows(stave, count - 1) + if row != 0 { bytes_of(row, row_size(stave.beats)) } else { [] }
}

spec fn packed(stave: Stave) -> [u8] { head_of(stave) + packed_rows(stave, tooth_count) }

spec fn encoded(stored: Stored) -> [u8] {
  claim result.size > 0

  match stored.content {
    :title(title) => [u8(title_tag)] + title + ['\n']
    :shift(shift) => [u8(shift_tag), u8(shift + max_shift)]
    :stave(stave) => packed(stave)
    :tally(holes) => [u8(tally_tag)] + leb128.encoding(max(holes, 0))
  }
}

spec fn Stored.is_valid(self) -> Bool {
  match @content {
    :title(title) => not title.has('\n')
    :shift(_) => true
    :stave(stave) => stave.is_trim()
    :tally(holes) => 0 <= holes <= 1 << 56
  }
}

spec fn Stored.beats_after(self) -> Int {
  match @content {
    :title(_) | :shift(_) => @beats_before
    :stave(stave) => @beats_before + stave.beats
    :tally(_) => 0
  }
}

spec fn beats_after(entries: [Stored], count: Int, beats_before: Int) -> Int {
  require 0 <= count <= entries.size

  if count == 0 { beats_before } else { entries[count - 1].beats_after() }
}

// Each begins at the beat where the one before it ended, so a page needn't have their numbers.
spec fn are_in_order(entries: [Stored], beats_before: Int) -> Bool {
  every at in 0..entries.size {
    entries[at].is_valid() and entries[at].beats_before == beats_after(entries, at, beats_before)
  }
}

spec fn Stored.shift_after(self) -> Int {
  match @content {
    :title(_) | :stave(_) => @shift
    :shift(shift) => shift
    :tally(_) => 0
  }
}

spec fn shift_after(entries: [Stored], count: Int, shift_before: Int) -> Int {
  require 0 <= count <= entries.size

  if count == 0 { shift_before } else { entries[count - 1].shift_after() }
}

// A shift lasts from its own entry to the end of its tune, so a stave's bytes needn't have it.
spec fn keep_shift(entries: [Stored], shift_before: Int) -> Bool {
  every at in 0..entries.size { entries[at].shift == shift_after(entries, at, shift_before) }
}

spec fn all_encoded(entries: [Stored]) -> [u8] {
  claim entries.size == 0 or result.size > 0 by {
    if entries.size > 0 { prove entries == [entries[0]] + entries[1..] }
  }

  entries.flat_map(stored => encoded(stored))
}

spec fn is_open_page(bytes: [u8], entries: [Stored], beats_before: Int, beats: Int) -> Bool {
  bytes == all_encoded(entries)
    and are_in_order(entries, beats_before)
    and beats == beats_after(entries, entries.size, beats_before)
}

spec fn is_page(bytes: [u8], entries: [Stored], beats_before: Int, shift: Int) -> Bool {
  bytes == all_encoded(entries) + repeated_byte(0, margin)
    and are_in_order(entries, beats_before)
    and keep_shift(entries, shift)
}

proof fn first_of_page(bytes: [u8], entries: [Stored], beats_before: Int, shift: Int) {
  require is_page(bytes, entries, beats_before, shift), bytes.size > margin
  claim entries.size > 0 and entries[0].is_valid() and entries[0].beats_before == beats_before
  claim entries[0].shift == shift and appears_at(bytes, encoded(entries[0]), 0)
  claim is_page(
    bytes[encoded(entries[0]).size..],
    entries[1..],
    entries[0].beats_after(),
    entries[0].shift_after(),
  )

  prove entries == [entries[0]] + entries[1..]
}

spec fn stave_in(stored: Stored) -> Stave {
  if stored.content is :stave(stave) { stave } else { Stave { beats: 1, rows: [0; tooth_count] } }
}

proof fn stave_reads_back(bytes: [u8], stored: Stored) {
  spec stave = stave_in(stored)

  require appears_at(bytes, encoded(stored), 0)
  require bytes[0] != title_tag, bytes[0] != shift_tag, bytes[0] != tally_tag

  claim stored.content is :stave(_) and bytes.size >= 4 and bytes[0] == stave.beats
  claim bytes.load_le32(0) >> 8 == teeth_of(stave, tooth_count)
  claim appears_at(bytes[4..], packed_rows(stave, tooth_count), 0)
  claim encoded(stored).size
    == 4 + teeth_of(stave, tooth_count).count_ones() * row_size(stave.beats)

  prove bytes[0] == encoded(stored)[0]
  prove encoded(stored) == packed(stave)
  teeth = teeth_of(stave, tooth_count)
  prove teeth < 1 << 24 by bits
  prove bytes[1] == byte_of(teeth, 0)
    and bytes[2] == byte_of(teeth, 1)
    and bytes[3] == byte_of(teeth, 2)
  prove every at in 0..packed_rows(stave, tooth_count).size {
    bytes[4..][at] == packed(stave)[4 + at]
  }

  size_of_rows(stave, tooth_count)
  prove every count in tooth_count..=64 {
    count_ones(teeth, count) == count_ones(teeth, tooth_count)
  }
}

proof fn size_of_rows(stave: Stave, count: Int) {
  require 0 <= count <= tooth_count
  claim packed_rows(stave, count).size
    == count_ones(teeth_of(stave, tooth_count), count) * row_size(stave.beats)

  if count > 0 { size_of_rows(stave, count - 1) }
}

proof fn row_reads_back(stave: Stave, rows: [u8], tooth: Int, start: Int) {
  require stave.is_trim(), appears_at(rows, packed_rows(stave, tooth_count), 0)
  require 0 <= tooth < tooth_count, stave.rows[tooth] != 0
  require start == count_ones(teeth_of(stave, tooth_count), tooth) * row_size(stave.beats),
    start + 8 <= rows.size
  claim grid.first_beats(rows.load_le64(start), stave.beats) == stave.rows[tooth]

  (row, word, size) = (stave.rows[tooth], rows.load_le64(start), row_size(stave.beats))
  size_of_rows(stave, tooth)
  prove every count in tooth + 1..=tooth_count {
    packed_rows(stave, tooth + 1).is_prefix_of(packed_rows(stave, count))
  }

  prove every at in 0..size {
    packed_rows(stave, tooth + 1)[start + at] == byte_of(row, at)
  }

  loaded_word_has_bytes(rows, start)
  same_first_beats(word, row, stave.beats)
}

proof fn same_first_beats(word: u64, row: u64, beats: Beats) {
  require every at in 0..8 {
    if 8 * at < beats { byte_of(word, at) == byte_of(row, at) }
  }

  require every beat in 0..64 { beat < beats or not has_bit(row, beat) }
  claim grid.first_beats(word, beats) == row by bits
}
