// What a typed row means, a byte at a time. Only claims use this, and the code shares none of it.
import ./bits { picked }
import ./box { Pitch, Shift, Tooth }

pub spec fn is_mark(key: u8) -> Bool { key == 'x' or key == 'X' }
pub spec fn is_beat(key: u8) -> Bool { is_mark(key) or key == '.' or key == '-' }
pub spec fn is_blank(key: u8) -> Bool { key == ' ' or key == '\t' }
pub spec fn is_gap(key: u8) -> Bool { key == '|' or key == ' ' or key == '\t' }

pub spec fn has_no_stray(keys: [u8]) -> Bool {
  every key in keys { is_beat(key) or is_gap(key) }
}

// The keys at `first` and `second` are bar lines, with only spaces or tabs between them.
pub spec fn is_blank_bar(keys: [u8], first: Int, second: Int) -> Bool {
  0 <= first
    and first + 1 < second < keys.size
    and keys[first] == '|'
    and keys[second] == '|'
    and every at in first + 1..second { is_blank(keys[at]) }
}

// Every bar that takes up room on the page takes time too.
pub spec fn has_no_blank_bar(keys: [u8]) -> Bool {
  opaque
  every second in 0..keys.size {
    every first in 0..second { not is_blank_bar(keys, first, second) }
  }
}

// Says for each beat whether it has a mark.
pub spec fn beats_in(keys: [u8]) -> [Bool] {
  last = keys.last() else return []
  before = beats_in(keys[..keys.size - 1])
  if is_beat(last) { before + [is_mark(last)] } else { before }
}

// A row is a note's name, which ends at the first gap, and then its keys.
pub spec fn name_size(row: [u8]) -> Int {
  claim 0 <= result <= row.size

  row.find_where(key => is_gap(key)) else row.size
}

pub spec fn keys_of(row: [u8]) -> [u8] { row[name_size(row)..] }

pub spec fn pitch_of(row: [u8]) -> Pitch? {
  name = row[..name_size(row)]
  if name.size > 3 { none } else { box.parse_pitch(name) }
}

pub spec fn tooth_of(row: [u8]) -> Tooth? { box.tooth_for(try pitch_of(row)) }

pub spec fn shifted_tooth_of(row: [u8], shift: Shift) -> Tooth? {
  box.tooth_for((try pitch_of(row)) + shift)
}

// Where the line after the one at `at` begins.
pub spec fn next_line(text: [u8], at: Int) -> Int {
  if 0 <= at < text.size { min(at + text[at..].find_or_end('\n') + 1, text.size) } else { at }
}

// The line at `at`, without its LF or CR LF.
pub spec fn line_at(text: [u8], at: Int) -> [u8] {
  if not (0 <= at < text.size) { return [] }
  end = at + text[at..].find_or_end('\n')
  if at < end < text.size and text[end - 1] == '\r' { text[at..end - 1] } else { text[at..end] }
}

// From `start` to `end`, an editor that also breaks lines at carriage returns shows the same lines.
pub spec fn has_plain_line_ends(text: [u8], start: Int, end: Int) -> Bool {
  every at in max(start, 0)..min(end, text.size) {
    text[at] != '\r' or at + 1 < text.size and text[at + 1] == '\n'
  }
}

// The line is a row or a comment that begins at `start`, after any ASCII white space that a line
// can have.
pub spec fn is_row_or_comment(line: [u8], start: Int) -> Bool {
  0 <= start < line.size
    and (every at in 0..start { line[at].is_space() and line[at] != '\n' })
    and not line[start].is_space()
    and not line[start..].starts_with("tune:")
    and not line[start..].starts_with("shift:")
}

pub spec fn after_lines(text: [u8], start: Int, count: Int) -> Int {
  if count <= 0 { start } else { next_line(text, after_lines(text, start, count - 1)) }
}

// The beats that are typed for a tooth in the `count` lines from `start`, if it has a row there.
pub spec fn typed_for(tooth: Int, text: [u8], start: Int, count: Int) -> [Bool] {
  if count <= 0 { return [] }
  row = line_at(text, after_lines(text, start, count - 1))
  if tooth_of(row) is some(own) and own == tooth {
    beats_in(keys_of(row))
  } else {
    typed_for(tooth, text, start, count - 1)
  }
}

// Each of those lines is a row of so many beats, for a tooth that has no other row.
pub spec fn are_rows(text: [u8], start: Int, count: Int, beats: Int) -> Bool {
  if count <= 0 { return true }
  row = line_at(text, after_lines(text, start, count - 1))
  tooth_of(row) is some(tooth)
    and has_no_stray(keys_of(row))
    and has_no_blank_bar(keys_of(row))
    and beats_in(keys_of(row)).size == beats
    and typed_for(tooth, text, start, count - 1).size == 0
    and are_rows(text, start, count - 1, beats)
}

pub proof fn beats_join(first: [u8], second: [u8]) {
  claim beats_in(first + second) == beats_in(first) + beats_in(second)

  if second.size > 0 { beats_join(first, second[..second.size - 1]) }
}

// The two words have a bit for each of these keys that's a beat, and each that's a mark.
pub spec fn are_masks_of(keys: [u8], beats: u64, marks: u64) -> Bool {
  keys.size <= 64 and every at in 0..64 {
    has_bit(beats, at) == (at < keys.size and is_beat(keys[at]))
      and has_bit(marks, at) == (at < keys.size and is_mark(keys[at]))
  }
}

pub proof fn masks_pick_beats(keys: [u8], beats: u64, marks: u64) {
  require are_masks_of(keys, beats, marks)
  claim picked(marks, beats, 64) == beats_in(keys) and marks & ~beats == 0

  masks_pick_first_beats(keys, beats, marks, 64)
}

proof fn masks_pick_first_beats(keys: [u8], beats: u64, marks: u64, count: Int) {
  require are_masks_of(keys, beats, marks), 0 <= count <= 64
  claim picked(marks, beats, count) == beats_in(keys[..min(count, keys.size)])

  if count > 0 { masks_pick_first_beats(keys, beats, marks, count - 1) }
}

pub proof fn without_beats(keys: [u8]) {
  require every key in keys { not is_beat(key) }
  claim beats_in(keys).size == 0
}

pub proof fn blank_line(text: [u8], at: Int, size: Int) {
  require 0 <= at, at + size <= text.size
  require size == 1 and text[at] == '\n' or size == 2 and text[at] == '\r' and text[at + 1] == '\n'
  claim line_at(text, at).size == 0 and next_line(text, at) == at + size
}

pub proof fn plain_line_end(text: [u8], at: Int) {
  require not line_at(text, at).has('\r')
  claim has_plain_line_ends(text, at, next_line(text, at))
}

pub proof fn rows_have_plain_line_ends(text: [u8], start: Int, count: Int, beats: Int) {
  require are_rows(text, start, count, beats)
  claim has_plain_line_ends(text, start, after_lines(text, start, count))

  if count > 0 {
    rows_have_plain_line_ends(text, start, count - 1, beats)

    // Neither a note's name nor a row's keys can have a carriage return.
    plain_line_end(text, after_lines(text, start, count - 1))
  }
}
