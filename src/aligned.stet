// Reads a whole stave at once, if it's typed in the usual way: up to 64 beats, with the bar lines
// of every row in the same places. The first row then serves as a template for the others, and the
// bar lines are taken out of all of them together. Anything else, including every mistake, is left
// to songbook.stet, which reads a line at a time.
import masks
import ./box { Tooth, tooth_count }
import ./grid { Beats, Stave }

// A row's label is its note and any spaces after it. The rest, up to and including its line feed,
// is its body, which has to fit in two windows.
const max_label_size = 7
const window_size = 64
const reach = max_label_size + 2 * window_size

// `end` is after the stave's last row, and after the blank line that ends it, if one does.
pub data Found { stave: Stave, end: Size, lines: Size }

// What one window of a body has to hold. A byte fits if it's from `lowest` to `lowest + spread`, or
// if in lower case it's `mark`.
type Template {
  lowest: [u8; window_size],
  spread: [u8; window_size],
  mark: [u8; window_size],
  beats: u64,
  others: u64,  // Bytes that are neither beats nor gaps.
}

// Reads the stave whose first row is at `start`.
pub inline fn read_stave(text: [u8], start: Size) -> Found? {
  if start + reach > text.size { return none }
  (_, label_size) = try read_label(text.load_le64(start))

  // A body begins with a gap, so it takes the label's last space unless it has a bar line.
  overlap = Int(text[start + label_size] != '|')
  body = text[start + label_size - overlap..][..2 * window_size]

  last = masks.first_set_bit(masks.bitmask_x64(at => body[at] == '\n'))
  if last < window_size {
    return read_rows(text, start, overlap, body, last, is_wide: false)
  }

  wide_last = masks.first_set_bit(masks.bitmask_x64(at => body[window_size + at] == '\n'))
  if wide_last == window_size { return none }
  read_rows(text, start, overlap, body, window_size + wide_last, is_wide: true)
}

// `last` is where the first row's line feed is in its body.
inline fn read_rows(
  text: [u8],
  start: Size,
  overlap: Int,
  first_body: [u8],
  last: Size,
  is_wide: Bool,
) -> Found? {
  left = template_of(first_body[..window_size], min(last + 1, window_size))
  right = template_of(first_body[window_size..], if is_wide { last + 1 - window_size } else { 0 })
  line_end_size = 1 + Int(first_body[last - 1] == '\r')
  if left.others.count_ones() + right.others.count_ones() != line_end_size { return none }
  beats = try Beats.of(left.beats.count_ones() + right.beats.count_ones())

  var rows = [u64(0); tooth_count], right_rows = [u64(0); tooth_count], teeth = u32(0), at = start
  loop {
    if at + reach > text.size { return none }
    text.prefetch(at + 512)
    (tooth, label_size) = read_label(text.load_le64(at)) else break
    body = text[at + label_size - overlap..][..2 * window_size]
    if (teeth >> tooth) & 1 == 1 { return none }
    teeth |= u32(1) << tooth
    rows[tooth] = try left.marks_in(body[..window_size])
    if is_wide { right_rows[tooth] = try right.marks_in(body[window_size..]) }
    at += label_size - overlap + last + 1
  }

  blank_size = if text[at] == '\n' { 1 } else if text[at..].starts_with("\r\n") { 2 } else { 0 }
  if blank_size == 0 and not text[at..].starts_with("tune:") { return none }

  close_gaps(edit rows, left.beats)
  if is_wide {
    close_gaps(edit right_rows, right.beats)
    shift = (left.beats >> 1).count_ones()  // A body's first byte is never a beat.
    for tooth in 0..tooth_count { rows[tooth] |= right_rows[tooth] <<% shift }
  }

  lines = teeth.count_ones() + Int(blank_size > 0)
  Found { stave: Stave { beats, rows }, end: at + blank_size, lines }
}

inline fn is_gap(key: u8) -> Bool { (key == '|') | (key == ' ') | (key == '\t') }

// Only the first `size` bytes of the window belong to the row.
inline fn template_of(window: [u8], size: Int) -> Template {
  require window.size == window_size, 0 <= size <= window_size

  var lowest = [u8(0); window_size], spread = [u8(0); window_size], mark = [u8(0); window_size]
  limit = u8(size)
  for at in 0..window_size {
    key = window[at]
    is_inside = u8(at) < limit
    is_beat = is_inside & ((key | 0x20 == 'x') | (key == '.') | (key == '-'))
    lowest[at] = if is_beat { '-' } else { key }
    spread[at] = if is_beat { '.' - '-' } else if is_inside { 0 } else { 255 }
    mark[at] = if is_beat { 'x' } else { 0 }
  }

  inside = masks.bitmask_x64(at => u8(at) < limit)
  beats = masks.bitmask_x64(at => mark[at] != 0)
  gaps = masks.bitmask_x64(at => is_gap(window[at]))
  Template { lowest, spread, mark, beats, others: inside & ~(beats | gaps) }
}

// Returns a bit for each byte that's a mark, or none if the window doesn't fit.
inline fn Template.marks_in(self, window: [u8]) -> u64? {
  require window.size == window_size

  marks = masks.bitmask_x64(at => window[at] | 0x20 == @mark[at])
  in_range = masks.bitmask_x64(at => window[at] -% @lowest[at] <= @spread[at])
  if marks | in_range == u64.max_value() { marks } else { none }
}

// Keeps only the bits of each row that `beats` picks, and moves them down together.
inline fn close_gaps(edit rows: [u64; tooth_count], beats: u64) {
  var spread_out = beats
  loop {
    before_gap = spread_out & ~(spread_out +% 1)
    if before_gap == spread_out { break }
    for tooth in 0..tooth_count {
      rows[tooth] = (rows[tooth] & before_gap) | ((rows[tooth] >> 1) & ~before_gap)
    }

    spread_out = before_gap | (spread_out >> 1)
  }
}

// Every name of a note that the box has, in a table where no two share a slot. A name's key has its
// bytes with bit 5 flipped, which turns the spaces after it into zeros.
data Names { keys: [u64; 256], teeth: [Tooth; 256] }

const names = all_names()
const spaces: u64 = 0x2020_2020_2020_2020

inline fn slot_of(key: u64) -> u8 { u8((key *% 0x4efb_c8d6_0b21_fbac) >> 56) }

fn all_names() -> Names {
  var found = Names { keys: [u64.max_value(); 256], teeth: [0; 256] }
  for letter in "ABCDEFGabcdefg".chars {
    for accidental in ["", "#", "b"] {
      for octave in 0..10 {
        name = "{letter}{accidental}{octave}"
        tooth = box.tooth_for(box.parse_pitch(name) else panic("not a note")) else continue
        key = name.pad_end(8).bytes.load_le64(0) ^ spaces
        if found.keys[slot_of(key)] != u64.max_value() { panic("two names share a slot") }
        found.keys[slot_of(key)] = key
        found.teeth[slot_of(key)] = tooth
      }
    }
  }

  found
}

// Returns the tooth and the size of the label at the start of a line's first eight bytes. Bit 3 is
// set in a bar line, a mark and a rest, but not in a space or any of the box's octaves.
inline fn read_label(word: u64) -> (Tooth, Int)? {
  ends = (word & 0x0808_0808_0808_0000) | (8 << (8 * max_label_size))
  key = (word ^ spaces) & (((ends -% 1) & ~ends) >> 3)
  slot = slot_of(key)
  if names.keys[slot] != key { return none }
  (names.teeth[slot], masks.first_set_bit(ends) / 8)
}
