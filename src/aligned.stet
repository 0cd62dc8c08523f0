// Reads a whole stave at once, if it's typed in the usual way: up to 64 beats, one row for each
// note, and the bar lines of every row in the same places. The first row then serves as a template
// for the others, and the bar lines are taken out of all of them together.
//
// Any other stave is left to songbook.stet, which reads it a row at a time. That includes one with
// several rows for a note, an indent, a comment or a mistake, and one that's too near the end of
// the text. A shifted tune never comes here, since names are looked up at their typed pitches.
part proofs/aligned

import masks
import ./bars
import ./bits { first_run, has_marks, picked, without_gap }
import ./box { Tooth, tooth_count }
import ./grid { Beats, Segment }
import ./notation {
  after_lines, are_rows, beats_in, has_no_blank_bar, has_no_stray, keys_of, line_at, tooth_of,
  typed_for,
}
import ./top_lines { title_prefix }

// A row's label is its note and any spaces after it. The rest, up to and including its line feed,
// is its body, which has to fit in two windows.
const max_label_size = 7
const window_size = 64
const reach = max_label_size + 2 * window_size

// `end` is after the stave's last row, and after the blank line that ends it, if one does.
pub data Found { segment: Segment, end: Size, lines: Size }

// The segment has exactly the marks of the rows at `start`, and a blank line or a title ends them.
pub spec fn Found.is_typed_at(self, text: [u8], start: Int) -> Bool {
  ends_with_blank = line_at(text, after_lines(text, start, @lines - 1)).size == 0
  @end == after_lines(text, start, @lines)
    and (ends_with_blank and is_typed(@segment, text, start, @lines - 1)
      or appears_at(text, "tune:", @end) and is_typed(@segment, text, start, @lines))
}

spec fn is_typed(segment: Segment, text: [u8], start: Int, rows: Int) -> Bool {
  rows > 0 and are_rows(text, start, rows, segment.beats) and every tooth in 0..tooth_count {
    has_marks(segment.rows[tooth], typed_for(tooth, text, start, rows))
  }
}

// What one window of a body has to hold. A byte fits if it's from `lowest` to `lowest + spread`, or
// if in lower case it's `mark`.
type Template {
  lowest: [u8; window_size],
  spread: [u8; window_size],
  mark: [u8; window_size],
  beats: u64,
  others: u64,  // Bytes that are neither beats nor gaps.
}

// Reads the stave whose first row is at `start`.
pub inline fn read_stave(text: [u8], start: Size) -> Found? {
  claim if result is some(found) { found.is_typed_at(text, start) and found.segment.is_trim() }

  if start + reach > text.size { return none }
  (_, label_size) = try read_label(text, start)

  // A body begins with a gap, so it takes the label's last space unless it has a bar line.
  overlap = Int(text[start + label_size] != '|')
  body = text[start + label_size - overlap..][..2 * window_size]

  last = masks.first_set_bit(masks.bitmask_x64(at => body[at] == '\n'))
  if last < window_size {
    return read_rows(text, start, overlap, body, last, is_wide: false)
  }

  wide_last = masks.first_set_bit(masks.bitmask_x64(at => body[window_size + at] == '\n'))
  if wide_last == window_size { return none }
  read_rows(text, start, overlap, body, window_size + wide_last, is_wide: true)
}

// `last` is where the first row's line feed is in its body.
inline fn read_rows(
  text: [u8],
  start: Size,
  overlap: Int,
  first_body: [u8],
  last: Size,
  is_wide: Bool,
) -> Found? {
  proved require overlap == 0 or overlap == 1, first_body.size == 2 * window_size
  proved require last < 2 * window_size and is_wide == (last >= window_size)
  proved require first_body[0] is '|' | ' ' | '0'..='9' and first_body[last] == '\n'
  proved require start + 8 <= text.size and read_label(text, start) is not none
  claim if result is some(found) { found.is_typed_at(text, start) and found.segment.is_trim() }

  left = template_of(first_body[..window_size], min(last + 1, window_size))
  right = template_of(first_body[window_size..], if is_wide { last + 1 - window_size } else { 0 })
  line_end_size = 1 + Int(first_body[last - 1] == '\r')
  if left.others.count_ones() + right.others.count_ones() != line_end_size { return none }
  beats = try Beats.of(left.beats.count_ones() + right.beats.count_ones())
  if has_blank_bar(first_body, last, is_wide) { return none }
  spec model = first_body[..last + 1]
  prove left_of(model) == first_body[..window_size][..min(last + 1, window_size)]
  prove right_of(model)
    == first_body[window_size..][..if is_wide { last + 1 - window_size } else { 0 }]
  proof only_line_end_is_other(model, left, right)

  var rows = [u64(0); tooth_count], right_rows = [u64(0); tooth_count], teeth = u32(0), at = start
  spec var count = 0
  loop {
    invariant count == teeth.count_ones() and (count > 0 or at == start)
    invariant at == after_lines(text, start, count) and are_rows(text, start, count, beats)
    invariant every tooth in 0..tooth_count {
      is_read(
        typed_for(tooth, text, start, count),
        has_bit(teeth, tooth),
        rows[tooth],
        left.beats,
        right_rows[tooth],
        right.beats,
      )
    }

    if at + reach > text.size { return none }
    text.prefetch(at + 512)
    (tooth, label_size) = read_label(text, at) else break
    body = text[at + label_size - overlap..][..2 * window_size]
    if (teeth >> tooth) & 1 == 1 { return none }
    proof bits.setting_adds_one(teeth, tooth)
    teeth |= u32(1) << tooth
    rows[tooth] = try left.marks_in(body[..window_size], proof_only(left_of(model)))
    if is_wide {
      right_rows[tooth] = try right.marks_in(body[window_size..], proof_only(right_of(model)))
    }

    spec keys = text[at + label_size - overlap..at + label_size - overlap + last + 1]
    prove left_of(keys) == body[..window_size][..left_of(model).size]
    prove right_of(keys) == body[window_size..][..right_of(model).size]
    proof halves_are_read(keys, model, left, rows[tooth], right, right_rows[tooth])
    proof body_makes_row(text, at, label_size, tooth, overlap, model)
    at += label_size - overlap + last + 1
    spec count += 1
  }

  blank_size = if text[at] == '\n' { 1 } else if text[at..].starts_with("\r\n") { 2 } else { 0 }
  if blank_size == 0 and not text[at..].starts_with(title_prefix) { return none }

  join_halves(edit rows, left.beats, edit right_rows, right.beats, is_wide)
  prove every tooth in 0..tooth_count {
    has_marks(rows[tooth], typed_for(tooth, text, start, count))
      and typed_for(tooth, text, start, count).size <= beats
  }

  prove count > 0
  proof if blank_size > 0 { notation.blank_line(text, at, blank_size) }
  lines = teeth.count_ones() + Int(blank_size > 0)
  Found { segment: Segment { beats, rows }, end: at + blank_size, lines }
}

// The other rows have the first one's gaps, so only it has to be searched.
inline fn has_blank_bar(body: [u8], last: Size, is_wide: Bool) -> Bool {
  proved require body.size == 2 * window_size
  proved require last < 2 * window_size and is_wide == (last >= window_size)
  claim result == not has_no_blank_bar(body[..last + 1])

  var scan = bars.Scan()
  left = scan.blank_bar_ends(body[..window_size], proof_only(body), 0)
  if not is_wide { return masks.first_set_bit(left) <= last }
  right = scan.blank_bar_ends(body[window_size..], proof_only(body), window_size)
  left != 0 or window_size + masks.first_set_bit(right) <= last
}

// Closes the gaps in both windows, and leaves all of each row's beats in `rows`.
inline fn join_halves(
  edit rows: [u64; tooth_count],
  left_beats: u64,
  edit right_rows: [u64; tooth_count],
  right_beats: u64,
  is_wide: Bool,
) {
  proved require not has_bit(left_beats, 0), is_wide or right_beats == 0
  proved require left_beats.count_ones() + right_beats.count_ones() <= 64
  proved require every tooth in 0..tooth_count {
    rows[tooth] & ~left_beats == 0 and right_rows[tooth] & ~right_beats == 0
  }

  claim every tooth in 0..tooth_count {
    (left, right) = ((old rows)[tooth], (old right_rows)[tooth])
    has_marks(rows[tooth], picked(left, left_beats, 64) + picked(right, right_beats, 64))
      and (left != 0 or right != 0 or rows[tooth] == 0)
  }

  close_gaps(edit rows, left_beats)
  prove every tooth in 0..tooth_count {
    picked((old rows)[tooth], left_beats, 64).size == left_beats.count_ones()
      and picked((old right_rows)[tooth], right_beats, 64).size == right_beats.count_ones()
  } by {
    bits.picked_size((old rows)[tooth], left_beats)
  }

  if not is_wide { return }
  close_gaps(edit right_rows, right_beats)
  shift = (left_beats >> 1).count_ones()  // A body's first byte is never a beat.
  proof bits.shifting_keeps_count(left_beats)
  spec closed = rows
  for tooth in 0..tooth_count { rows[tooth] |= right_rows[tooth] <<% shift }
  prove every tooth in 0..tooth_count {
    rows[tooth] == closed[tooth] | (right_rows[tooth] <<% shift)
  }

  prove every tooth in 0..tooth_count {
    has_marks(
      rows[tooth],
      picked((old rows)[tooth], left_beats, 64) + picked((old right_rows)[tooth], right_beats, 64),
    )
  } by {
    bits.joined_marks(
      closed[tooth],
      picked((old rows)[tooth], left_beats, 64),
      right_rows[tooth],
      picked((old right_rows)[tooth], right_beats, 64),
    )
  }
}

inline fn is_gap(key: u8) -> Bool { (key == '|') | (key == ' ') | (key == '\t') }

// Only the first `size` bytes of the window belong to the row.
inline fn template_of(window: [u8], size: Int) -> Template {
  require window.size == window_size, 0 <= size <= window_size

  claim result.is_made_from(window[..size])

  var lowest = [u8(0); window_size], spread = [u8(0); window_size], mark = [u8(0); window_size]
  limit = u8(size)
  for at in 0..window_size {
    key = window[at]
    is_inside = u8(at) < limit
    is_beat = is_inside & ((key | 0x20 == 'x') | (key == '.') | (key == '-'))
    lowest[at] = if is_beat { '-' } else { key }
    spread[at] = if is_beat { '.' - '-' } else if is_inside { 0 } else { 255 }
    mark[at] = if is_beat { 'x' } else { 0 }
  }

  inside = masks.bitmask_x64(at => u8(at) < limit)
  beats = masks.bitmask_x64(at => mark[at] != 0)
  gaps = masks.bitmask_x64(at => is_gap(window[at]))
  Template { lowest, spread, mark, beats, others: inside & ~(beats | gaps) }
}

// Returns a bit for each byte that's a mark, or none if the window doesn't fit.
inline fn Template.marks_in(self, window: [u8], model: ProofOnly<List<u8>>) -> u64? {
  require window.size == window_size
  proved require @is_made_from(model)

  claim if result is some(found) { @has_read(window[..model.size], model, found) }

  marks = masks.bitmask_x64(at => window[at] | 0x20 == @mark[at])
  in_range = masks.bitmask_x64(at => window[at] -% @lowest[at] <= @spread[at])
  if marks | in_range == u64.max_value() { marks } else { none }
}

// Keeps only the bits of each row that `beats` picks, and moves them down together.
inline fn close_gaps(edit rows: [u64; tooth_count], beats: u64) {
  proved require every tooth in 0..tooth_count { rows[tooth] & ~beats == 0 }
  claim every tooth in 0..tooth_count {
    has_marks(rows[tooth], picked((old rows)[tooth], beats, 64))
      and ((old rows)[tooth] != 0 or rows[tooth] == 0)
  }

  var spread_out = beats
  loop {
    invariant every tooth in 0..tooth_count {
      rows[tooth] & ~spread_out == 0
        and ((old rows)[tooth] != 0 or rows[tooth] == 0)
        and picked(rows[tooth], spread_out, 64) == picked((old rows)[tooth], beats, 64)
    }

    before_gap = spread_out & ~(spread_out +% 1)
    if before_gap == spread_out { break }
    spec before = rows
    for tooth in 0..tooth_count { rows[tooth] = without_gap(rows[tooth], before_gap) }
    prove every tooth in 0..tooth_count {
      picked(rows[tooth], without_gap(spread_out, before_gap), 64)
        == picked(before[tooth], spread_out, 64)
    } by {
      bits.closing_keeps_picked(before[tooth], spread_out, before_gap)
    }

    prove before_gap | (spread_out >> 1) == without_gap(spread_out, before_gap) by bits
    spread_out = before_gap | (spread_out >> 1)
  }

  prove every tooth in 0..tooth_count {
    has_marks(rows[tooth], picked(rows[tooth], spread_out, 64))
  } by {
    bits.closed_has_marks(rows[tooth], spread_out)
  }
}

// Every name of a note that the box has, in a table where no two share a slot. A name's key has its
// bytes with bit 5 flipped, which turns the spaces after it into zeros.
type Names { keys: [u64; 256], teeth: [Tooth; 256] }
  claim every slot in 0..256 {
    @keys[slot] == u64.max_value() or tooth_with_key(@keys[slot]) == @teeth[slot]
  }

const names = all_names()
const spaces: u64 = 0x2020_2020_2020_2020

// Any number will do that gives each name a slot of its own, as about one in 75 does. This is the
// first such from Python's `random.Random(1).getrandbits(64)`. If the box's notes change and two
// names collide, `all_names` stops the build. Then try other random numbers until it doesn't.
const multiplier: u64 = 0x4efb_c8d6_0b21_fbac

inline fn slot_of(key: u64) -> u8 { u8((key *% multiplier) >> 56) }

fn all_names() -> Names {
  var found = Names { keys: [u64.max_value(); 256], teeth: [0; 256] }
  for letter in "ABCDEFGabcdefg".chars {
    for accidental in ["", "#", "b"] {
      for octave in 0..10 {
        key = "{letter}{accidental}{octave}".pad_end(8).bytes.load_le64(0) ^ spaces
        tooth = tooth_with_key(key) else continue
        if found.keys[slot_of(key)] != u64.max_value() { panic("two names share a slot") }
        found.keys[slot_of(key)] = key
        found.teeth[slot_of(key)] = tooth
      }
    }
  }

  found
}

fn tooth_with_key(key: u64) -> Tooth? {
  if key >> 24 != 0 { return none }
  label = (key ^ spaces).le_bytes()
  box.tooth_for(try box.parse_pitch(label[..if label[2] == ' ' { 2 } else { 3 }]))
}

// Returns the tooth and the size of the label of the line at `at`. Bit 3 is
// set in a bar line, a mark and a rest, but not in a space or any of the box's octaves.
inline fn read_label(text: [u8], at: Size) -> (Tooth, Int)? {
  require at + 8 <= text.size

  claim if result is some((tooth, size)) { is_label(text, at, size, tooth) }

  word = text.load_le64(at)
  ends = (word & 0x0808_0808_0808_0000) | (8 << (8 * max_label_size))
  key = (word ^ spaces) & (((ends -% 1) & ~ends) >> 3)
  slot = slot_of(key)
  if names.keys[slot] != key { return none }
  size = masks.first_set_bit(ends) / 8
  prove 2 <= size <= max_label_size by bits
  prove every k in 0..8 {
    byte_of(key ^ spaces, k) == if k < size { byte_of(word, k) } else { ' ' }
  } by bits

  proof key_names_label(text, at, size, key)
  (names.teeth[slot], size)
}
