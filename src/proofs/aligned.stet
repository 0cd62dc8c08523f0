// Why a row that fits the first row's template is read as it would be a byte at a time.
part of aligned

spec fn Template.is_made_from(self, keys: [u8]) -> Bool {
  keys.size <= window_size and every at in 0..window_size {
    is_inside = at < keys.size
    is_beat = is_inside and notation.is_beat(keys[at])
    has_bit(@beats, at) == is_beat
      and has_bit(@others, at) == (is_inside and not is_beat and not notation.is_gap(keys[at]))
      and @mark[at] == (if is_beat { 'x' } else { 0 })
      and if is_beat {
        @lowest[at] == '-' and @spread[at] == 1
      } else {
        not is_inside or (@lowest[at] == keys[at] and @spread[at] == 0)
      }
  }
}

// It has its beats where `model` has, and the same bytes elsewhere.
spec fn is_like(keys: [u8], model: [u8]) -> Bool {
  keys.size == model.size and every at in 0..model.size {
    if notation.is_beat(model[at]) { notation.is_beat(keys[at]) } else { keys[at] == model[at] }
  }
}

spec fn is_named(name: [u8], tooth: Tooth) -> Bool {
  2 <= name.size <= 3 and box.parse_pitch(name) is some(pitch) and box.tooth_for(pitch) == tooth
}

spec fn name_size_at(text: [u8], at: Int, size: Int) -> Int {
  require 0 <= at, at + 8 <= text.size

  if size == 2 or text[at + 2] == ' ' { 2 } else { 3 }
}

// These bytes are a name of the tooth's note, and then spaces.
spec fn is_label(text: [u8], at: Int, size: Int, tooth: Tooth) -> Bool {
  0 <= at
    and at + 8 <= text.size
    and 2 <= size <= max_label_size
    and is_named(text[at..at + name_size_at(text, at, size)], tooth)
    and every k in at + name_size_at(text, at, size)..at + size { text[k] == ' ' }
}

proof fn key_names_label(text: [u8], at: Int, size: Int, key: u64) {
  require 0 <= at, at + 8 <= text.size, 2 <= size <= max_label_size
  require every k in 0..8 {
    byte_of(key ^ spaces, k) == if k < size { text[at + k] } else { ' ' }
  }

  claim if tooth_with_key(key) is some(tooth) { is_label(text, at, size, tooth) }

  prove if key >> 24 == 0 {
    every k in 3..8 { byte_of(key ^ spaces, k) == ' ' }
  } by bits
}

spec fn Template.has_read(self, keys: [u8], model: [u8], marks: u64) -> Bool {
  is_like(keys, model) and notation.are_masks_of(keys, @beats, marks)
}

spec fn left_of(body: [u8]) -> [u8] { body[..min(body.size, window_size)] }
spec fn right_of(body: [u8]) -> [u8] { body[min(body.size, window_size)..] }

// What's known of a tooth's two words before their gaps are closed.
spec fn is_read(
  typed: [Bool],
  has_row: Bool,
  left: u64,
  left_beats: u64,
  right: u64,
  right_beats: u64,
) -> Bool {
  left & ~left_beats == 0
    and right & ~right_beats == 0
    and if has_row {
      typed == picked(left, left_beats, 64) + picked(right, right_beats, 64)
    } else {
      typed.size == 0 and left == 0 and right == 0
    }
}

spec fn keys_end(body: [u8]) -> Int {
  require body.size >= 2

  body.size - if body[body.size - 2] == '\r' { 2 } else { 1 }
}

// A gap, any beats and gaps, and the end of a line.
spec fn is_body(body: [u8]) -> Bool {
  body.size >= 2
    and notation.is_gap(body[0])
    and body[body.size - 1] == '\n'
    and every at in 0..keys_end(body) { notation.is_beat(body[at]) or notation.is_gap(body[at]) }
}

proof fn only_line_end_is_other(model: [u8], left: Template, right: Template) {
  require model.size >= 2, model[0] is '|' | ' ' | '0'..='9', model[model.size - 1] == '\n'
  require left.is_made_from(left_of(model)), right.is_made_from(right_of(model))
  require left.others.count_ones() + right.others.count_ones() == model.size - keys_end(model)
  claim is_body(model)

  last = model.size - 1
  cr = if keys_end(model) < last { last - 1 } else { -1 }
  prove has_bit(left.others, last) or has_bit(right.others, last - window_size)
  prove every at in 0..keys_end(model) {
    not has_bit(left.others, at) and not has_bit(right.others, at - window_size)
  } by {
    bits.three_bits_count(left.others, at, cr, last)
    bits.three_bits_count(right.others, at - window_size, cr - window_size, last - window_size)
  }
}

proof fn halves_are_read(
  keys: [u8],
  model: [u8],
  left: Template,
  left_marks: u64,
  right: Template,
  right_marks: u64,
) {
  require left.has_read(left_of(keys), left_of(model), left_marks)
  require right.has_read(right_of(keys), right_of(model), right_marks)
  claim is_like(keys, model)
  claim is_read(beats_in(keys), true, left_marks, left.beats, right_marks, right.beats)
  claim beats_in(keys).size == left.beats.count_ones() + right.beats.count_ones()

  notation.beats_join(left_of(keys), right_of(keys))
  notation.masks_pick_beats(left_of(keys), left.beats, left_marks)
  bits.picked_size(left_marks, left.beats)
  bits.picked_size(right_marks, right.beats)
}

// A label and a body that's like the first row's are one whole row, whose beats are the body's.
proof fn body_makes_row(
  text: [u8],
  at: Int,
  label_size: Int,
  tooth: Tooth,
  overlap: Int,
  model: [u8],
) {
  spec from = at + label_size - overlap
  spec row = line_at(text, at)

  require is_label(text, at, label_size, tooth), overlap == 0 or overlap == 1, is_body(model)
  require from + model.size <= text.size, is_like(text[from..from + model.size], model)
  require has_no_blank_bar(model)

  claim notation.next_line(text, at) == from + model.size
  claim tooth_of(row) == tooth and has_no_stray(keys_of(row)) and has_no_blank_bar(keys_of(row))
  claim beats_in(keys_of(row)) == beats_in(text[from..from + model.size])

  name_end = at + name_size_at(text, at, label_size)
  (end, next) = (from + keys_end(model), from + model.size)
  prove every k in at..name_end { text[k] is '#' | '0'..='9' | 'A'..='G' | 'a'..='g' }
  prove text[from] == model[0] and name_end <= from < end

  prove row == text[at..end]
  prove notation.name_size(row) == name_end - at
  notation.beats_join(text[name_end..from], text[from..end])
  notation.without_beats(text[name_end..from])

  // The label has no bar line, so a blank bar in the row would be one in the model.
  spec offset = from - name_end
  prove every second in 0..keys_of(row).size {
    every first in 0..second {
      if notation.is_blank_bar(keys_of(row), first, second) {
        notation.is_blank_bar(model, first - offset, second - offset)
      }
    }
  }
}

pub proof fn stave_has_plain_line_ends(found: Found, text: [u8], start: Int) {
  require found.is_typed_at(text, start)
  claim notation.has_plain_line_ends(text, start, found.end)

  beats = found.segment.beats
  if are_rows(text, start, found.lines, beats) {
    notation.rows_have_plain_line_ends(text, start, found.lines, beats)
  } else {
    // The last line is the blank one that ends the stave.
    notation.rows_have_plain_line_ends(text, start, found.lines - 1, beats)
  }
}
