// Why writing whole rows, from the highest tooth down, gives the text that retype.stet describes.
part of retype

spec fn key_at(marks: u64, at: Int) -> u8 {
  if at % 9 == 8 { '|' } else if has_bit(marks, at / 9 * 8 + at % 9) { 'x' } else { '.' }
}

proof fn keys_by_place(marks: u64, count: Int) {
  require 1 <= count

  spec keys = typed_keys(marks, count)
  claim keys.size == count + (count - 1) / 8
  claim every at in 0..keys.size { keys[at] == key_at(marks, at) }

  if count > 1 { keys_by_place(marks, count - 1) }
}

proof fn label_is_typed(pitch: Int) {
  require 0 <= pitch < labels.size
  claim typed_label(pitch).size == label_size
  claim every at in 0..label_size { typed_label(pitch)[at] == byte_of(labels[pitch], at) }

  prove every own in 0..labels.size {
    typed_label(own).size == label_size
      and every at in 0..label_size { typed_label(own)[at] == byte_of(labels[own], at) }
  }
}

proof fn highest_tooth(all: u32, left: u32, lowest: Int) {
  require 0 <= lowest <= tooth_count, count_ones(all, lowest) > 0
  require every tooth in 0..32 {
    has_bit(left, tooth) == (tooth < lowest and has_bit(all, tooth))
  }

  spec highest = left.bit_width() - 1
  claim 0 <= highest < lowest and has_bit(all, highest)
  claim every tooth in highest + 1..lowest { not has_bit(all, tooth) }
  claim count_ones(all, highest) == count_ones(all, lowest) - 1

  prove every tooth in 0..32 {
    if tooth >= highest { has_bit(left, tooth) == (tooth == highest) }
  } by bits

  prove every count in highest + 1..=lowest {
    count_ones(all, count) == count_ones(all, highest + 1)
  }
}

proof fn no_teeth_are_left(all: u32, lowest: Int) {
  require 0 <= lowest <= tooth_count, count_ones(all, lowest) == 0
  claim every tooth in 0..lowest { not has_bit(all, tooth) }

  if lowest > 0 { no_teeth_are_left(all, lowest - 1) }
}

proof fn silent_teeth_have_no_rows(segment: Segment, shift: Shift, from: Int, to: Int) {
  require 0 <= from <= to <= tooth_count, every tooth in from..to { segment.rows[tooth] == 0 }
  claim typed_rows(segment, shift, from) == typed_rows(segment, shift, to)

  if from < to { silent_teeth_have_no_rows(segment, shift, from + 1, to) }
}
