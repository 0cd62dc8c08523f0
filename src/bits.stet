// Taking bits out of a word and moving the later ones down, which is how bar lines are taken out of
// a row. The claims describe a row as a list that says, for each beat, whether it has a mark.

pub spec fn is_marked(beats: [Bool], beat: Int) -> Bool { 0 <= beat < beats.size and beats[beat] }

// The word has these marks, from its lowest bit on, and no others.
pub spec fn has_marks(word: u64, beats: [Bool]) -> Bool {
  beats.size <= 64 and every beat in 0..64 { has_bit(word, beat) == is_marked(beats, beat) }
}

// The bits of `word` that `mask` picks, out of the first `count`.
pub spec fn picked(word: u64, mask: u64, count: Int) -> [Bool] {
  claim result.size <= max(count, 0)

  if count <= 0 { return [] }
  before = picked(word, mask, count - 1)
  if has_bit(mask, count - 1) { before + [has_bit(word, count - 1)] } else { before }
}

// Takes out the first bit that isn't in `before_gap`, which is a run of the lowest bits.
pub inline fn without_gap(word: u64, before_gap: u64) -> u64 {
  (word & before_gap) | ((word >> 1) & ~before_gap)
}

// The lowest bits, up to the first that isn't set.
pub spec fn first_run(mask: u64) -> u64 { mask & ~(mask +% 1) }

// Taking a bit that isn't picked out of both a word and its mask changes nothing that's picked.
pub proof fn closing_keeps_picked(word: u64, mask: u64, before_gap: u64) {
  require before_gap == first_run(before_gap), before_gap != u64.max_value()
  require mask & (before_gap +% 1) == 0
  claim picked(without_gap(word, before_gap), without_gap(mask, before_gap), 64)
    == picked(word, mask, 64)

  gap = (~before_gap).trailing_zeros()
  gap_is_closed(word, before_gap)
  gap_is_closed(mask, before_gap)
  moved_down(word, mask, without_gap(word, before_gap), without_gap(mask, before_gap), gap, 64)
}

spec fn is_moved_down(word: u64, moved: u64, gap: Int) -> Bool {
  every at in 0..64 {
    has_bit(moved, at) == has_bit(word, if at < gap { at } else { at + 1 })
  }
}

proof fn gap_is_closed(word: u64, before_gap: u64) {
  require before_gap == first_run(before_gap)
  claim is_moved_down(word, without_gap(word, before_gap), (~before_gap).trailing_zeros()) by bits
}

proof fn moved_down(word: u64, mask: u64, new_word: u64, new_mask: u64, gap: Int, count: Int) {
  require 0 <= count <= 64, 0 <= gap, not has_bit(mask, gap)
  require is_moved_down(word, new_word, gap), is_moved_down(mask, new_mask, gap)
  claim picked(new_word, new_mask, count)
    == picked(word, mask, if count <= gap { count } else { count + 1 })

  if count > 0 { moved_down(word, mask, new_word, new_mask, gap, count - 1) }
}

// Once no gap comes before a mark, the marks are at their beats.
pub proof fn closed_has_marks(word: u64, mask: u64) {
  require word & ~first_run(mask) == 0
  claim has_marks(word, picked(word, mask, 64))

  gap = (~mask).trailing_zeros()

  picked_from_run(word, mask, gap, 64)
}

proof fn picked_from_run(word: u64, mask: u64, gap: Int, count: Int) {
  require 0 <= count <= 64, 0 <= gap
  require every at in 0..64 {
    if at < gap { has_bit(mask, at) } else { not has_bit(word, at) }
  }

  claim picked(word, mask, count).size >= min(gap, count)
  claim every at in 0..64 {
    is_marked(picked(word, mask, count), at) == (at < count and has_bit(word, at))
  }

  if count > 0 { picked_from_run(word, mask, gap, count - 1) }
}

pub proof fn picked_size(word: u64, mask: u64) {
  claim picked(word, mask, 64).size == mask.count_ones()
}

pub proof fn joined_marks(low: u64, first: [Bool], high: u64, second: [Bool]) {
  require has_marks(low, first),
    has_marks(high, second),
    first.size < 64,
    first.size + second.size <= 64
  claim has_marks(low | (high <<% first.size), first + second)
}

pub proof fn setting_adds_one(word: u32, bit: Int) {
  require 0 <= bit < 32, not has_bit(word, bit)

  spec changed = word | (u32(1) << bit)
  claim changed.count_ones() == word.count_ones() + 1
  claim every at in 0..64 { has_bit(changed, at) == (at == bit or has_bit(word, at)) }
}

pub proof fn shifting_keeps_count(word: u64) {
  require not has_bit(word, 0)
  claim (word >> 1).count_ones() == word.count_ones(), word.count_ones() < 64
}

pub proof fn three_bits_count(word: u64, a: Int, b: Int, c: Int) {
  require a != b, a != c, b != c
  claim word.count_ones() >= Int(has_bit(word, a)) + Int(has_bit(word, b)) + Int(has_bit(word, c))

  prove every count in 0..=64 {
    count_ones(word, count)
      >= Int(a < count and has_bit(word, a))
        + Int(b < count and has_bit(word, b))
        + Int(c < count and has_bit(word, c))
  }
}
