// Chooses the shift that suits a tune best.
import ./box { Pitch, Shift, max_shift, tooth_count }

const shift_count = 2 * max_shift + 1

// `rows` has the typed pitch of each of a tune's rows.
spec fn unplayable(rows: [Pitch], shift: Int) -> Int {
  rows.count(pitch => not box.plays(pitch + shift))
}

// It leaves fewer rows unplayable, or else is nearer to zero, or else isn't the downward one.
spec fn is_preferred(shift: Int, other: Int, rows: [Pitch]) -> Bool {
  unplayable(rows, shift) < unplayable(rows, other)
    or unplayable(rows, shift) == unplayable(rows, other)
      and (shift.abs() < other.abs() or shift.abs() == other.abs() and shift >= other)
}

pub fn best_shift(rows: [Pitch]) -> Shift {
  claim every other in -36..=36 { is_preferred(result, other, rows) }

  // A tune that can be played in some key is, and one that fits already isn't moved.
  claim every shift in -36..=36 {
    if rows.all(pitch => box.plays(pitch + shift)) {
      rows.all(pitch => box.plays(pitch + result)) and (shift != 0 or result == 0)
    }
  }

  playable = count_playable(rows)
  var best: Shift = 0
  for distance in 1..max_shift + 1 {
    invariant best.abs() < distance
    invariant every other in 1 - distance..distance { is_preferred(best, other, rows) }

    if playable[max_shift + distance] > playable[max_shift + best] { best = distance }
    if playable[max_shift - distance] > playable[max_shift + best] { best = -distance }
  }

  best
}

// Counts the playable rows under each shift, from the lowest.
fn count_playable(rows: [Pitch]) -> [Int; shift_count] {
  claim every at in 0..shift_count { result[at] == rows.size - unplayable(rows, at - max_shift) }

  var playable = [0; shift_count]
  for pitch in rows { count_row(edit playable, pitch) }
  playable
}

// Just one shift takes a row to each tooth, so the others needn't be tried.
inline fn count_row(edit playable: [Int; shift_count], pitch: Pitch) {
  claim every at in 0..shift_count {
    playable[at] == (old playable)[at] + Int(box.plays(pitch + at - max_shift))
  }

  for tooth in 0..tooth_count {
    if Shift.of(box.pitches[tooth] - pitch) is some(shift) { playable[max_shift + shift] += 1 }
  }
}
