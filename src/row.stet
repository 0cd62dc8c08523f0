// Packs the typed beats of one row, such as `|x..x|.x..|`, into bits.
import masks
import ./bars
import ./bits { first_run, has_marks, is_marked, picked, without_gap }
import ./box { Tooth, tooth_count }
import ./grid { Melody }
import ./notation { beats_in, has_no_blank_bar, has_no_stray, is_blank_bar }
import ./problem { Reason }

const block_size = 64

// Up to 64 beats, with a bit set for each that has a mark. The first beat is the lowest bit.
pub data Run { beats: Size, marks: u64 }

// A byte that doesn't belong among a row's beats, or the first bar line of a bar that's blank.
pub data Mistake { offset: Size, reason: Reason }

spec fn Run.holds(self, beats: [Bool]) -> Bool { @beats == beats.size and has_marks(@marks, beats) }

// Says for each beat of the runs whether it has a mark.
pub spec fn beats_of(runs: [Run]) -> [Bool] {
  claim result.size == runs.sum(run => run.beats)

  last = runs.last() else return []
  beats_of(runs[..runs.size - 1]) + range_list(0, last.beats).map(beat => has_bit(last.marks, beat))
}

// No run has a mark after its last beat.
pub spec fn are_trim(runs: [Run]) -> Bool {
  every run in runs {
    every beat in run.beats..64 { not has_bit(run.marks, beat) }
  }
}

spec fn Mistake.is_first_in(self, keys: [u8]) -> Bool {
  @offset < keys.size
    and has_no_stray(keys[..@offset])
    and has_no_blank_bar(keys[..=@offset])
    and if @reason is :blank_bar {
      any second in 0..keys.size { is_blank_bar(keys, @offset, second) }
    } else {
      @reason is :stray
        and not notation.is_beat(keys[@offset])
        and not notation.is_gap(keys[@offset])
    }
}

// Replaces `runs` with one run for each 64 bytes of `typed`, so that rows can share one list.
pub simd fn pack(typed: [u8], edit runs: List<Run>) {
  // Each mark stays at its beat, and there are no others.
  claim if succeeds { beats_of(runs) == beats_in(typed) and are_trim(runs) }

  // A row is refused exactly if it has a stray byte or a blank bar, and then the first is reported.
  claim if succeeds { has_no_stray(typed) and has_no_blank_bar(typed) }
  claim if fails mistake { mistake.is_first_in(typed) }

  runs.clear()
  var start: Size = 0, scan = bars.Scan()
  while start + block_size <= typed.size {
    // The keys so far have no mistake.
    invariant start <= typed.size
      and has_no_stray(typed[..start])
      and has_no_blank_bar(typed[..start])

    run = pack_block(typed[start..start + block_size], typed, start, edit scan)
    proof adding_run(runs, run, typed, start, start + block_size)
    runs.push(run)
    start += block_size
  }

  if start < typed.size {
    var padded = [u8(' '); block_size]
    padded[..typed.size - start].copy_from(typed[start..])
    run = pack_block(padded, typed, start, edit scan)
    proof spaces_take_no_time(padded, typed.size - start)
    proof adding_run(runs, run, typed, start, typed.size)
    runs.push(run)
  }
}

proof fn adding_run(runs: [Run], run: Run, typed: [u8], start: Int, end: Int) {
  require 0 <= start <= end <= typed.size
  require beats_of(runs) == beats_in(typed[..start]), run.holds(beats_in(typed[start..end]))
  claim beats_of(runs + [run]) == beats_in(typed[..end])

  notation.beats_join(typed[..start], typed[start..end])
  prove range_list(0, run.beats).map(beat => has_bit(run.marks, beat))
    == beats_in(typed[start..end])
}

proof fn spaces_take_no_time(keys: [u8], size: Int) {
  require 0 <= size <= keys.size, every at in size..keys.size { keys[at] == ' ' }
  claim beats_in(keys) == beats_in(keys[..size])

  if size < keys.size { spaces_take_no_time(keys[..keys.size - 1], size) }
}

inline fn pack_block(block: [u8], typed: [u8], start: Size, edit scan: bars.Scan) -> Run {
  require block.size == block_size
  proved require start <= typed.size and bars.is_block_of(block, typed, start)
  proved require has_no_stray(typed[..start]) and has_no_blank_bar(typed[..start])
  proved require scan.is_at(typed, start)

  spec end = start + block_size
  claim if succeeds { has_no_stray(block) and result.holds(beats_in(block)) }
  claim if succeeds { has_no_blank_bar(typed[..min(end, typed.size)]) }
  claim if succeeds and end <= typed.size { scan.is_at(typed, end) }
  claim if fails mistake { mistake.is_first_in(typed) }

  marks = masks.bitmask_x64(at => (block[at] == 'x') | (block[at] == 'X'))
  rests = masks.bitmask_x64(at => (block[at] == '.') | (block[at] == '-'))
  gaps = masks.bitmask_x64(at => (block[at] == '|') | (block[at] == ' ') | (block[at] == '\t'))
  strays = ~(marks | rests | gaps)

  // A blank bar has no stray byte in it, so the mistake that ends first also begins first.
  wrong = strays | scan.blank_bar_ends(block, proof_only(typed), start)
  if wrong != 0 {
    fail mistake_ending_at(typed, start + masks.first_set_bit(wrong))
  }

  prove every at in 0..64 { has_bit(marks | rests, at) != has_bit(gaps, at) }
  prove marks | rests == ~gaps by bits
  proof notation.masks_pick_beats(block, marks | rests, marks)
  proof bits.picked_size(marks, marks | rests)
  Run { beats: (marks | rests).count_ones(), marks: close_gaps(marks, gaps) }
}

fn mistake_ending_at(typed: [u8], end: Size) -> Mistake {
  proved require end < typed.size and has_no_stray(typed[..end]) and has_no_blank_bar(typed[..end])
  proved require bars.ends_blank_bar(typed, end) or not has_no_stray([typed[end]])
  claim result.is_first_in(typed)

  if typed[end] != '|' { return Mistake { offset: end, reason: :stray } }
  offset = typed[..end].find_last('|') else panic("a blank bar has two bar lines")
  Mistake { offset, reason: :blank_bar }
}

// Takes out the bits that stand for bar lines and spaces, and moves the later marks down.
inline fn close_gaps(marks: u64, gaps: u64) -> u64 {
  proved require marks & gaps == 0
  claim has_marks(result, picked(marks, ~gaps, 64))

  var closed = marks, gaps_left = gaps
  spec var beats = ~gaps
  while gaps_left != 0 {
    // Closing a gap moves the marks and the beats together.
    invariant picked(closed, beats, 64) == picked(marks, ~gaps, 64)
    invariant closed & ~beats == 0 and beats & gaps_left == 0
    invariant beats | gaps_left == first_run(beats | gaps_left)

    before_gap = (gaps_left - 1) & ~gaps_left
    if closed <= before_gap { break }
    proof bits.closing_keeps_picked(closed, beats, before_gap)
    closed = without_gap(closed, before_gap)
    spec beats = without_gap(beats, before_gap)
    gaps_left = masks.clear_first_set_bit(gaps_left) >> 1
  }

  proof bits.closed_has_marks(closed, beats)
  closed
}

// The tooth plays none of the marks that these beats have before `end`.
pub spec fn has_no_repeat(melody: Melody, tooth: Tooth, beats: [Bool], end: Int) -> Bool {
  every beat in 0..end { not (is_marked(beats, beat) and melody.plays(tooth, beat)) }
}

// Returns the first beat that a packed row marks and that its tooth plays already.
pub fn first_repeat(melody: Melody, tooth: Tooth, runs: [Run]) -> Size? {
  proved require are_trim(runs)

  spec beats = beats_of(runs)
  claim has_no_repeat(melody, tooth, beats, result else beats.size)
  claim if result is some(beat) { is_marked(beats, beat) and melody.plays(tooth, beat) }

  var first_beat: Size = 0
  for at, run in runs {
    invariant first_beat == beats_of(runs[..at]).size
    invariant has_no_repeat(melody, tooth, beats, first_beat)

    proof first_runs_have_first_beats(runs, at + 1)
    prove every bit in 0..run.beats {
      has_bit(run.marks, bit) == is_marked(beats, first_beat + bit)
    }

    repeats = run.marks & melody.marks_from(tooth, first_beat)
    if repeats != 0 { return first_beat + masks.first_set_bit(repeats) }
    first_beat += run.beats
  }

  none
}

proof fn first_runs_have_first_beats(runs: [Run], count: Int) {
  require 0 <= count <= runs.size
  claim beats_of(runs[..count]).is_prefix_of(beats_of(runs))

  if count < runs.size { first_runs_have_first_beats(runs[..runs.size - 1], count) }
}

// Gives a tooth the marks of a packed row.
pub inline fn add_to(edit melody: Melody, tooth: Tooth, runs: [Run]) {
  proved require are_trim(runs)
  claim melody.beats == old melody.beats
  claim every other in 0..tooth_count {
    every beat in 0..melody.beats {
      is_new = other == tooth and is_marked(beats_of(runs), beat)
      melody.plays(other, beat) == (is_new or (old melody).plays(other, beat))
    }
  }

  var first_beat = 0
  for at, run in runs {
    invariant melody.beats == old melody.beats and first_beat == beats_of(runs[..at]).size
    invariant every other in 0..tooth_count {
      every beat in 0..melody.beats {
        is_new = other == tooth and is_marked(beats_of(runs[..at]), beat)
        melody.plays(other, beat) == (is_new or (old melody).plays(other, beat))
      }
    }

    melody.add_marks(tooth, first_beat, run.marks)

    first_beat += run.beats
  }
}
