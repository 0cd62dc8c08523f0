// Packs the typed beats of one row, such as `|x..x|.x..|`, into bits.
import masks

const block_size = 64

// Up to 64 beats, with a bit set for each that has a mark. The first beat is the lowest bit.
pub data Run { beats: Size, marks: u64 }

// A byte that doesn't belong among a row's beats.
pub data Stray { offset: Size }

// Replaces `runs` with one run for each 64 bytes of `typed`, so that rows can share one list.
pub simd fn pack(typed: [u8], edit runs: List<Run>) {
  runs.clear()
  whole = typed.size / block_size * block_size
  for start in 0..whole by block_size {
    runs.push(pack_block(typed[start..start + block_size], start))
  }

  if whole < typed.size {
    var padded = [u8(' '); block_size]
    padded[..typed.size - whole].copy_from(typed[whole..])
    runs.push(pack_block(padded, whole))
  }
}

inline fn pack_block(block: [u8], start: Size) -> Run {
  require block.size == block_size

  marks = masks.bitmask_x64(at => (block[at] == 'x') | (block[at] == 'X'))
  rests = masks.bitmask_x64(at => (block[at] == '.') | (block[at] == '-'))
  gaps = masks.bitmask_x64(at => (block[at] == '|') | (block[at] == ' ') | (block[at] == '\t'))
  strays = ~(marks | rests | gaps)
  if strays != 0 { fail Stray { offset: start + masks.first_set_bit(strays) } }

  Run { beats: (marks | rests).count_ones(), marks: close_gaps(marks, gaps) }
}

// Takes out the bits that stand for bar lines and spaces, and moves the later marks down.
inline fn close_gaps(marks: u64, gaps: u64) -> u64 {
  var closed = marks, gaps_left = gaps
  while gaps_left != 0 {
    before_gap = (gaps_left - 1) & ~gaps_left
    if closed <= before_gap { break }
    closed = (closed & before_gap) | ((closed >> 1) & ~before_gap)
    gaps_left = masks.clear_first_set_bit(gaps_left) >> 1
  }

  closed
}
