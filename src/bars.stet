// Finds the bars that have only spaces or tabs, in a row's keys, 64 keys at a time.
import masks
import ./notation { is_blank, is_blank_bar }

// The keys before `end` finish with a bar line, and then any number of spaces and tabs.
spec fn is_open(keys: [u8], end: Int) -> Bool {
  0 < end <= keys.size
    and (keys[end - 1] == '|' or is_blank(keys[end - 1]) and is_open(keys, end - 1))
}

pub spec fn ends_blank_bar(keys: [u8], second: Int) -> Bool {
  any first in 0..second { is_blank_bar(keys, first, second) }
}

// What a block has to know of the one before it, since a bar can begin there. Each word has a bit
// for each of that block's keys.
pub type Scan {
  open: u64 = 0,   // The bar lines, and the spaces and tabs that follow them.
  blank: u64 = 0,  // Just those spaces and tabs.
}

pub inline fn Scan.new() -> Scan { Scan {} }

pub spec fn Scan.is_at(self, keys: [u8], start: Int) -> Bool {
  has_bit(@open, 63) == is_open(keys, start)
    and has_bit(@blank, 63) == (is_open(keys, start) and is_blank(keys[start - 1]))
}

// The block has the keys from `start`, and then spaces if they run out.
pub spec fn is_block_of(block: [u8], keys: [u8], start: Int) -> Bool {
  block.size == 64 and 0 <= start and every at in start..start + 64 {
    block[at - start] == if at < keys.size { keys[at] } else { ' ' }
  }
}

// Returns a bit for each bar line that ends a blank bar.
pub inline fn Scan.blank_bar_ends(
  edit self,
  block: [u8],
  keys: ProofOnly<List<u8>>,
  start: Size,
) -> u64 {
  require block.size == 64
  proved require @is_at(keys, start) and is_block_of(block, keys, start)

  claim every at in start..start + 64 { has_bit(result, at - start) == ends_blank_bar(keys, at) }
  claim if start + 64 <= keys.size { @is_at(keys, start + 64) }

  bar_lines = masks.bitmask_x64(at => block[at] == '|')
  spaces = masks.bitmask_x64(at => (block[at] == ' ') | (block[at] == '\t'))

  blank = spaces_after(bar_lines, spaces, @open)
  ends = bar_lines & moved_on(blank, @blank)
  proof marks_open_keys(keys, start, bar_lines | blank, 64)
  prove every at in start..start + 64 { has_bit(ends, at - start) == ends_blank_bar(keys, at) } by {
    open_keys_make_blank_bar(keys, at)
  }

  (@open, @blank) = (bar_lines | blank, blank)
  ends
}

// Adding one just after a bar line carries through the spaces there, and clears them.
inline fn spaces_after(bar_lines: u64, spaces: u64, open_before: u64) -> u64 {
  proved require bar_lines & spaces == 0
  claim every at in 0..64 {
    was_open = if at == 0 { has_bit(open_before, 63) } else { has_bit(bar_lines | result, at - 1) }
    has_bit(result, at) == (has_bit(spaces, at) and was_open)
  } by bits

  spaces & ~(spaces +% moved_on(bar_lines, open_before))
}

// Moves each bit to the next key. The first comes from the block before.
inline fn moved_on(word: u64, before: u64) -> u64 { (word <<% 1) | (before >> 63) }

// `open` follows the rule of `is_open` from each key to the next, so it agrees with it on all.
proof fn marks_open_keys(keys: [u8], start: Int, open: u64, count: Int) {
  require 0 <= start, 0 <= count <= 64
  require every at in 0..min(64, keys.size - start) {
    was_open = if at == 0 { is_open(keys, start) } else { has_bit(open, at - 1) }
    has_bit(open, at) == (keys[start + at] == '|' or is_blank(keys[start + at]) and was_open)
  }

  claim every at in 0..min(count, keys.size - start) {
    has_bit(open, at) == is_open(keys, start + at + 1)
  }

  if count > 0 { marks_open_keys(keys, start, open, count - 1) }
}

proof fn open_keys_make_blank_bar(keys: [u8], second: Int) {
  claim ends_blank_bar(keys, second)
    == (second < keys.size
      and is_open(keys, second)
      and is_blank(keys[second - 1])
      and keys[second] == '|')

  open_keys_follow_bar_line(keys, second)
}

proof fn open_keys_follow_bar_line(keys: [u8], end: Int) {
  claim is_open(keys, end)
    == (end <= keys.size and any first in 0..end {
      keys[first] == '|' and every at in first + 1..end { is_blank(keys[at]) }
    })

  if end > 0 { open_keys_follow_bar_line(keys, end - 1) }
}
