// A songbook in memory. Nothing can be printed until all of the input is known to be right, so this
// is nearly all of the program's memory. It's cut into pages that can each be printed by
// themselves.
//
// A page is a series of entries, and an entry's first byte says what it is:
// - 1 to 64 is a segment of that many beats. Three bytes follow with a bit for each tooth that's
//   played, and then those teeth's rows, from the lowest, in as few bytes as hold the beats.
// - `title_tag` starts a tune, and is followed by its title and a line feed.
// - `shift_tag` comes before the first segment of a shifted tune. One byte follows, with how far
//   its shift is above the lowest.
// - `tally_tag` ends a tune, and is followed by its number of holes, in LEB128.
part proofs/pages

import leb128
import masks
import ./box { Shift, max_shift, tooth_count }
import ./buffer { Buffer }
import ./grid { Beats, Marks, Melody, Segment }

const title_tag = 0
const tally_tag = 65
const shift_tag = 66

// Rows are loaded and stored by whole words, which can reach this far past the last of them.
const margin = 8
const max_segment_size = 4 + 8 * tooth_count + margin

// Of the sizes that were measured, the allocator wastes least on this one. Only a long title makes
// a page larger.
const page_size = 7168

// A page also ends once it would print about this many lines.
const lines_in_page = 8192
const lines_around_strip = 8

// What was put in a book. Only the claims have these, and the code has just their bytes.
pub spec data Stored { beats_before: Int, shift: Shift, content: Content }
pub spec type Content = title(List<u8>) | shift(Shift) | segment(Segment) | tally(holes: Int)

pub type Page {
  bytes: List<u8>,
  pub readonly beats_before: Size,  // Of the tune that the page begins in, as the shift is.
  pub readonly shift: Shift,
  pub readonly lines: Size,
  pub readonly stored: ProofOnly<List<Stored>>,
}
  claim is_page(@bytes, @stored, @beats_before, @shift)

pub type Book {
  pages: List<Page> = [],
  open_page: Buffer = Buffer(),
  lines: Size = 0,
  beats_before: Size = 0,
  shift_before: Shift = 0,
  pub readonly is_in_tune: Bool = false,
  pub readonly beats: Size = 0,  // Of the latest tune, as the holes and the shift are.
  pub readonly holes: Size = 0,
  pub readonly shift: Shift = 0,
  in_open_page: ProofOnly<List<Stored>> = proof_only([]),
}
  claim is_open_page(@open_page.written(), @in_open_page, @beats_before, @beats)
  claim keep_shift(@in_open_page, @shift_before)
    and @shift == shift_after(@in_open_page, @in_open_page.size, @shift_before)
  // Each tune is counted from nothing, and has no other tune's shift.
  claim @is_in_tune or (@beats == 0 and @holes == 0 and @shift == 0)

pub spec fn stored_in(pages: [Page]) -> [Stored] { pages.flat_map(page => page.stored) }

pub spec fn Book.stored(self) -> [Stored] { stored_in(@pages) + @in_open_page }

// The same, once the latest tune has its tally.
pub spec fn Book.ended(self) -> [Stored] {
  tally = Stored { beats_before: @beats, shift: @shift, content: :tally(@holes) }
  if @is_in_tune { @stored() + [tally] } else { @stored() }
}

pub fn Book.new() -> Book {
  claim result.stored().size == 0

  Book {}
}

pub fn Book.is_empty(self) -> Bool { @pages.is_empty() and @open_page.size == 0 }

pub fn Book.start_tune(edit self, title: [u8]) {
  proved require not title.has('\n')
  claim @stored()
    == (old self).ended() + [Stored { beats_before: 0, shift: 0, content: :title(title) }]
  claim @is_in_tune and @beats == 0 and @holes == 0 and @shift == 0

  @end_tune()
  @make_room(title.size + 2)
  spec entry = Stored { beats_before: @beats, shift: @shift, content: :title(title) }
  @in_open_page = proof_only(@in_open_page + [entry])
  @open_page.add([u8(title_tag)])
  @open_page.add(title)
  @open_page.add("\n")
  @lines += lines_around_strip + title.size / 64
  @is_in_tune = true
}

pub fn Book.shift_tune(edit self, shift: Shift) {
  proved require @is_in_tune

  // A strip has one shift line at most, which is for all of its beats.
  require @beats == 0 and @shift == 0 and shift != 0

  claim @stored()
    == (old self).stored() + [Stored { beats_before: 0, shift: 0, content: :shift(shift) }]
  claim @is_in_tune and @beats == 0 and @shift == shift

  @make_room(2)
  spec entry = Stored { beats_before: @beats, shift: @shift, content: :shift(shift) }
  @in_open_page = proof_only(@in_open_page + [entry])
  @open_page.add([u8(shift_tag), u8(shift + max_shift)])
  @lines += 1
  @shift = shift
}

pub inline fn Book.add_segment(edit self, segment: Segment) {
  proved require @is_in_tune and segment.is_trim()
  claim @stored()
    == (old self).stored()
      + [Stored { beats_before: old @beats, shift: @shift, content: :segment(segment) }]
  claim @beats == old @beats + segment.beats
  claim @holes == old @holes + segment.rows.sum(row => row.count_ones())
  claim @is_in_tune and @shift == old @shift

  teeth = played_teeth(segment)
  @make_room(4 + teeth.count_ones() * packed_row_size(segment.beats))
  spec entry = Stored { beats_before: @beats, shift: @shift, content: :segment(segment) }
  @in_open_page = proof_only(@in_open_page + [entry])
  add_packed(edit @open_page, segment, teeth)
  @lines += segment.beats
  @beats += segment.beats
  @holes += count_marks(segment)
}

inline fn played_teeth(segment: Segment) -> u32 {
  claim result == teeth_of(segment, tooth_count)

  masks.bitmask_x32(tooth => tooth < tooth_count and segment.rows[tooth] != 0)
}

inline fn count_marks(segment: Segment) -> Size {
  claim result == segment.rows.sum(row => row.count_ones())

  var count = 0
  for tooth in 0..tooth_count { count += segment.rows[tooth].count_ones() }
  count
}

inline fn add_packed(edit page: Buffer, segment: Segment, teeth: u32) {
  proved require teeth == teeth_of(segment, tooth_count)
  claim page.written() == (old page).written() + packed(segment)

  size = put_packed(edit page.room(max_segment_size), segment, teeth)
  page.keep(size)
}

// There's no branch on which teeth are played, since that can't be predicted.
inline fn put_packed(edit entry: [u8], segment: Segment, teeth: u32) -> Size {
  require entry.size == max_segment_size
  proved require teeth == teeth_of(segment, tooth_count)
  claim result <= entry.size and entry[..result] == packed(segment)

  size = packed_row_size(segment.beats)
  entry.store_le32(0, u32(segment.beats) | (teeth << 8))
  var end = 4
  for tooth, marks in segment.rows {
    invariant 4 <= end <= 4 + 8 * tooth
      and entry[..end] == head_of(segment) + packed_rows(segment, tooth)

    spec before = entry[..end]
    entry.store_le64(end, marks)
    prove entry[..end + size] == before + bytes_of(marks, size)
    end += if marks != 0 { size } else { 0 }
  }

  end
}

// Adds a melody of any length, as a segment for each 64 beats.
pub inline fn Book.add_melody(edit self, melody: Melody) {
  proved require @is_in_tune
  claim @stored()
    == (old self).stored() + segments_of(melody, old @beats, @shift, melody.segment_count())
  claim @beats == old @beats + melody.beats and @is_in_tune and @shift == old @shift

  for at in 0..melody.segment_count() {
    invariant @beats == old @beats + min(64 * at, melody.beats)
      and @is_in_tune
      and @shift == old @shift

    @add_segment(melody.segment(at))
  }
}

// The first `count` segments of a melody.
pub spec fn segments_of(melody: Melody, beats_before: Int, shift: Shift, count: Int) -> [Stored] {
  if count <= 0 or 64 * (count - 1) >= melody.beats { return [] }
  last = Stored {
    beats_before: beats_before + 64 * (count - 1),
    shift,
    content: :segment(melody.segment(count - 1)),
  }

  segments_of(melody, beats_before, shift, count - 1) + [last]
}

// The pages have to hold whole tunes.
pub fn Book.append(edit self, take pages: List<Page>) {
  claim @stored() == (old self).ended() + stored_in(pages)

  @end_tune()
  @turn_page()
  @pages.append(pages)
}

pub fn Book.finish(take self) -> List<Page> {
  claim stored_in(result) == @ended()

  @end_tune()
  @turn_page()
  take @pages
}

fn Book.end_tune(edit self) {
  claim @stored() == (old self).ended() and not @is_in_tune

  if not @is_in_tune { return }
  @make_room(1 + leb128.max_size)
  spec entry = Stored { beats_before: @beats, shift: @shift, content: :tally(@holes) }
  @in_open_page = proof_only(@in_open_page + [entry])
  @open_page.add([u8(tally_tag)])
  add_leb128(edit @open_page, @holes)
  (@is_in_tune, @beats, @holes, @shift) = (false, 0, 0, 0)
}

inline fn add_leb128(edit page: Buffer, number: Size) {
  claim page.written() == (old page).written() + leb128.encoding(number)

  var left = number
  while left >= 0x80 {
    invariant page.written() + leb128.encoding(left)
      == (old page).written() + leb128.encoding(number)

    page.add([u8.wrap(left) | 0x80])
    left >>= 7
  }

  page.add([u8(left)])
}

spec fn Book.has_same_tunes(self, other: Book) -> Bool {
  @stored() == other.stored()
    and (@is_in_tune, @beats, @holes, @shift)
      == (other.is_in_tune, other.beats, other.holes, other.shift)
}

inline fn Book.make_room(edit self, size: Size) {
  claim @has_same_tunes(old self)

  if @open_page.size + size + margin > page_size or @lines >= lines_in_page { @turn_page() }
}

fn Book.turn_page(edit self) {
  claim @has_same_tunes(old self) and @in_open_page.size == 0

  if @open_page.size == 0 { return }
  @open_page.add([u8(0); margin])
  @pages.push(Page {
    bytes: copy @open_page.written(),
    beats_before: @beats_before,
    shift: @shift_before,
    lines: @lines,
    stored: @in_open_page,
  })

  @open_page.clear()
  (@lines, @beats_before, @shift_before, @in_open_page) = (0, @beats, @shift, proof_only([]))
}

inline fn packed_row_size(beats: Beats) -> Int { (beats + 7) / 8 }

pub type PackedSegment {
  pub readonly beats: Beats,
  pub readonly teeth: u32,
  rows: [u8],
  pub readonly segment: ProofOnly<Segment>,
}
  claim @beats == @segment.beats and @segment.is_trim()
  claim every tooth in 0..32 {
    has_bit(@teeth, tooth) == (tooth < tooth_count and @segment.rows[tooth] != 0)
  }
  claim @teeth == teeth_of(@segment, tooth_count)
    and appears_at(@rows, packed_rows(@segment, tooth_count), 0)

// Returns the marks of the tooth that has `rank` played teeth below it.
pub inline fn PackedSegment.row(self, rank: Size) -> u64 {
  claim every tooth in 0..tooth_count {
    if has_bit(@teeth, tooth) and rank == count_ones(@teeth, tooth) {
      result == @segment.rows[tooth]
    }
  }

  start = rank * packed_row_size(@beats)
  row = grid.first_beats(@rows.load_le64(start), @beats)
  prove every tooth in 0..tooth_count {
    if has_bit(@teeth, tooth) and rank == count_ones(@teeth, tooth) { row == @segment.rows[tooth] }
  } by {
    row_reads_back(@segment, @rows, tooth, start)
  }

  row
}

pub inline fn PackedSegment.unpack(self) -> Marks {
  // The tiles get the marks that were stored, and none after the last beat.
  claim every tooth in 0..tooth_count {
    every beat in 0..64 {
      result.plays(tooth, beat) == (beat < @beats and has_bit(@segment.rows[tooth], beat))
    }
  }

  var marks = Marks(), teeth = u64(@teeth), rank = 0
  spec var from = 0
  while teeth != 0 {
    invariant 0 <= from <= tooth_count and rank == count_ones(@teeth, from)
    invariant every tooth in 0..64 {
      has_bit(teeth, tooth) == (tooth >= from and has_bit(@teeth, tooth))
    }

    invariant every tooth in 0..tooth_count {
      every beat in 0..64 {
        marks.plays(tooth, beat) == (tooth < from and has_bit(@segment.rows[tooth], beat))
      }
    }

    tooth = masks.first_set_bit(teeth)
    prove every below in from..=tooth { count_ones(@teeth, below) == rank }
    marks.set(tooth, @row(rank))
    teeth = masks.clear_first_set_bit(teeth)
    rank += 1
    spec from = tooth + 1
  }

  marks
}

pub type Entry =
  | title([u8])
  | shift(Shift)
  | segment(PackedSegment, beats_before: Size, shift: Shift)
  | tally(beats: Size, holes: Size)

pub spec fn Entry.is_stored(self, stored: Stored) -> Bool {
  match self {
    :title(title) => stored.content is :title(own) and title == own
    :shift(shift) => stored.content is :shift(own) and shift == own
    :segment(packed, before, shift) => stored.content is :segment(own)
      and packed.segment == own
      and before == stored.beats_before
      and shift == stored.shift
    :tally(beats, holes) =>
      stored.content is :tally(own) and holes == own and beats == stored.beats_before
  }
}

// The entries of a page that are still to come.
pub type Entries {
  bytes: [u8],
  at: Size,
  beats_before: Size,
  shift: Shift,
  stored: ProofOnly<List<Stored>>,
}
  claim @at <= @bytes.size and is_page(@bytes[@at..], @stored, @beats_before, @shift)

pub inline fn Page.entries(self) -> Entries {
  claim result.remaining() == @stored

  Entries { bytes: @bytes, at: 0, beats_before: @beats_before, shift: @shift, stored: @stored }
}

pub spec fn Entries.remaining(self) -> [Stored] { @stored }

pub Entries is Iterator {
  inline fn next(edit self) -> Entry? {
    // It gives back what was stored, each once and in order.
    spec before = (old self).remaining()
    claim if result is some(entry) {
      before.size > 0 and entry.is_stored(before[0]) and @remaining() == before[1..]
    } else {
      before.size == 0
    }

    if @at >= @bytes.size - margin { return none }
    proof first_of_page(@bytes[@at..], @stored, @beats_before, @shift)
    (entry, size) = read_entry(@bytes[@at..], @beats_before, @shift, proof_only(@stored[0]))
    @at += size
    match entry {
      :title(_) => {}
      :shift(shift) => @shift = shift
      :segment(segment, _, _) => @beats_before += segment.beats
      :tally(_, _) => (@beats_before, @shift) = (0, 0)
    }

    @stored = proof_only(@stored[1..])
    entry
  }
}

// Returns the entry that the bytes begin with, and its size.
inline fn read_entry(
  bytes: [u8],
  beats_before: Size,
  shift: Shift,
  stored: ProofOnly<Stored>,
) -> (Entry, Size) {
  proved require stored.beats_before == beats_before and stored.shift == shift and stored.is_valid()
  proved require appears_at(bytes, encoded(stored), 0)
  claim result.0.is_stored(stored) and result.1 == encoded(stored).size

  match bytes[0] {
    pages.title_tag => {
      size = bytes[1..].find_or_end('\n')
      (:title(bytes[1..1 + size]), size + 2)
    }
    pages.shift_tag => (:shift(Shift(Int(bytes[1]) - max_shift)), 2)
    pages.tally_tag => {
      var at = 1
      holes = leb128.read(bytes, edit at) else panic("a tally has a number")
      (:tally(beats_before, Size(holes)), at)
    }
    else => {
      (beats, teeth) = (Beats(bytes[0]), bytes.load_le32(0) >> 8)
      proof segment_reads_back(bytes, stored)
      segment = PackedSegment {
        beats,
        teeth,
        rows: bytes[4..],
        segment: proof_only(segment_in(stored)),
      }

      (:segment(segment, beats_before, shift), 4 + teeth.count_ones() * packed_row_size(beats))
    }
  }
}
