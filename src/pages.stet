// A songbook in memory. Nothing can be printed until all of the input is known to be right, so this
// is nearly all of the program's memory. It's cut into pages that can each be printed by
// themselves.
//
// A page is a series of entries, and an entry's first byte says what it is:
// - 1 to 64 is a stave of that many beats. Three bytes follow with a bit for each tooth that's
//   played, and then those teeth's rows, from the lowest, in as few bytes as hold the beats.
// - `title_tag` starts a tune, and is followed by its title and a line feed.
// - `tally_tag` ends a tune, and is followed by its number of holes, in LEB128.
import leb128
import masks
import ./box { tooth_count }
import ./buffer { Buffer }
import ./grid { Beats, Marks, Stave }

const title_tag = 0
const tally_tag = 65

// Rows are loaded and stored by whole words, which can reach this far past the last of them.
const margin = 8
const max_stave_size = 4 + 8 * tooth_count + margin

// Of the sizes that were measured, the allocator wastes least on this one. Only a long title makes
// a page larger.
const page_size = 7168

// A page also ends once it would print about this many lines.
const lines_in_page = 8192
const lines_around_strip = 8

pub type Page {
  bytes: List<u8>,
  pub readonly beats_before: Size,  // Of the tune that the page begins in.
  pub readonly lines: Size,
}

pub type Book {
  pages: List<Page> = [],
  open_page: Buffer = Buffer(),
  lines: Size = 0,
  beats_before: Size = 0,
  pub readonly is_in_tune: Bool = false,
  pub readonly beats: Size = 0,  // Of the latest tune, as the holes are.
  pub readonly holes: Size = 0,
}

pub fn Book.new() -> Book { Book {} }

pub fn Book.is_empty(self) -> Bool { @pages.is_empty() and @open_page.size == 0 }

// The title can't have a line feed.
pub fn Book.start_tune(edit self, title: [u8]) {
  @end_tune()
  @make_room(title.size + 2)
  @open_page.add([u8(title_tag)])
  @open_page.add(title)
  @open_page.add("\n")
  @lines += lines_around_strip + title.size / 64
  @is_in_tune = true
}

// There's no branch on which teeth are played, since that can't be predicted.
pub inline fn Book.add_stave(edit self, stave: Stave) {
  teeth = masks.bitmask_x32(tooth => tooth < tooth_count and stave.rows[tooth] != 0)
  size = row_size(stave.beats)
  @make_room(4 + teeth.count_ones() * size)
  edit entry = @open_page.room(max_stave_size)
  entry.store_le32(0, u32(stave.beats) | (teeth << 8))
  var end = 4
  for marks in stave.rows {
    entry.store_le64(end, marks)
    end += if marks != 0 { size } else { 0 }
  }

  var holes = 0
  for tooth in 0..tooth_count { holes += stave.rows[tooth].count_ones() }
  @open_page.keep(end)
  @lines += stave.beats
  @beats += stave.beats
  @holes += holes
}

// The pages have to hold whole tunes.
pub fn Book.append(edit self, take pages: List<Page>) {
  @end_tune()
  @turn_page()
  @pages.append(pages)
}

pub fn Book.finish(take self) -> List<Page> {
  @end_tune()
  @turn_page()
  take @pages
}

fn Book.end_tune(edit self) {
  if not @is_in_tune { return }
  @make_room(1 + leb128.max_size)
  @open_page.add([u8(tally_tag)])
  var left = @holes
  while left >= 0x80 {
    @open_page.add([u8.wrap(left) | 0x80])
    left >>= 7
  }

  @open_page.add([u8(left)])
  (@is_in_tune, @beats, @holes) = (false, 0, 0)
}

inline fn Book.make_room(edit self, size: Size) {
  if @open_page.size + size + margin > page_size or @lines >= lines_in_page { @turn_page() }
}

fn Book.turn_page(edit self) {
  if @open_page.size == 0 { return }
  @open_page.add([u8(0); margin])
  @pages.push(Page { bytes: copy @open_page.written(), beats_before: @beats_before, lines: @lines })
  @open_page.clear()
  (@lines, @beats_before) = (0, @beats)
}

inline fn row_size(beats: Beats) -> Int { (beats + 7) / 8 }

pub type PackedStave { pub readonly beats: Beats, pub readonly teeth: u32, rows: [u8] }

// Returns the marks of the tooth that has `rank` played teeth below it.
pub inline fn PackedStave.row(self, rank: Size) -> u64 {
  grid.first_beats(@rows.load_le64(rank * row_size(@beats)), @beats)
}

pub inline fn PackedStave.unpack(self) -> Marks {
  var marks = Marks(), teeth = u64(@teeth), rank = 0
  while teeth != 0 {
    marks.set(teeth.trailing_zeros(), @row(rank))
    teeth &= teeth - 1
    rank += 1
  }

  marks
}

pub type Entry =
  | title([u8])
  | stave(PackedStave, beats_before: Size)
  | tally(beats: Size, holes: Size)

// Passes on each entry in order.
pub inline fn Page.each_entry(self, handle: fn(Entry)) {
  var at = 0, beats_before = @beats_before
  while at < @bytes.size - margin {
    tag = @bytes[at]
    at += 1
    if tag == title_tag {
      size = @bytes[at..].find_or_end('\n')
      handle(:title(@bytes[at..at + size]))
      at += size + 1
    } else if tag == tally_tag {
      holes = leb128.read(@bytes, edit at) else panic("a tally has a number")
      handle(:tally(beats_before, Size(holes)))
      beats_before = 0
    } else {
      teeth = @bytes.load_le32(at - 1) >> 8
      stave = PackedStave { beats: tag, teeth, rows: @bytes[at + 3..] }
      handle(:stave(stave, beats_before))
      at += 3 + teeth.count_ones() * row_size(stave.beats)
      beats_before += stave.beats
    }
  }
}
