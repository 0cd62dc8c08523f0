// How a strip looks on paper: a title, a column for each tooth and a numbered line for each beat.
import ./box { note_names, tooth_count }
import ./buffer { Buffer }
import ./grid { Holes, Strip }
import ./songbook { Tune, title_prefix }

const hole = "O "
const no_hole = ". "
const edge = "| "

// Each note's name runs down its column, above the strip's leading edge.
pub const heading: List<Text> = [
  name_line(name => name[..1]),
  name_line(name => if name.size == 3 { name[1..2] } else { " " }),
  name_line(name => name[name.size - 1..]),
  "+-------------- this end in --------------+",
]

pub const last_edge = "+-----------------------------------------+"

const heading_text = "{heading.join("\n")}\n"

// A beat's line has 22 columns of two bytes before its number: the left edge, the teeth and the
// right edge. These tables have the text of eight columns each, for every pattern of holes.
const cells_size = 44
const low_cells = cells_from(0)
const middle_cells = cells_from(8)
const high_cells = cells_from(16)

// The ends of the first lines of a strip. Each has a beat's number and a line feed in its low
// bytes, and the size of the whole line in its top byte.
const line_ends: List<u64> = List.filled_by(10_000, number => {
  end = "{number}\n"
  end.bytes.load_le64_padded() | (u64(cells_size + end.size) << 56)
})

// Output is passed on in pieces of about this size, so that a long strip is never held as text.
const piece_size = 1 << 16

fn name_line(part: fn(Str) -> Str) -> Text {
  "  {note_names.map(name => "{part(name)}").join(" ").trim_end()}"
}

fn cells_from(first_column: Int) -> [[u8; 16]; 256] {
  var cells = [[u8(0); 16]; 256]
  for holes in 0..256 {
    for at in 0..8 {
      is_tooth = 1 <= first_column + at <= tooth_count
      cell = if not is_tooth { edge } else if (holes >> at) & 1 == 1 { hole } else { no_hole }
      cells[holes][2 * at..2 * at + 2].copy_from(cell)
    }
  }

  cells
}

// Prints each tune's part of the strip, with a blank line between tunes.
pub fn print<E>(tunes: [Tune], strip: Strip, write: fn([u8]) fails E) fails E {
  var out = Buffer()
  for at, tune in tunes {
    if at > 0 { out.add("\n") }
    add_title(edit out, tune.title)
    out.add(heading_text)

    var hole_count = 0
    for beat in 0..tune.beats {
      holes = strip.holes_at(tune.first_beat + beat)
      hole_count += holes.count_ones()
      add_beat(edit out, holes, beat + 1)
      if out.size >= piece_size {
        write(out.written())
        out.clear()
      }
    }

    out.add(last_edge)
    out.add("\n")
    add_tally(edit out, tune.beats, hole_count)
  }

  write(out.written())
}

pub fn add_title(edit out: Buffer, title: [u8]) {
  out.add(title_prefix)
  out.add(" ")
  out.add(title)
  out.add("\n")
}

pub fn add_beat(edit out: Buffer, holes: Holes, number: Size) {
  columns = holes << 1
  edit line = out.room(cells_size + 8)
  put_cells(edit line, u8.wrap(columns), u8.wrap(columns >> 8), u8.wrap(columns >> 16))
  if line_ends.get(number) is some(end) {
    line.store_le64(cells_size, end)
    out.keep(Int(end >> 56))
  } else {
    out.keep(cells_size)
    out.add_number(u64(number))
    out.add("\n")
  }
}

// Writes all of a beat's line but its number, and four bytes too many.
inline fn put_cells(edit line: [u8], low: u8, middle: u8, high: u8) {
  line[..16].copy_from(low_cells[low])
  line[16..32].copy_from(middle_cells[middle])
  line[32..48].copy_from(high_cells[high])
}

// Returns the holes that a beat's line shows. The rest of the line isn't looked at.
pub fn holes_in(line: [u8]) -> Holes {
  var holes = u32(0)
  for tooth in 0..tooth_count {
    holes |= u32(Int(line.get(2 + 2 * tooth) == hole[0])) << tooth
  }

  holes
}

pub fn add_tally(edit out: Buffer, beats: Size, holes: Size) {
  add_with_commas(edit out, beats)
  if beats == 1 { out.add(" beat, ") } else { out.add(" beats, ") }
  add_with_commas(edit out, holes)
  if holes == 1 { out.add(" hole\n") } else { out.add(" holes\n") }
}

// Most counts have no comma, and then this doesn't allocate.
fn add_with_commas(edit out: Buffer, count: Size) {
  if count < 1000 { out.add_number(u64(count)) } else { out.add(count.with_commas()) }
}
