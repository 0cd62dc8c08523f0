// How a strip looks on paper: a title, a column for each tooth and a numbered line for each beat.
import ./box { note_names, tooth_count }
import ./grid { Holes, Strip }
import ./songbook { Tune, title_prefix }

const hole = "O "
const no_hole = ". "

// Each note's name runs down its column, above the strip's leading edge.
pub const heading: List<Text> = [
  name_line(name => name[..1]),
  name_line(name => if name.size == 3 { name[1..2] } else { " " }),
  name_line(name => name[name.size - 1..]),
  "+-------------- this end in --------------+",
]

pub const last_edge = "+-----------------------------------------+"

// The eight bytes that are printed for each pattern of holes in four teeth.
const four_teeth: List<u64> = List.filled_by(16, holes => {
  cells = List.filled_by(4, tooth => if (holes >> tooth) & 1 == 1 { hole } else { no_hole })
  cells.join("").bytes.load_le64(0)
})

// Output is passed on in pieces of about this size, so that a long strip is never held as text.
const piece_size = 1 << 16

fn name_line(part: fn(Str) -> Str) -> Text {
  "  {note_names.map(name => "{part(name)}").join(" ").trim_end()}"
}

// Prints each tune's part of the strip, with a blank line between tunes.
pub fn print<E>(tunes: [Tune], strip: Strip, write: fn([u8]) fails E) fails E {
  var out = List<u8>()
  for at, tune in tunes {
    if at > 0 { out.push('\n') }
    out.extend("{title_prefix} {tune.title}\n")
    for line in heading { add_line(edit out, line) }

    var hole_count = 0
    for beat in 0..tune.beats {
      holes = strip.holes_at(tune.first_beat + beat)
      hole_count += holes.count_ones()
      add_beat(edit out, holes, beat + 1)
      out.push('\n')
      if out.size >= piece_size {
        write(out)
        out.clear()
      }
    }

    add_line(edit out, last_edge)
    add_line(edit out, tally(tune.beats, hole_count))
  }

  write(out)
}

fn add_line(edit out: List<u8>, line: Str) {
  out.extend(line)
  out.push('\n')
}

pub fn add_beat(edit out: List<u8>, holes: Holes, number: Int) {
  out.extend("| ")
  for tooth in 0..tooth_count by 4 { out.put_le64(four_teeth[(holes >> tooth) & 0xf]) }
  out.extend("| ")
  out.extend_number(number, 10)
}

// Returns the holes that a beat's line shows. The rest of the line isn't looked at.
pub fn holes_in(line: [u8]) -> Holes {
  var holes = u32(0)
  for tooth in 0..tooth_count {
    holes |= u32(Int(line.get(2 + 2 * tooth) == hole[0])) << tooth
  }

  holes
}

pub fn tally(beats: Size, holes: Int) -> Text {
  "{beats.with_noun("beat", "beats")}, {holes.with_noun("hole", "holes")}"
}
