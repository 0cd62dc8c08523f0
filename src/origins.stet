// Remembers which line each of a stave's marks came from, so that a report can name it.
import ./box { Tooth, tooth_count }
import ./grid { Melody }
import ./row { Run }

// Marks that this line was the first to type. The lowest bit stands for `first_beat`.
data NewMarks { line: Size, tooth: Tooth, first_beat: Size, marks: u64 }

// Most teeth have just one row, so only the later rows' marks are listed. Each is listed once,
// which keeps a search in proportion to the stave's length, however many rows it has.
pub type Origins {
  first_lines: [Size?; tooth_count] = [none; tooth_count],
  later: List<NewMarks> = [],
}

pub fn Origins.new() -> Origins { Origins {} }

pub inline fn Origins.clear(edit self) {
  for edit line in @first_lines { line = none }
  @later.clear()
}

pub inline fn Origins.has_row_for(self, tooth: Tooth) -> Bool { @first_lines[tooth] is not none }

// `before` is the stave without this row.
pub inline fn Origins.add_row(edit self, line: Size, before: Melody, tooth: Tooth, runs: [Run]) {
  if not @has_row_for(tooth) {
    @first_lines[tooth] = line
    return
  }

  var first_beat: Size = 0
  for run in runs {
    marks = run.marks & ~before.marks_from(tooth, first_beat)
    if marks != 0 { @later.push(NewMarks { line, tooth, first_beat, marks }) }
    first_beat += run.beats
  }
}

// Returns the first line that typed a mark which the stave has.
pub fn Origins.line_of(self, tooth: Tooth, beat: Size) -> Size {
  if @later.first_where(new => new.has(tooth, beat)) is some(new) { return new.line }
  @first_lines[tooth] else panic("a mark comes from a row")
}

fn NewMarks.has(self, tooth: Tooth, beat: Size) -> Bool {
  bit = beat - @first_beat
  @tooth == tooth and 0 <= bit < 64 and (@marks >> bit) & 1 == 1
}
