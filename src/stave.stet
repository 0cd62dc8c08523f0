// Gathers the rows that are typed together, a row at a time, and checks each against the others.
import ./bits { is_marked }
import ./box { Tooth, tooth_count }
import ./grid { Melody }
import ./origins { Origins }
import ./problem { Reason }
import ./row { Run }

// The first row whose beats can be counted is at `first_line`, and sets their number. Until then,
// the melody has none.
pub type Stave {
  pub readonly melody: Melody = Melody(),
  origins: Origins = Origins(),  // Of the melody's marks.
  first_line: Size = 0,
}
  // A tooth has no marks until it has had a row.
  claim every tooth in 0..tooth_count {
    every beat in 0..@melody.beats {
      @origins.has_row_for(tooth) or not @melody.plays(tooth, beat)
    }
  }

// The stave is as long as `beats`, and has those marks as well as any that it had before. No two
// of them share a hole.
pub spec fn Stave.has_added(
  self,
  tooth: Tooth,
  beats: [Bool],
  before: Melody,
  had_beats: Bool,
) -> Bool {
  @melody.beats == beats.size
    and (not had_beats or before.beats == beats.size)
    and every other in 0..tooth_count {
      every beat in 0..beats.size {
        is_new = other == tooth and is_marked(beats, beat)
        is_old = had_beats and before.plays(other, beat)
        @melody.plays(other, beat) == (is_new or is_old) and not (is_new and is_old)
      }
    }
}

pub fn Stave.new() -> Stave { Stave {} }

// Its memory is kept for the next stave.
pub inline fn Stave.clear(edit self) {
  @melody.reset(0)
  @origins.clear()
}

// A row with no tooth only has its length checked.
pub fn Stave.add_row(edit self, line: Size, playable: Tooth?, runs: [Run]) fails Reason {
  proved require row.are_trim(runs)

  spec typed = row.beats_of(runs)
  claim if succeeds and playable is some(tooth) {
    @has_added(tooth, typed, old @melody, old @melody.beats > 0)
  }

  claim if playable is some(tooth) and typed.size > 0 {
    succeeds
      == (old @melody.beats == 0
        or old @melody.beats == typed.size
          and row.has_no_repeat(old @melody, tooth, typed, typed.size))
  }

  beats = runs.sum(run => run.beats)
  if beats == 0 { fail :empty_row }
  if @melody.beats == 0 {
    @first_line = line
    @melody.reset(beats)
  }

  if beats != @melody.beats { fail :uneven_row(beats, @first_line, @melody.beats) }

  tooth = playable else return
  is_later_row = @origins.has_row_for(tooth)
  repeat = if is_later_row { row.first_repeat(@melody, tooth, runs) } else { none }
  @origins.add_row(line, @melody, tooth, runs)
  row.add_to(edit @melody, tooth, runs)

  // Two marks can't share a hole. The row was still added, so later ones are checked against it.
  if repeat is some(beat) { fail :repeated_mark(@origins.line_of(tooth, beat), beat + 1) }
}
