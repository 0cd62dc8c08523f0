// Reads printed strips, a line at a time. It stops at the first line that differs from what would
// have been printed, so that a damaged strip isn't taken for another tune.
import ./buffer { Buffer }
import ./grid { Strip }
import ./paper
import ./problem { Problem, Reason }
import ./songbook { Rejected, Songbook, Tune, title_prefix }

// The part of a strip that the next line should be.
type Part = title | heading(Size) | beat_or_edge | tally

pub type Reader {
  tunes: List<Tune> = [],
  strip: Strip = Strip(),
  line: Size = 0,
  next: Part = :title,
  hole_count: Size = 0,          // In the latest tune.
  reprinted: Buffer = Buffer(),  // The latest line, as it should be.
}

pub fn Reader.new() -> Reader { Reader {} }

pub fn Reader.add_line(edit self, line: [u8]) fails Rejected {
  @line += 1
  match @next {
    :title => if not line.is_empty() { @start_tune(line) }
    :heading(at) => {
      @check(line, paper.heading[at])
      @next = if at + 1 < paper.heading.size { :heading(at + 1) } else { :beat_or_edge }
    }
    :beat_or_edge => if line.starts_with("+") and @latest_tune().beats > 0 {
      @check(line, paper.last_edge)
      @next = :tally
    } else {
      @add_beat(line)
    }
    :tally => {
      @reprinted.clear()
      paper.add_tally(edit @reprinted, @latest_tune().beats, @hole_count)
      @check_reprinted(line)
      @next = :title
    }
  }
}

// Transposes the strips back into their melody.
pub fn Reader.finish(take self) -> Songbook fails Rejected {
  if @next is not :title { fail rejection(@line, 1, :unfinished_strip) }
  if @tunes.is_empty() { fail rejection(1, 1, :no_tunes) }
  Songbook { tunes: take @tunes, melody: (take @strip).to_melody() }
}

fn Reader.start_tune(edit self, line: [u8]) {
  typed_title =
    line.strip_prefix(title_prefix) else fail rejection(@line, 1, :damaged_strip(title_prefix))
  title = songbook.parse_title(typed_title) else fail rejection(@line, 1, :bad_title)
  @tunes.push(Tune { title, first_beat: @strip.beats })
  @hole_count = 0
  @next = :heading(0)
}

fn Reader.add_beat(edit self, line: [u8]) {
  holes = paper.holes_in(line)
  @reprinted.clear()
  paper.add_beat(edit @reprinted, holes, @latest_tune().beats + 1)
  @check_reprinted(line)

  @strip.add_beat(holes)
  @latest_tune().beats += 1
  @hole_count += holes.count_ones()
}

fn Reader.latest_tune(self) -> edit Tune { @tunes[@tunes.size - 1] }

// Compares a line with the reprinted one, apart from its line feed.
fn Reader.check_reprinted(self, line: [u8]) {
  @check(line, @reprinted.written()[..@reprinted.size - 1])
}

fn Reader.check(self, line: [u8], expected: [u8]) {
  if line != expected {
    column = line.common_prefix(expected).size + 1
    fail rejection(@line, column, :damaged_strip(expected.utf8_lossy()))
  }
}

fn rejection(line: Size, column: Size, take reason: Reason) -> Rejected {
  Rejected { problems: [Problem { line, column, reason }] }
}
