// These tests go from typed text to printed text. The model works from README.md's description,
// moves one mark at a time, and uses none of the program's code or tables.
import sim
import ./helpers { punched }

const model_notes = "C4 D4 E4 F4 F#4 G4 A4 Bb4 B4 C5 D5 E5 F5 F#5 G5 A5 Bb5 B5 C6 D6"

// Some typed tunes, and the lines that their strips should have for their beats.
data Sample { typed: Text = "", beat_lines: List<Text> = [], marks: Int = 0 }

fn any_sample(size: u8) -> Sample {
  var sample = Sample {}
  for tune in 0..=size % 3 {
    sample.typed.add("tune: No. {tune}\n")
    var beats_so_far = 0
    for _ in 0..=Sim.below(3) {
      beats = 1 + Sim.below(Int(size) / 2 + 1)
      sample.add_stave(beats_so_far, beats)
      beats_so_far += beats
    }
  }

  sample
}

fn Sample.add_stave(edit self, beats_so_far: Int, beats: Int) {
  notes = model_notes.words().list()
  var cells = List.filled(beats, List.filled(notes.size, "."))
  first_tooth = Sim.below(notes.size)
  for step in 0..=Sim.below(4) {
    tooth = (first_tooth + 7 * step) % notes.size
    @typed.add("{notes[tooth]} ")
    for beat in 0..beats {
      key = sim.one_of([".", "x", "-", "X", "|.", "|x", " | x"])
      @typed.add(key)
      if key.lower_ascii().ends_with("x") {
        cells[beat][tooth] = "O"
        @marks += 1
      }
    }

    @typed.add("\n")
  }

  @typed.add("\n")
  for beat, line in cells {
    @beat_lines.push("| {line.join(" ")} | {beats_so_far + beat + 1}")
  }
}

test "the printed strip is the model's, with one hole for each mark" (size: u8) {
  sample = any_sample(size)
  trace(sample.typed)
  printed = punched(sample.typed).printed
  expect printed.lines().filter(line => line.starts_with("|")).join("\n")
    == sample.beat_lines.join("\n")
  expect printed.count("O") == sample.marks
}

test "a strip that's written in several pieces loses no beat" {
  lines = punched("C4 " + "x..".repeat(4000)).printed.lines().map(line => "{line}")
  expect lines.size == 12_007 and lines[12_006] == "12,000 beats, 4,000 holes"
  for beat in 0..12_000 { expect lines[5 + beat].ends_with("| {beat + 1}") }
}

test "lines are numbered past the end of the table of numbers" {
  for number in [1, 9, 10, 9_999, 10_000, 123_456_789_012] {
    var out = Buffer()
    add_beat(edit out, 1 << 20, number)
    expect out.written() == "| {". ".repeat(19)}O | {number}\n".bytes
  }
}

test "a damaged songbook gives a strip or names a line of its own" (position: u8, byte: u8?) {
  var typed = copy "# a\ntune: b\nF#4 |x.|-X|\nC4 .. xx\n\nBb5 x\n".bytes
  at = Int(position) % typed.size
  if byte is some(new) { typed[at] = new } else { typed.truncate(at) }
  outcome = punched(typed)
  expect outcome.printed.is_empty() != outcome.problems.is_empty()
  for found in outcome.problems { expect 1 <= found.line <= max(typed.lines().size, 1) }
}
