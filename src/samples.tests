// Generates songbooks as people type them, mostly with the bar lines of a stave lined up, and
// damages them.
import random
import sim
import ./box { tooth_count }
import ./plain

const name_ends = ascii_set("| \t")

fn one_in(count: Int) -> Bool { Sim.below(count) == count - 1 }

// Returns a songbook that has no mistakes.
pub fn any_songbook(size: u8) -> Text {
  var typed = ""
  for tune in 0..=size % 4 {
    if tune > 0 or not one_in(4) {
      typed.add(sim.one_of(["tune: No. {tune}\n", "tune:\n", "tune:Für Elise \n\n", " tune: a\n"]))
    }

    shift = if one_in(3) { Sim.below(73) - 36 } else { 0 }
    if shift != 0 or one_in(8) {
      typed.add(sim.one_of(["shift: {shift}\n", "shift: fit\n", "# key\n\tshift:{shift} \n\n"]))
    }

    for stave in 0..=Sim.below(3) {
      if stave > 0 { typed.add(sim.one_of(["\n", "\n", " \t\n", "\n# verse\n"])) }
      typed.add(any_stave(1 + Sim.below(sim.one_of([9, 64, 64, 140])), shift))
    }

    if one_in(2) { typed.add("\n") }
  }

  with_any_line_ends(typed)
}

// Returns a title in any script, with any direction marks. Some have a fault or two.
pub fn any_title() -> List<u8> {
  var title = List<u8>()
  for _ in 0..Sim.below(8) {
    title.extend(sim.one_of([
      "a",
      " ",
      "ü",
      "של",
      "س",
      "𝄞",
      "\u{200e}",
      "\u{200f}",
      "\u{61c}",
      "\u{feff}",
    ]))
    if one_in(12) {
      title.extend(sim.one_of(["\t", "\r", "\u{c}", "\u{1b}", "\u{85}", "\u{202e}", "\u{2067}"]))
    }

    if one_in(20) { title.push(u8(128 + Sim.below(128))) }
    if one_in(20) { _ = title.pop() }
  }

  title
}

pub fn with_any_line_ends(text: Str) -> Text {
  changed = if one_in(5) { text.replace("\n", "\r\n") } else { "{text}" }
  "{if one_in(8) { "\u{feff}" } else { "" }}{if one_in(4) { changed.trim_end() } else { changed }}"
}

// Gives a few lines another ending, or all of them. The last may have had none.
pub fn with_mixed_line_ends(text: Str) -> Text {
  lines = text.lines()
  rarity = sim.one_of([1, lines.size, lines.size])
  odd_ends = sim.one_of([["\r\n"], ["\r"], ["\n\r"], ["\r\r\n"], ["\r", "\n\r", "\r \n", "\r\n"]])
  var mixed = ""
  for line in lines {
    mixed.add("{line}{if one_in(rarity) { sim.one_of(odd_ends) } else { "\n" }}")
  }

  mixed
}

// Puts byte-order marks at the starts of some lines, or all of them, and perhaps after the last.
pub fn with_byte_order_marks(input: [u8]) -> List<u8> {
  rarity = sim.one_of([1, 4, 20])
  lines = input.split('\n').map(line => {
    concat(["\u{feff}".repeat(if one_in(rarity) { 1 + Sim.below(3) } else { 0 }), line])
  })

  lines.join("\n")
}

// Indents a few lines, or all of them, with white space of any kind.
pub fn with_odd_indents(text: Str) -> Text {
  lines = text.trim_prefix("\u{feff}").lines()
  rarity = sim.one_of([1, lines.size, lines.size])
  pieces = sim.one_of([["\u{c}"], ["\u{c}", " ", "\t"], ["\u{c}", " ", "\r", "\u{b}"]])
  var indented = ""
  for line in lines {
    if one_in(rarity) {
      for _ in 0..=Sim.below(3) { indented.add(sim.one_of(pieces)) }
    }

    indented.add("{line}\n")
  }

  indented
}

fn any_stave(beats: Int, shift: Int) -> Text {
  keys = sim.one_of(["x......", "x.", "xX.-", "x", "."])
  bar_line = sim.one_of(["|", "|", " ", " | ", "\t"])
  bar = sim.one_of([8, 6, 4, 3, 1, beats])
  (name_width, opening) = sim.one_of([(0, " |"), (3, " |"), (0, "|"), (0, " "), (7, "|")])
  closing = sim.one_of(["|", "", "| "])
  first_tooth = Sim.below(tooth_count)
  var typed = "", rng = random.new(u64(Sim.below(1000)))
  for step in 0..=Sim.below(sim.one_of([3, 8, tooth_count])) {
    if one_in(40) { typed.add(sim.one_of(["# a comment\n", " "])) }
    typed.add(
      any_spelling((first_tooth + 7 * step) % tooth_count, shift).pad_end(name_width) + opening
    )
    own_bar = if one_in(40) { bar + 1 } else { bar }
    for beat in 0..beats {
      if beat > 0 and beat % own_bar == 0 { typed.add(bar_line) }
      typed.push_char(Char(keys[rng.below(keys.size)]))
    }

    typed.add("{closing}\n")
  }

  typed
}

fn any_spelling(tooth: Int, shift: Int) -> Text {
  name = plain.typed_note(tooth, shift)
  match Sim.below(10) {
    8 => name.lower_ascii()
    9 => name.replace("Bb", "A#").replace("F#", "Gb").replace("C5", "B#4").replace("E4", "Fb4")
    else => name
  }
}

// Shares each row's marks out among up to four rows, and shuffles the rows that are together.
pub fn with_marks_shared_out(typed: Str) -> Text {
  var lines = List<Text>(), first_row = 0, rng = random.new(u64(Sim.below(1000)))
  is_lined_up = one_in(2)
  for line in typed.trim_prefix("\u{feff}").lines() {
    if not is_row(line) {
      lines.push(line)
      first_row = lines.size
      continue
    }

    name = name_in(line)
    for keys in shared_out(line.trim_start()[name.size..], edit rng) {
      at = 1 + rng.below(keys.size)
      barred = "{keys[..at]}|{keys[at..]}"
      row = "{name}{if is_lined_up or plain.first_blank_bar(barred) is not none { keys } else { barred }}"
      lines.insert(rng.between(first_row, lines.size), row)
    }
  }

  with_any_line_ends(lines.join("\n") + "\n")
}

fn shared_out(keys: Str, edit rng: random.Rng) -> List<Text> {
  var rows: List<Text> = List.filled(1 + rng.below(4), "")
  for key in keys.chars {
    chosen = rng.below(rows.size)
    for at in 0..rows.size {
      rows[at].push_char(if key is 'x' | 'X' and at != chosen { '.' } else { key })
    }
  }

  rows
}

// Puts a blank bar in a row, and perhaps in the same place in the rows that are together with it.
pub fn with_blank_bar(typed: Str) -> Text {
  var lines: List<Text> = typed.trim_prefix("\u{feff}").lines().map(line => "{line}")
  chosen = sim.one_of(List.filled_by(lines.size, at => at).filter(at => is_row(lines[at])))
  var first = chosen, last = chosen
  if one_in(2) {
    while first > 0 and is_row(lines[first - 1]) { first -= 1 }
    while last + 1 < lines.size and is_row(lines[last + 1]) { last += 1 }
  }

  bar = "|{sim.one_of([" ", "\t", " \t"]).repeat(1 + Sim.below(sim.one_of([1, 4, 70])))}|"
  from_end = Sim.below(lines[chosen].trim_start().size)
  for edit row in lines[first..=last] {
    keys_size = row.trim_start().size - name_in(row).size
    row.insert(row.size - min(from_end, keys_size), bar)
  }

  with_any_line_ends(lines.join("\n") + "\n")
}

fn name_in(line: Str) -> Str {
  text = line.trim_start()
  text[..text.find_in(name_ends) else text.size]
}

fn is_row(line: Str) -> Bool { box.parse_pitch(name_in(line)) is not none }

// Changes, adds or drops a byte or a line, or cuts the input short.
pub fn damaged(input: [u8]) -> List<u8> {
  at = Sim.below(input.size)
  byte = if one_in(4) { u8(Sim.below(256)) } else { sim.one_of("xO.-| \n\r\t#+b45C0".bytes) }
  start = input[..at].find_last('\n').map(end => end + 1) else 0
  end = min(at + input[at..].find_or_end('\n') + 1, input.size)
  match Sim.below(7) {
    0 | 1 => concat([input[..at], [byte], input[at + 1..]])
    2 => concat([input[..at], [byte], input[at..]])
    3 => concat([input[..at], input[at + 1..]])
    4 => concat([input[..start], input[end..]])
    5 => concat([input[..end], input[start..]])
    else => copy input[..at]
  }
}
