// The Linnet 20, an invented music box. Its comb has twenty teeth: the white keys from C4 to D6,
// with F sharp and B flat so that it can also play in G and in F.

pub const tooth_count = 20

// Teeth are counted from the lowest note, which is at the left of the strip.
pub type Tooth = Int where 0 <= it < tooth_count

// Semitones above C0.
pub type Pitch = Int

// How many semitones a tune's notes are moved up, from where they're typed to where they're played.
pub const max_shift = 36
pub type Shift = Int where -max_shift <= it <= max_shift

pub const note_names: List<Text> = [
  "C4", "D4", "E4", "F4", "F#4", "G4", "A4", "Bb4", "B4",
  "C5", "D5", "E5", "F5", "F#5", "G5", "A5", "Bb5", "B5",
  "C6", "D6",
]

pub const pitches: List<Pitch> = note_names.map(name => parse_pitch(name) else panic("not a note"))

// How the program spells each pitch from C0 to B9.
pub const spellings: List<Text> = List.filled_by(120, pitch => "{scale[pitch % 12]}{pitch / 12}")
const scale: List<Text> = ["C", "C#", "D", "Eb", "E", "F", "F#", "G", "Ab", "A", "Bb", "B"]

table semitones_above_c(letter: u8) -> Int? {
  'c'  => 0
  'd'  => 2
  'e'  => 4
  'f'  => 5
  'g'  => 7
  'a'  => 9
  'b'  => 11
  else => none
}

spec fn is_note(name: [u8]) -> Bool {
  (name.size == 2 or (name.size == 3 and name[1] is '#' | 'b'))
    and name[0] is 'A'..='G' | 'a'..='g'
    and name[name.size - 1] is '0'..='9'
}

// Reads a name such as C4, F#5 or Bb4, whether or not the box can play it.
pub fn parse_pitch(name: [u8]) -> Pitch? {
  // The other claims and the plain version rely on this for what a name means.
  claim (result is not none) == is_note(name)
  claim if result is some(pitch) {
    accidental = if name.size == 2 { 0 } else if name[1] == '#' { 1 } else { -1 }
    white_key = pitch - accidental - 12 * (name[name.size - 1] - '0')
    "c.d.ef.g.a.b".bytes.get(white_key) == name[0].lower_ascii()
  }

  (letter, accidental, octave) = match name {
    [letter, octave] => (letter, 0, octave)
    [letter, '#', octave] => (letter, 1, octave)
    [letter, 'b', octave] => (letter, -1, octave)
    else => return none
  }

  12 * (try octave.to_digit(10)) + (try semitones_above_c(letter.lower_ascii())) + accidental
}

pub spec fn plays(pitch: Int) -> Bool {
  any tooth in 0..tooth_count { pitches[tooth] == pitch }
}

pub fn tooth_for(pitch: Pitch) -> Tooth? {
  // No note is moved to a tooth that sounds another, and none that the box has is refused.
  claim if result is some(tooth) { pitches[tooth] == pitch } else { not pitches.has(pitch) }

  pitches.find(pitch).map(at => Tooth(at))
}

// Returns the pitch to type for a tooth.
pub inline fn typed_pitch(tooth: Tooth, shift: Shift) -> Pitch { pitches[tooth] - shift }

// The note that's typed out for a tooth is punched on that tooth again.
pub proof fn spelling_reads_back(tooth: Tooth, shift: Shift) {
  claim parse_pitch(spellings[typed_pitch(tooth, shift)]) is some(pitch)
    and tooth_for(pitch + shift) == tooth
}

// Returns the closest notes below and above a typed pitch that could be typed in its place.
pub fn neighbors(pitch: Pitch, shift: Shift) -> List<Text> {
  var names = List<Text>()
  if pitches.last_where(other => other < pitch + shift) is some(below) {
    names.push(spellings[below - shift])
  }

  if pitches.first_where(other => other > pitch + shift) is some(above) {
    names.push(spellings[above - shift])
  }

  names
}
