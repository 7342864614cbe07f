// The keys of the keyboard, and their written and spoken names.

// One of the twelve notes, in any octave, counted in semitones above C.
pub type PitchClass = Int where 0 <= it < 12

pub const key_count = 120

// A key, counted in semitones above C0. Middle C is C4.
pub type KeyNumber = Int where 0 <= it < key_count

pub fn class_of(key: KeyNumber) -> PitchClass { key % 12 }

// A note as it's written. `sharps` is negative for flats.
pub data Note { key: KeyNumber, sharps: Int }

table letter_class(letter: u8) -> PitchClass? {
  'c'  => 0
  'd'  => 2
  'e'  => 4
  'f'  => 5
  'g'  => 7
  'a'  => 9
  'b'  => 11
  else => none
}

table accidental_sharps(accidental: Str) -> Int? {
  "" or "♮"             => 0
  "#" or "♯" or "sharp" => 1
  "b" or "♭" or "flat"  => -1
  "##" or "x"           => 2
  "bb"                  => -2
  else                  => none
}

// Reads a letter, an optional accidental and an octave, such as "C4", "F#3" or "bflat2".
pub fn parse_note(word: Str) -> Note? {
  lower = word.lower_ascii()
  if lower.size < 2 { return none }
  letter = try letter_class(lower[0])
  octave = try lower[lower.size - 1].to_digit(10)
  sharps = try accidental_sharps(try lower.slice(1, lower.size - 1))
  Note { key: try KeyNumber.of(12 * Int(octave) + letter + sharps), sharps }
}

const usual_names: [Str; 12] = [
  "C", "C sharp", "D", "E flat", "E", "F", "F sharp", "G", "G sharp", "A", "B flat", "B",
]

// Names each black key as the score most often writes it. White keys keep their own letters.
pub type Spelling { sharps_over_flats: [Int; 12] }

pub fn Spelling.new() -> Spelling { Spelling { sharps_over_flats: [0; 12] } }

pub fn Spelling.record(edit self, note: Note) {
  @sharps_over_flats[class_of(note.key)] += note.sharps.sign()
}

pub fn Spelling.class_name(self, class: PitchClass) -> Text {
  is_black = class is 1 | 3 | 6 | 8 | 10
  if is_black and @sharps_over_flats[class] > 0 { return "{usual_names[class - 1]} sharp" }
  if is_black and @sharps_over_flats[class] < 0 { return "{usual_names[class + 1]} flat" }
  usual_names[class]
}

pub fn Spelling.key_name(self, key: KeyNumber) -> Text { "{@class_name(class_of(key))} {key / 12}" }
