// A score, and when each of its notes sounds. notation.stet reads one from text.
import ./duration { Fraction, Positive }
import ./mistakes { ScoreError }
import ./pitch { KeyNumber, Spelling }

// A key that's held down. Times are in ticks, which divide every duration in the score exactly.
pub data Sound { key: KeyNumber, start: Size, end: Size } where start < end

// The name is as it was first written, and is empty for the notes before any name.
pub data Voice { name: Text, first_line: Int, end: Size = 0 }

pub data Score {
  sounds: List<Sound>,
  voices: List<Voice>,
  ticks_per_unit: Positive,
  spelling: Spelling,
  rounded_triplet_line: Int?,  // The first line with a decimal that may be a rounded triplet.
}

// A note or a chord as it was written, or a rest if it has no keys.
pub data Entry { line: Int, voice: Size, keys: List<KeyNumber>, length: Fraction }

// Returns the least common denominator of the entries' lengths.
fn ticks_per_unit(entries: [Entry]) -> Positive {
  var ticks: Positive = 1
  for entry in entries {
    denominator = entry.length.denominator
    ticks = ticks.checked_mul(denominator / ticks.gcd(denominator))
      else fail ScoreError { line: entry.line, mistake: :too_many_ticks }
  }

  ticks
}

// Returns none if the end is too late to count in ticks.
pub fn end_time(start: Size, length: Fraction, unit: Positive) -> Size? {
  ticks = try length.numerator.checked_mul(unit / length.denominator)
  Size.of(try start.checked_add(ticks))
}

// Gives each entry its times. It starts where the one before it in its voice ends.
pub fn from_entries(
  entries: [Entry],
  take voices: List<Voice>,
  spelling: Spelling,
  rounded_triplet_line: Int?,
) -> Score {
  unit = ticks_per_unit(entries)
  var sounds = List<Sound>()
  for entry in entries {
    edit voice = voices[entry.voice]
    start = voice.end
    voice.end = end_time(start, entry.length, unit)
      else fail ScoreError { line: entry.line, mistake: :too_many_ticks }
    for key in entry.keys { sounds.push(Sound { key, start, end: voice.end }) }
  }

  Score { sounds, voices, ticks_per_unit: unit, spelling, rounded_triplet_line }
}
