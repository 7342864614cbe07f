// Warns of what may be a slip in the score: a misspelled voice, a voice that ends early, or a
// rounded triplet. A warning never changes the tuning.
import ./duration { Fraction }
import ./score { Score, Voice }
import ./speech { Sentence }

// A voice that ends early. The gap is in the unit of the score's durations.
data Shortfall { voice: Voice, longest: Voice, gap: Fraction }

fn shortfalls(piece: Score) -> List<Shortfall> {
  // Each voice that ends before some other is there once, in order, and no other voice is.
  claim result.map(short => short.voice)
    == piece.voices.filter(voice => piece.voices.any(other => other.end > voice.end))

  // It's compared with the first of the longest.
  claim every short in result {
    any at in 0..piece.voices.size {
      piece.voices[at] == short.longest
        and piece.voices.all(voice => voice.end <= short.longest.end)
        and piece.voices[..at].all(voice => voice.end < short.longest.end)
    }
  }

  // A rest as long as the gap fits the score's ticks, and makes the two voices end together.
  claim every short in result {
    piece.ticks_per_unit % short.gap.denominator == 0
      and score.end_time(short.voice.end, short.gap, piece.ticks_per_unit) == short.longest.end
  }

  longest = piece.voices.max_by(voice => voice.end) else return []
  var found = List<Shortfall>()
  for voice in piece.voices {
    if voice.end == longest.end { continue }
    gap = duration.lowest_terms(longest.end - voice.end, piece.ticks_per_unit)
    found.push(Shortfall { voice, longest, gap })
  }

  found
}

fn mention(voice: Voice) -> Text {
  name = if voice.name == "" { "with no name" } else { "named {speech.say_name(voice.name)}" }
  "the voice {name}, on line {voice.first_line}"
}

// One wrong duration shifts the rest of its voice, and with it every interval that follows.
fn shortfall_warning(shortfall: Shortfall) -> List<Sentence> {
  Shortfall { voice, longest, gap } = shortfall
  size = if gap.denominator == 1 {
    "{gap.numerator}"
  } else {
    "{gap.numerator} over {gap.denominator}"
  }

  [
    "Check your durations, since {mention(voice)}, ends before {mention(longest)}.",
    "It is shorter by {size}.",
  ]
}

// This goes by the digits as they're written, so ".330" is taken to be meant exactly. A Score
// doesn't keep those, so notation.stet asks as it reads each duration.
pub fn may_be_rounded_triplet(word: Str) -> Bool {
  word.cut('.') is (_, some(places)) and places.last_bytes(2) is "33" | "66" | "67"
}

// A rounded triplet shifts its voice too, though the voices may still end together.
fn triplet_warning(piece: Score) -> List<Sentence> {
  line = piece.rounded_triplet_line else return []
  [
    "On line {line}, a decimal may be a rounded triplet."
      + " Write triplets as fractions, so that they add up exactly.",
  ]
}

// A misspelled name begins a voice of its own, which she can notice by their number. A lone voice
// needs no warning, since it has no other to fall out of step with.
pub fn about_voices(piece: Score) -> List<Sentence> {
  if piece.voices.size < 2 { return [] }
  count: List<Sentence> = ["The score has {piece.voices.size} voices."]
  count + shortfalls(piece).flat_map(shortfall_warning) + triplet_warning(piece)
}
