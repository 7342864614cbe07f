// What the player asks for, apart from the score: her harshness limits and her reference pitch.
import ./intervals { Cents, Family, Limit, Limits }
import ./order { Reference }
import ./pitch { KeyNumber }
import ./speech { Sentence }

pub data Request { limits: Limits, reference: Reference }

// Her limits as she typed them.
pub data LimitTexts {
  fifths: Text? = none,
  major_thirds: Text? = none,
  minor_thirds: Text? = none,
  others: Text? = none,
}

pub data RequestError { message: Sentence }

// This just allows a Pythagorean third, which is the harshest in most well temperaments.
const default_limit = "22"

const a4 = 57
const baroque_a4_hertz = 415.0
const lowest_a4_hertz = 380.0
const highest_a4_hertz = 480.0

// A higher fork may be a B flat, or a C at a low pitch.
const highest_assumed_a4_hertz = 450.0

fn parse_limit(text: Str, name: Str) -> Limit {
  if Cents.read(text) is some(cents) and Limit.of(cents.units) is some(limit) { return limit }
  fail RequestError {
    message: "The {name} has to be a number of cents from 0 to 1200, with at most 3 decimal places.",
  }
}

fn parse_own_limit(text: Str?, family: Family) -> Limit? {
  parse_limit(try text, "limit for {family.title}")
}

fn parse_limits(texts: LimitTexts) -> Limits {
  Limits {
    fifths: parse_own_limit(texts.fifths, :fifths),
    major_thirds: parse_own_limit(texts.major_thirds, :major_thirds),
    minor_thirds: parse_own_limit(texts.minor_thirds, :minor_thirds),
    others: parse_limit(texts.others else default_limit, "limit"),
  }
}

fn parse_hertz(text: Str?, key: KeyNumber) -> F64 {
  digits = text else {
    if key == a4 { return baroque_a4_hertz }
    fail RequestError { message: "A reference other than A 4 needs the pitch option too." }
  }

  // Outside this range, the fork is likely for another note, and tuning to it could break strings.
  ratio_to_a4 = (F64(key - a4) / 12.0).exp2()
  lowest = (lowest_a4_hertz * ratio_to_a4).ceil()
  highest = (highest_a4_hertz * ratio_to_a4).floor()
  if digits.to_float() is some(hertz) and lowest <= hertz <= highest { return hertz }

  name = pitch.Spelling.new().key_name(key)
  fail RequestError {
    message: "The pitch of {name} has to be a number of hertz from {lowest} to {highest}.",
  }
}

pub fn parse(limit_texts: LimitTexts, note_text: Str?, hertz_text: Str?) -> Request {
  // A pitch above 450 is never taken for an A unless she says so.
  claim if succeeds and note_text is none { result.reference.hertz <= 450.0 }

  limits = parse_limits(limit_texts)
  note = pitch.parse_note(note_text else "A4") else fail RequestError {
    message: "The reference has to be a note and its octave, with no space, such as A4 or C5.",
  }

  hertz = parse_hertz(hertz_text, note.key)
  if note_text is none and hertz > highest_assumed_a4_hertz {
    fail RequestError {
      message: "A pitch above 450 hertz needs the reference option too,"
        + " since that fork may not be an A.",
    }
  }

  Request { limits, reference: Reference { key: note.key, hertz } }
}
