// What the player asks for, apart from the score: her harshness limits and her reference pitch.
import ./intervals { Cents, Limit, Limits }
import ./order { Reference }
import ./pitch { KeyNumber }
import ./speech { Sentence }

pub data Request { limits: Limits, reference: Reference }
pub data RequestError { message: Sentence }

// This just allows a Pythagorean third, which is the harshest in most well temperaments.
const default_limit = "22"

const a4 = 57
const baroque_a4_hertz = 415.0
const lowest_a4_hertz = 380.0
const highest_a4_hertz = 480.0

fn parse_limit(text: Str) -> Limit? { Limit.of((try Cents.read(text)).units) }

fn parse_hertz(text: Str?, key: KeyNumber) -> F64 {
  digits = text else {
    if key == a4 { return baroque_a4_hertz }
    fail RequestError { message: "A reference other than A 4 needs the pitch option too." }
  }

  // Outside this range, the fork is likely for another note, and tuning to it could break strings.
  ratio_to_a4 = (F64(key - a4) / 12.0).exp2()
  lowest = (lowest_a4_hertz * ratio_to_a4).ceil()
  highest = (highest_a4_hertz * ratio_to_a4).floor()
  if digits.to_float() is some(hertz) and lowest <= hertz <= highest { return hertz }

  name = pitch.Spelling.new().key_name(key)
  fail RequestError {
    message: "The pitch of {name} has to be a number of hertz from {lowest} to {highest}.",
  }
}

pub fn parse(limit_text: Str?, note_text: Str?, hertz_text: Str?) -> Request {
  limit = parse_limit(limit_text else default_limit) else fail RequestError {
    message: "The limit has to be a number of cents from 0 to 1200, with at most 3 decimal places.",
  }

  note = pitch.parse_note(note_text else "A4") else fail RequestError {
    message: "The reference has to be a note and its octave, with no space, such as A4 or C5.",
  }

  Request {
    limits: Limits.single(limit),
    reference: Reference { key: note.key, hertz: parse_hertz(hertz_text, note.key) },
  }
}
