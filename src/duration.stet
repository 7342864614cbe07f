// Durations are exact fractions. If triplets were rounded, notes that only touch could overlap, and
// the score would seem to have intervals that nobody plays.

pub type Positive = Int where it >= 1

// A length of time, in whatever unit the score uses.
pub data Fraction { numerator: Positive, denominator: Positive }

pub type DurationError = not_a_duration | too_many_digits

fn is_above_zero(digits: Str) -> Bool {
  digits.bytes.all(byte => byte.is_digit()) and digits.bytes.any(byte => byte != '0')
}

fn parse_positive(digits: Str) -> Positive {
  if not is_above_zero(digits) { fail DurationError.not_a_duration }
  digits.parse_digits(10) else fail DurationError.too_many_digits
}

pub fn lowest_terms(numerator: Positive, denominator: Positive) -> Fraction {
  claim result.numerator * denominator == numerator * result.denominator
  claim denominator % result.denominator == 0

  divisor = numerator.gcd(denominator)
  Fraction { numerator: numerator / divisor, denominator: denominator / divisor }
}

// Reads a length above zero, such as "2", "1.5" or "1/3".
pub fn parse(word: Str) -> Fraction {
  if word.cut('/') is (above, some(below)) {
    if not is_above_zero(below) { fail DurationError.not_a_duration }  // However long the top is.
    return lowest_terms(parse_positive(above), parse_positive(below))
  }

  (whole, after_point) = word.cut('.')
  if word.ends_with(".") { fail DurationError.not_a_duration }  // "4." may be a dotted note.
  places = (after_point else "").trim_end_chars("0")
  numerator = parse_positive(whole + places)
  lowest_terms(numerator, Int(10).checked_pow(places.size) else fail DurationError.too_many_digits)
}

expect parse("2") == Fraction { numerator: 2, denominator: 1 }
expect parse(each("1.5", "3/2", "6/4")) == Fraction { numerator: 3, denominator: 2 }
expect parse(".25") == Fraction { numerator: 1, denominator: 4 }

expect parse(
  each("", ".", "0", "0.0", "1/0", "-1", "1/2/3", "1.2.3", "1e3", "4.")
) fails :not_a_duration

expect parse("99999999999999999999") fails :too_many_digits
