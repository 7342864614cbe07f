// Durations with many digits, as a whole score is read.
import big
import server/scenarios
import ./command { answered, refused, run_tune }
import ./mistakes { ScoreError }
import ./notation { mistake_in }
import ./score { Score }

// Runs of one digit reach long numbers, and numbers that begin or end with many zeros.
type Digit = Int where 0 <= it <= 9
type RunSize = Int where 1 <= it <= 24
type Digits = List<(Digit, RunSize)> where it.size <= 3

fn typed(runs: Digits) -> Text { runs.map(((digit, size)) => "{digit}".repeat(size)).join("") }

fn number(digits: Str) -> big.Integer {
  big.Integer.parse_decimal("0{digits}") else panic("they're digits")
}

fn expect_read_as(word: Str, above: Str, below: Str) {
  if number(above).is_zero() or number(below).is_zero() {
    expect mistake_in("C4 {word}") == :unknown_word(word)
    return
  }

  piece = notation.parse("C4 {word}") catch error {
    expect error == ScoreError { line: 1, mistake: :too_many_ticks }
    expect number(above).decimal().size > 16 or number(below).decimal().size > 18
    return
  }

  expect number(below).mul_int(piece.sounds[0].end) == number(above).mul_int(piece.ticks_per_unit)
}

test "a duration above zero is read exactly, or else is refused for its size" (
  first: Digits,
  second: Digits,
) {
  (left, right) = (typed(first), typed(second))
  expect_read_as("0{left}", left, "1")
  expect_read_as("{left}/{right}", left, right)
  expect_read_as("{left}.{right}1", "{left}{right}1", "10" + "0".repeat(right.size))
}

test "zeros at the end of any decimal change nothing" (
  whole: Digits,
  places: Digits,
  zeros: RunSize,
) {
  short = if places.is_empty() { "0{typed(whole)}" } else { "{typed(whole)}.{typed(places)}" }
  padded = "{typed(whole)}.{typed(places)}{"0".repeat(zeros)}"
  match mistake_in("C4 {short}") {
    // Only the warning about triplets goes by the digits as they're written.
    none => expect notation.parse("C4 {padded}")
      == Score { ..notation.parse("C4 {short}"), rounded_triplet_line: none }
    some(:unknown_word(_)) => expect mistake_in("C4 {padded}") == :unknown_word(padded)
    some(mistake) => expect mistake_in("C4 {padded}") == mistake
  }
}

test "zeros at the end of a decimal change nothing" with scenarios {
  text = "## Bar 1, where #F4 would be a slip\nvoice violin#1\n"
    + "C4 E4 {each(".5", ".50000000000000000000")} # a half\n#\n"
  expect run_tune("- --reference A4 --pitch 466.2", input: text) == answered("""
    This tuning keeps every interval in the piece within your limit of 22 cents from pure.
    They are all pure.
    A typical interval is 0 cents from pure, against 13.7 cents in equal temperament.
    The intervals that sound longest have the most weight.
    The major third from C up to E has 100 percent of the weight, and is pure.
    Your reference is A 4 at 466.2 hertz.
    There are 12 steps, all from F 3 up to E 4, where middle C is C 4.
    Step 1. Tune A 3 exactly 1 octave below your reference, with no beats.
    Step 2. Tune D 4 a pure fourth above A 3, then raise D 4 until you count 63 beats a minute, about 1.1 a second.
    Step 3. Tune G 3 a pure fifth below D 4, then raise G 3 until you count 42 beats a minute, about one every 1.4 seconds.
    Step 4. Tune E 4 a pure fifth above A 3, then lower E 4 until you count 213 beats a minute, about 3.6 a second.
    Step 5. Tune C 4 a pure major third below E 4, with no beats.
    Step 6. Tune F 3 a pure fifth below C 4, then lower F 3 until you count 94 beats a minute, about 1.6 a second.
    Step 7. Tune B flat 3 a pure fourth above F 3, then raise B flat 3 until you count 50 beats a minute, about one every 1.2 seconds.
    Step 8. Tune E flat 4 a pure fourth above B flat 3, then raise E flat 4 until you count 67 beats a minute, about 1.1 a second.
    Step 9. Tune G sharp 3 a pure fifth below E flat 4, then raise G sharp 3 until you count 45 beats a minute, about one every 1.3 seconds.
    Step 10. Tune C sharp 4 a pure fourth above G sharp 3, then raise C sharp 4 until you count 60 beats a minute, about 1 a second.
    Step 11. Tune F sharp 3 a pure fifth below C sharp 4, then raise F sharp 3 until you count 40 beats a minute, about one every 1.5 seconds.
    Step 12. Tune B 3 a pure fourth above F sharp 3, then raise B 3 until you count 53 beats a minute, about one every 1.1 seconds.
    All twelve notes are set. Copy them to the rest of the keyboard in pure octaves.
    Here are the twelve pitches, compared with equal temperament.
    F 3 is 185.01 hertz, which is the same.
    F sharp 3 is 196.01 hertz, which is the same.
    G 3 is 207.67 hertz, which is the same.
    G sharp 3 is 220.02 hertz, which is the same.
    A 3 is 233.1 hertz, which is the same.
    B flat 3 is 246.96 hertz, which is the same.
    B 3 is 261.65 hertz, which is the same.
    C 4 is 278.3 hertz, which is 6.8 cents higher.
    C sharp 4 is 293.69 hertz, which is the same.
    D 4 is 311.15 hertz, which is the same.
    E flat 4 is 329.65 hertz, which is the same.
    E 4 is 347.88 hertz, which is 6.8 cents lower.
    """)
}

test "a decimal with too many digits is called too finely divided" with scenarios {
  expect run_tune("-", input: "C4 E4 .33333333333333333333\n") == refused(
    "On line 1 of the score, the durations become too long or too finely divided"
      + " to add up exactly."
  )
}
