import server/scenarios
import ./command { answered, refused, run_tune }

test "the defaults are 22 cents and baroque pitch" {
  expect parse(LimitTexts {}, none, none)
    == Request { limits: Limits.single(22_000), reference: Reference { key: 57, hertz: 415.0 } }
}

test "she can choose her own limit and fork" {
  expect parse(LimitTexts { others: "5.38" }, "C5", "523.3")
    == Request { limits: Limits.single(5_380), reference: Reference { key: 60, hertz: 523.3 } }
}

test "a limit is a number of cents" {
  expect parse(LimitTexts { others: each("0", "1200") }, none, none) succeeds
  bad = each("", "-1", "1200.001", "ten", "1.0001")
  expect parse(LimitTexts { others: bad }, none, none) fails RequestError { .. }
}

test "fifths and thirds can have limits of their own" {
  expect parse_limits(LimitTexts { fifths: "0", minor_thirds: "1200" })
    == Limits { fifths: 0, minor_thirds: 1_200_000, others: 22_000 }
  expect parse_limits(LimitTexts { major_thirds: "4.375", others: "3" })
    == Limits { major_thirds: 4_375, others: 3_000 }
}

test "the first bad limit is refused by its name" {
  bad: Text = each("", "-1", "1200.001", "ten", "1.0001")
  (name, texts) = each(
    ("limit for fifths and fourths", LimitTexts { fifths: bad, major_thirds: bad }),
    (
      "limit for major thirds and minor sixths",
      LimitTexts { major_thirds: bad, minor_thirds: bad },
    ),
    ("limit for minor thirds and major sixths", LimitTexts { minor_thirds: bad, others: bad }),
    ("limit", LimitTexts { fifths: "6", others: bad }),
  )

  expect parse_limits(texts) fails RequestError {
    message: "The {name} has to be a number of cents from 0 to 1200, with at most 3 decimal places.",
  }
}

test "a pitch has to suit its note" {
  expect parse(LimitTexts {}, "A4", each("380", "392", "466.16", "480")) succeeds
  refused = each("", "nan", "inf", "-415", "379.99", "480.01", "220", "523.3")
  expect parse(LimitTexts {}, each(none, some("A4")), refused) fails RequestError {
    message: "The pitch of A 4 has to be a number of hertz from 380 to 480.",
  }
}

test "a pitch above 450 needs its reference" {
  expect parse(LimitTexts {}, none, each("380", "392", "449.99", "450")) succeeds
  expect parse(LimitTexts {}, none, each("450.001", "466.16", "4.6e2", "480")) fails RequestError {
    message: "A pitch above 450 hertz needs the reference option too, since that fork may not be an A.",
  }
}

test "no fork that's accepted for a C is accepted without its reference" {
  for tenths in 3_000..7_000 {
    hertz = "{F64(tenths) / 10.0}"
    _ = parse(LimitTexts {}, "C5", hertz) catch _ { continue }
    expect parse(LimitTexts {}, none, hertz) fails RequestError { .. }
  }
}

test "another note's range is rounded inward" {
  expect parse(LimitTexts {}, "C5", each("452", "570")) succeeds
  expect parse(LimitTexts {}, "C5", each("451.95", "570.5")) fails RequestError {
    message: "The pitch of C 5 has to be a number of hertz from 452 to 570.",
  }
}

test "every key accepts the whole hertz that would put A4 from 380 to 480" {
  for key in 0..pitch.key_count {
    for hertz in 1..20_000 {
      of_a4 = F64(hertz) / (F64(key - 57) / 12.0).exp2()
      if not (370.0 < of_a4 < 490.0) { continue }
      if 380.0 <= of_a4 <= 480.0 {
        expect parse_hertz("{hertz}", key) == F64(hertz)
      } else {
        expect parse_hertz("{hertz}", key) fails RequestError { .. }
      }
    }
  }
}

expect parse(LimitTexts {}, each("C5", "A3", "A", "H4"), none) fails RequestError { .. }

test "a bad limit is refused in a sentence" with scenarios {
  expect run_tune("- --major-thirds 1200.5", input: "C4 E4 1\n") == refused(
    "The limit for major thirds and minor sixths has to be a number of cents from 0 to 1200,"
      + " with at most 3 decimal places."
  )
}

test "a reference other than A4 needs its pitch, which she hears before the score is read"
    with scenarios {
  expect run_tune("{each("-", "missing")} --reference C5", input: "C4 E4 1\n")
    == refused("A reference other than A 4 needs the pitch option too.")
}

test "a C fork isn't taken for an A, nor an A fork for a C" with scenarios {
  text = "A3 C4 1, C4 Eb4 1, Eb4 F#4 1"
  expect run_tune("- --pitch 523.3", input: text)
    == refused("The pitch of A 4 has to be a number of hertz from 380 to 480.")
  expect run_tune("- --reference C5 --pitch 440", input: text)
    == refused("The pitch of C 5 has to be a number of hertz from 452 to 570.")
  expect run_tune("- --reference C5 --pitch 523.3", input: text) == answered("""
    This tuning keeps every interval in the piece within your limit of 22 cents from pure.
    They are all pure.
    A typical interval is 0 cents from pure, against 15.6 cents in equal temperament.
    The intervals that sound longest have the most weight.
    The minor third from C up to E flat has 33 percent of the weight, and is pure.
    The minor third from E flat up to F sharp has 33 percent of the weight, and is pure.
    The minor third from A up to C has 33 percent of the weight, and is pure.
    Your reference is C 5 at 523.3 hertz.
    There are 12 steps, all from F 3 up to E 4, where middle C is C 4.
    Step 1. Tune C 4 exactly 1 octave below your reference, with no beats.
    Step 2. Tune F 3 a pure fifth below C 4, then raise F 3 until you count 35 beats a minute, about one every 1.7 seconds.
    Step 3. Tune B flat 3 a pure fourth above F 3, then raise B flat 3 until you count 48 beats a minute, about one every 1.3 seconds.
    Step 4. Tune G 3 a pure fourth below C 4, then lower G 3 until you count 53 beats a minute, about one every 1.1 seconds.
    Step 5. Tune D 4 a pure fifth above G 3, then lower D 4 until you count 40 beats a minute, about one every 1.5 seconds.
    Step 6. Tune A 3 a pure major third above F 3, then lower A 3 until you count 58 beats a minute, about 1 a second.
    Step 7. Tune E flat 4 a pure minor third above C 4, with no beats.
    Step 8. Tune F sharp 3 a pure major sixth below E flat 4, with no beats.
    Step 9. Tune G sharp 3 a pure fifth below E flat 4, then lower G sharp 3 until you count 297 beats a minute, about 5 a second.
    Step 10. Tune C sharp 4 a pure fourth above G sharp 3, then raise C sharp 4 until you count 57 beats a minute, about 1 a second.
    Step 11. Tune E 4 a pure fifth above A 3, then raise E 4 until you count 311 beats a minute, about 5.2 a second.
    Step 12. Tune B 3 a pure fourth below E 4, then lower B 3 until you count 67 beats a minute, about 1.1 a second.
    All twelve notes are set. Copy them to the rest of the keyboard in pure octaves.
    Here are the twelve pitches, compared with equal temperament.
    F 3 is 174.63 hertz, which is the same.
    F sharp 3 is 188.39 hertz, which is 31.3 cents higher.
    G 3 is 196.02 hertz, which is the same.
    G sharp 3 is 207.67 hertz, which is the same.
    A 3 is 218.04 hertz, which is 15.6 cents lower.
    B flat 3 is 233.1 hertz, which is the same.
    B 3 is 246.96 hertz, which is the same.
    C 4 is 261.65 hertz, which is the same.
    C sharp 4 is 277.21 hertz, which is the same.
    D 4 is 293.69 hertz, which is the same.
    E flat 4 is 313.98 hertz, which is 15.6 cents higher.
    E 4 is 329.66 hertz, which is the same.
    """)
}

test "a low C fork isn't taken for an A" with scenarios {
  expect run_tune("- --pitch {each("466.2", "480")}", input: "C4 E4 1\n") == refused(
    "A pitch above 450 hertz needs the reference option too, since that fork may not be an A."
  )
}
