import server/scenarios
import ./command { refused, run_tune }

test "the defaults are 22 cents and baroque pitch" {
  expect parse(LimitTexts {}, none, none)
    == Request { limits: Limits.single(22_000), reference: Reference { key: 57, hertz: 415.0 } }
}

test "she can choose her own limit and fork" {
  expect parse(LimitTexts { others: "5.38" }, "C5", "523.3")
    == Request { limits: Limits.single(5_380), reference: Reference { key: 60, hertz: 523.3 } }
}

test "a limit is a number of cents" {
  expect parse(LimitTexts { others: each("0", "1200") }, none, none) succeeds
  bad = each("", "-1", "1200.001", "ten", "1.0001")
  expect parse(LimitTexts { others: bad }, none, none) fails RequestError { .. }
}

test "fifths and thirds can have limits of their own" {
  expect parse_limits(LimitTexts { fifths: "0", minor_thirds: "1200" })
    == Limits { fifths: 0, minor_thirds: 1_200_000, others: 22_000 }
  expect parse_limits(LimitTexts { major_thirds: "4.375", others: "3" })
    == Limits { major_thirds: 4_375, others: 3_000 }
}

test "the first bad limit is refused by its name" {
  bad: Text = each("", "-1", "1200.001", "ten", "1.0001")
  (name, texts) = each(
    ("limit for fifths and fourths", LimitTexts { fifths: bad, major_thirds: bad }),
    (
      "limit for major thirds and minor sixths",
      LimitTexts { major_thirds: bad, minor_thirds: bad },
    ),
    ("limit for minor thirds and major sixths", LimitTexts { minor_thirds: bad, others: bad }),
    ("limit", LimitTexts { fifths: "6", others: bad }),
  )

  expect parse_limits(texts) fails RequestError {
    message: "The {name} has to be a number of cents from 0 to 1200, with at most 3 decimal places.",
  }
}

test "a pitch has to suit its note" {
  expect parse(LimitTexts {}, "A4", each("380", "392", "466.16", "480")) succeeds
  refused = each("", "nan", "inf", "-415", "379.99", "480.01", "220", "523.3")
  expect parse(LimitTexts {}, each(none, some("A4")), refused) fails RequestError {
    message: "The pitch of A 4 has to be a number of hertz from 380 to 480.",
  }
}

test "a pitch above 450 needs its reference" {
  expect parse(LimitTexts {}, none, each("380", "392", "449.99", "450")) succeeds
  expect parse(LimitTexts {}, none, each("450.001", "466.16", "4.6e2", "480")) fails RequestError {
    message: "A pitch above 450 hertz needs the reference option too, since that fork may not be an A.",
  }
}

test "no fork that's accepted for a C is accepted without its reference" {
  for tenths in 3_000..7_000 {
    hertz = "{F64(tenths) / 10.0}"
    _ = parse(LimitTexts {}, "C5", hertz) catch _ { continue }
    expect parse(LimitTexts {}, none, hertz) fails RequestError { .. }
  }
}

test "another note's range is rounded inward" {
  expect parse(LimitTexts {}, "C5", each("452", "570")) succeeds
  expect parse(LimitTexts {}, "C5", each("451.95", "570.5")) fails RequestError {
    message: "The pitch of C 5 has to be a number of hertz from 452 to 570.",
  }
}

test "every key accepts the whole hertz that would put A4 from 380 to 480" {
  for key in 0..pitch.key_count {
    for hertz in 1..20_000 {
      of_a4 = F64(hertz) / (F64(key - 57) / 12.0).exp2()
      if not (370.0 < of_a4 < 490.0) { continue }
      if 380.0 <= of_a4 <= 480.0 {
        expect parse_hertz("{hertz}", key) == F64(hertz)
      } else {
        expect parse_hertz("{hertz}", key) fails RequestError { .. }
      }
    }
  }
}

expect parse(LimitTexts {}, each("C5", "A3", "A", "H4"), none) fails RequestError { .. }

test "a reference other than A4 needs its pitch" with scenarios {
  expect run_tune("- --reference C5", input: "C4 E4 1\n")
    == refused("A reference other than A 4 needs the pitch option too.")
}
