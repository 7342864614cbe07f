test "the defaults are 22 cents and baroque pitch" {
  expect parse(none, none, none)
    == Request { limits: Limits.single(22_000), reference: Reference { key: 57, hertz: 415.0 } }
}

test "she can choose her own limit and fork" {
  expect parse("5.38", "C5", "523.3")
    == Request { limits: Limits.single(5_380), reference: Reference { key: 60, hertz: 523.3 } }
}

test "a limit is a number of cents" {
  expect parse(each("0", "1200"), none, none) succeeds
  expect parse(each("", "-1", "1200.001", "ten", "1.0001"), none, none) fails RequestError { .. }
}

test "a pitch has to suit its note" {
  expect parse(none, none, each("380", "392", "466.16", "480")) succeeds
  refused = each("", "nan", "inf", "-415", "379.99", "480.01", "220", "523.3")
  expect parse(none, none, refused) fails RequestError {
    message: "The pitch of A 4 has to be a number of hertz from 380 to 480.",
  }
}

test "another note's range is rounded inward" {
  expect parse(none, "C5", each("452", "570")) succeeds
  expect parse(none, "C5", each("451.95", "570.5")) fails RequestError {
    message: "The pitch of C 5 has to be a number of hertz from 452 to 570.",
  }
}

test "every key accepts the whole hertz that would put A4 from 380 to 480" {
  for key in 0..pitch.key_count {
    for hertz in 1..20_000 {
      of_a4 = F64(hertz) / (F64(key - 57) / 12.0).exp2()
      if not (370.0 < of_a4 < 490.0) { continue }
      if 380.0 <= of_a4 <= 480.0 {
        expect parse_hertz("{hertz}", key) == F64(hertz)
      } else {
        expect parse_hertz("{hertz}", key) fails RequestError { .. }
      }
    }
  }
}

expect parse(none, each("C5", "A3", "A", "H4"), none) fails RequestError { .. }
