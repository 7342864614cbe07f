test "the defaults are 22 cents and baroque pitch" {
  expect parse(none, none, none)
    == Request { limit: 22_000, reference: Reference { key: 57, hertz: 415.0 } }
}

test "she can choose her own limit and fork" {
  expect parse("5.38", "C5", "523.3")
    == Request { limit: 5_380, reference: Reference { key: 60, hertz: 523.3 } }
}

test "a limit is a number of cents" {
  expect parse(each("0", "1200"), none, none) succeeds
  expect parse(each("", "-1", "1200.001", "ten", "1.0001"), none, none) fails RequestError { .. }
}

test "a pitch has to suit its note" {
  expect parse(none, none, each("312", "392", "466.16", "622")) succeeds
  expect parse(none, none, each("", "nan", "inf", "-415", "311", "623", "220")) fails RequestError {
    message: "The pitch of A 4 has to be a number of hertz from 312 to 622.",
  }
}

expect parse(none, each("C5", "A3", "A", "H4"), none) fails RequestError { .. }
