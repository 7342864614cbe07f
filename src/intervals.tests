const just_ratios = [
  (25.0 / 24.0, 16.0 / 15.0),
  (10.0 / 9.0, 9.0 / 8.0),
  (6.0 / 5.0, 6.0 / 5.0),
  (5.0 / 4.0, 5.0 / 4.0),
  (4.0 / 3.0, 4.0 / 3.0),
  (7.0 / 5.0, 10.0 / 7.0),
  (3.0 / 2.0, 3.0 / 2.0),
  (8.0 / 5.0, 8.0 / 5.0),
  (5.0 / 3.0, 5.0 / 3.0),
  (16.0 / 9.0, 9.0 / 5.0),
  (15.0 / 8.0, 48.0 / 25.0),
]

test "harshness is the distance from the just ratios, for every pair of notes" {
  for lower in 0..12 {
    for semitones in 1..12 {
      (narrowest, widest) = just_ratios[semitones - 1]
      interval = Interval { lower, upper: (lower + semitones) % 12, time: 1 }
      for cents in -40..=40 {
        var tuning = equal_temperament
        tuning[interval.upper] = cents * 1000
        size = F64(100 * semitones + cents)
        nearest_pure = size.clamp(1200.0 * narrowest.log2(), 1200.0 * widest.log2())
        harshness = F64(interval.harshness(tuning)) / 1000.0
        expect (harshness - (size - nearest_pure).abs()).abs() < 0.001
        expect interval.is_wide(tuning) == (size > nearest_pure)
      }
    }
  }
}

test "an interval may reach the limit, but not pass it" {
  third = [Interval { lower: 0, upper: 4, time: 2 }]
  expect is_within(third, equal_temperament, Limits.single(13_686))
  expect not is_within(third, equal_temperament, Limits.single(13_685))
  expect weighted_squares(third, equal_temperament) == 2 * 13_686 * 13_686
}

test "a limit of its own replaces the other one, whether it's lower or higher" {
  limits = Limits { fifths: 1, major_thirds: 4, minor_thirds: 3, others: 2 }
  lower = each(0..12)
  rising = List.filled_by(11, at => Interval { lower, upper: (lower + at + 1) % 12, time: 1 })
  expect rising.map(interval => interval.limit(limits)) == [2, 2, 3, 4, 1, 2, 1, 4, 3, 2, 2]
  expect rising.map(interval => interval.limit(Limits { major_thirds: 4, others: 2 }))
    == [2, 2, 2, 4, 2, 2, 2, 4, 2, 2, 2]
}

test round_to_tenth {
  49      => 0
  50      => 100
  -13_686 => -13_700
}
