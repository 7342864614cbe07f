import ./samples { intervals_in }

test "one family's smallest limit is its share of what the rest leave of a comma" {
  found = intervals_in(samples.four_fifths_and_a_third)
  limits = Limits { fifths: 2_000, others: 2_000 }
  expect smallest_limit_for(found, limits, :fifths, 9) == 4_877
  expect smallest_limit_for(found, limits, :others, 9) == 13_506
}
