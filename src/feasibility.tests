import ./samples { Dyad, SmallLimit, intervals_in, intervals_of }

fn smallest_limit(intervals: [Interval]) -> Limit {
  _ = any_tuning(intervals, Limits.single(0)) catch conflict {
    return worst_conflict(intervals, 0, conflict).smallest_limit()
  }

  0
}

test "the smallest limit is the textbook share of each comma" {
  expect smallest_limit(intervals_in("C4 E4 G4 1")) == 0
  expect smallest_limit(intervals_in(samples.circle_of_fifths)) == 1_955
  expect smallest_limit(intervals_in(samples.four_fifths_and_a_third)) == 4_302
  expect smallest_limit(intervals_in("C4 E4 G#4 1")) == 13_686
  expect smallest_limit(intervals_in("C4 Eb4 F#4 A4 1")) == 15_641
}

test "a tuning is found from the smallest limit up, and never below" (
  dyads: List<Dyad>,
  extra: SmallLimit,
) {
  found = intervals_of(dyads)
  smallest = smallest_limit(found)
  expect any_tuning(found, Limits.single(smallest)) succeeds
  expect any_tuning(found, Limits.single(smallest + extra * 1000)) succeeds
  if smallest > 0 {
    expect any_tuning(found, Limits.single(smallest - 1)) fails Conflict { .. }
  }
}
