import ./samples { intervals_in }
import ./solver
import ./tuner

const a440 = Reference { key: 57, hertz: 440.0 }

test "equal temperament has the beats in a piano tuner's table" {
  steps = steps_for([], Limits.single(0), equal_temperament, a440)
  expect steps[0] == Step { note: 9, against: none }

  // A3 to E4 is narrow by 0.74 beats a second, and A3 to D4 is wide by 0.99.
  fifth = Comparison { source: 9, consonance: :fifth, beats: -45 * beat }
  fourth = Comparison { source: 9, consonance: :fourth, beats: 60 * beat }
  expect steps[1] == Step { note: 4, against: fifth }
  expect steps[2] == Step { note: 2, against: fourth }
}

fn counts_with_decimals(text: Str, limit: intervals.Limit) -> Int {
  found = intervals_in(text)
  limits = Limits.single(limit)
  steps = steps_for(found, limits, solver.solve(found, limits, 9), a440)
  steps.count(step => step.against is some(against) and against.beats % beat != 0)
}

test counts_with_decimals {
  "C4 E4 G#4 1", 22_000 => 0
  "E4 G4 1", 0          => 0
  "Bb4 E5 G#5 1", 0     => 2
}

// A beat matters most where the pitch is lowest, and this is well below any that she can be given.
test "hundredths of a beat place a note at a very low pitch" {
  lowest = Reference { key: 57, hertz: 311.0 }
  for offset in -323_000..-321_000 {
    var tuning = [-323_000; 12]
    tuning[9] = 0
    tuning[0] = offset
    expect followed(order.plan(tuning, lowest), lowest) == tuning
  }
}

fn fastest_count(tuning: Tuning, reference: Reference) -> F64 {
  speeds =
    steps_for([], Limits.single(0), tuning, reference).filter_map(step => step.against?.beats.abs())
  F64(speeds.max() else panic("there are twelve steps")) / 100.0
}

test "rounding doesn't make a step too fast" {
  // With every count whole, one of them comes to more than 360.
  tuning = [
    11_000, 25_000, -5_000, -18_000, -2_000, 9_000, 2_000, -15_000, -22_000, 0, -15_000, -28_000,
  ]
  expect 359.0 <= fastest_count(tuning, a440) <= 360.0
}

type Offset = Int where -30_000 <= it <= 30_000
type HertzOfA = Int where 312 <= it <= 622

test "a step is fast only if every order has one" (offsets: [Offset; 12], hertz: HertzOfA) {
  var tuning = equal_temperament, strings = Map<Int, F64>()
  for key in 41..53 {
    tuning[key % 12] = offsets[key % 12] - offsets[9]
    semitones = F64(key - 57) + F64(tuning[key % 12]) / 100_000.0
    strings[key] = F64(hertz) * (semitones / 12.0).exp2()
  }

  // Pure sizes are kept to a thousandth of a cent, which can be a twentieth of a beat.
  if fastest_count(tuning, Reference { key: 57, hertz: F64(hertz) }) > 360.0 {
    expect not tuner.has_order_within(359.95, strings)
  } else {
    // A count starts from where its source landed, so it can be a few beats under the ideal one.
    expect tuner.has_order_within(365.0, strings)
  }
}
