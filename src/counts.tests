import ./samples { intervals_in }
import ./solver

const a440 = Reference { key: 57, hertz: 440.0 }

test "equal temperament has the beats in a piano tuner's table" {
  steps = steps_for([], 0, equal_temperament, a440)
  expect steps[0] == Step { note: 9, against: none }

  // A3 to E4 is narrow by 0.74 beats a second, and A3 to D4 is wide by 0.99.
  fifth = Comparison { source: 9, consonance: :fifth, beats: -45 * beat }
  fourth = Comparison { source: 9, consonance: :fourth, beats: 60 * beat }
  expect steps[1] == Step { note: 4, against: fifth }
  expect steps[2] == Step { note: 2, against: fourth }
}

fn counts_with_decimals(text: Str, limit: Limit) -> Int {
  found = intervals_in(text)
  steps = steps_for(found, limit, solver.solve(found, limit, 9), a440)
  steps.count(step => step.against is some(against) and against.beats % beat != 0)
}

test counts_with_decimals {
  "C4 E4 G#4 1", 22_000 => 0
  "E4 G4 1", 0          => 0
  "Bb4 E5 G#5 1", 0     => 2
}

// Optimal offsets that are next in size are at most 29.327 cents apart, the most that any pure
// interval is from equal temperament. So no note is lower than this, where a beat matters most.
test "hundredths of a beat place a note at the lowest possible pitch" {
  lowest = Reference { key: 57, hertz: 311.0 }
  for offset in -323_000..-321_000 {
    var tuning = [-323_000; 12]
    tuning[9] = 0
    tuning[0] = offset
    expect followed(order.plan(tuning, lowest), lowest) == tuning
  }
}
