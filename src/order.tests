const a440 = Reference { key: 57, hertz: 440.0 }

test "equal temperament has the beats in a piano tuner's table" {
  steps = plan(intervals.equal_temperament, a440)
  expect steps[0] == Step { note: 9, against: none }

  // A3 to E4 is narrow by 0.74 beats a second, and A3 to D4 is wide by 0.99.
  expect steps[1] == Step { note: 4, against: Comparison { source: 9, kind: :fifth, beats: -45 } }
  expect steps[2] == Step { note: 2, against: Comparison { source: 9, kind: :fourth, beats: 60 } }
}

test "Pythagorean tuning is set by pure intervals, and never across its wolf" {
  var tuning = intervals.equal_temperament
  for fifths in -6..6 { tuning[(9 + 7 * fifths).floor_mod(12)] = 1_955 * fifths }
  expect plan(tuning, a440)[1..].all(step => step.against?.beats == 0)
}

type Offset = Int where -50_000 <= it <= 50_000

test "every tuning has an order" (offsets: [Offset; 12], reference: PitchClass) {
  var tuning = intervals.equal_temperament
  for note, offset in offsets { tuning[note] = offset }
  steps = plan(tuning, Reference { key: 48 + reference, hertz: 350.0 })
  expect steps.map(step => Int(step.note)).sorted() == List.filled_by(12, note => note)
}
