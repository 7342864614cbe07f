const a440 = Reference { key: 57, hertz: 440.0 }

test "Pythagorean tuning is set by pure intervals, and never across its wolf" {
  var tuning = intervals.equal_temperament
  for fifths in -6..6 { tuning[(9 + 7 * fifths).floor_mod(12)] = 1_955 * fifths }
  expect plan(tuning, a440)[1..].all(step => step.against?.beats == 0)
}

type Offset = Int where -50_000 <= it <= 50_000

test "every tuning has an order" (offsets: [Offset; 12], reference_note: PitchClass) {
  var tuning = intervals.equal_temperament
  for note, offset in offsets { tuning[note] = offset }
  fork = Reference { key: 48 + reference_note, hertz: 350.0 }
  steps = plan(tuning, fork)
  expect steps.map(step => Int(step.note)).sorted() == List.filled_by(12, note => note)
  expect followed(steps, fork).map(offset => offset + tuning[reference_note]) == tuning
}
