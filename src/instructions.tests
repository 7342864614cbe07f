fn step_text(note: PitchClass, source: PitchClass, beats: Int) -> Text {
  tune_by_ear(note, Comparison { source, consonance: :fifth, beats }, Spelling.new())
}

test "a step says which way to turn from pure" {
  expect step_text(4, 9, 0) == "Tune E 4 a pure fifth above A 3, with no beats."
  expect step_text(4, 9, -45 * beat)
    == "Tune E 4 a pure fifth above A 3, then lower E 4 until you count 45 beats a minute,"
      + " about one every 1.3 seconds."
  expect step_text(9, 4, -beat)
    == "Tune A 3 a pure fifth below E 4, then raise A 3 until you count 1 beat a minute,"
      + " which is almost pure."
  expect step_text(4, 9, 45 * beat).contains("raise E 4")
  expect step_text(9, 4, 45 * beat).contains("lower A 3")
}

test "faster beats come with easier ways to count them" {
  expect step_text(4, 9, 95 * beat).ends_with("95 beats a minute, about 1.6 a second.")
  expect step_text(4, 9, 420 * beat)
    .ends_with("about 7 a second. That is fast, so count in fours, about 105 groups a minute.")
}

test "a count has decimals only if it isn't whole" {
  expect step_text(4, 9, 5_437).contains("count 54.37 beats a minute")
  expect step_text(4, 9, 30).ends_with("count 0.3 beats a minute, which is almost pure.")
  expect step_text(4, 9, 1_400 * beat).contains("count 1,400 beats a minute")
}

fn first_step(key: pitch.KeyNumber, hertz: F64) -> Text {
  reference = Reference { key, hertz }
  tuning_order(order.plan(intervals.equal_temperament, reference), reference, Spelling.new())[2]
}

test first_step {
  57, 415.0 => "Step 1. Tune A 3 exactly 1 octave below your reference, with no beats."
  48, 256.0 => "Step 1. Tune C 4 in unison with your reference, with no beats."
  24, 64.0  => "Step 1. Tune C 4 exactly 2 octaves above your reference, with no beats."
}

test "pitches are given in hertz and in cents, with no signs" {
  tuning = [0, 0, 0, 0, -13_686, 0, 0, 1_955, 0, 0, 0, 0]
  sentences = pitches(tuning, Reference { key: 48, hertz: 256.0 }, Spelling.new())
  expect sentences[3] == "G 3 is 192 hertz, which is 2 cents higher."
  expect sentences[8] == "C 4 is 256 hertz, which is the same."
  expect sentences[12] == "E 4 is 320 hertz, which is 13.7 cents lower."
}
