// What she's told when several limits are impossible. obstacles.tests has a single limit.
import server/scenarios
import ./command { impossible, run_tune }
import ./samples { Chain, DrawnLimits, Dyad, intervals_in, intervals_of, model_is_possible }

test "only the limits that would be enough alone are offered" with scenarios {
  text = "C4 E4 G4 2, C4 F4 A4 1, D4 F4 A4 1, G3 B3 D4 2\n"
  expect run_tune("- --limit 3 --fifths 2 --major-thirds 4", input: text) == impossible("""
    This request is impossible.
    No tuning keeps every interval in the piece within your limits, and every note within 40 cents of equal temperament.
    Any one of these changes is enough.
    For fifths and fourths, try a limit of 6.2 cents.
    """)
}

test "each of several limits that would be enough alone is offered" with scenarios {
  text = "C4 G4 1, G3 D4 1, D4 A4 1, A3 E4 1, C4 E4 1\n"
  expect run_tune("- --limit 2 --fifths 2 --minor-thirds 0", input: text) == impossible("""
    This request is impossible.
    No tuning keeps every interval in the piece within your limits, and every note within 40 cents of equal temperament.
    Any one of these changes is enough.
    For fifths and fourths, try a limit of 4.9 cents.
    For other intervals, try a limit of 13.6 cents.
    """)
}

test "two limits may both have to be raised" with scenarios {
  text = "C4 E4 G#4 1, B3 D4 F4 Ab4 1, C4 G4 2\n"
  expect run_tune("- --limit 10 --fifths 3 --major-thirds 10", input: text) == impossible("""
    This request is impossible.
    No tuning keeps every interval in the piece within your limits, and every note within 40 cents of equal temperament.
    You need all of these changes.
    For major thirds and minor sixths, try a limit of 13.7 cents.
    For other intervals, try a limit of 15.7 cents.
    """)
}

test "the advice for several limits keeps the 40 cents" with scenarios {
  text = "A3 C4 1, C4 Eb4 1, Eb4 Gb4 1\n"
  expect run_tune("- --minor-thirds 2", input: text) == impossible("""
    This request is impossible.
    No tuning keeps every interval in the piece within your limits, and every note within 40 cents of equal temperament.
    Any one of these changes is enough.
    For minor thirds and major sixths, try a limit of 2.4 cents.
    """)
}

// Its four minor thirds need 15.641 cents each, so neither fifths nor major thirds are enough
// alone.
const diminished_seventh = "C4 Eb4 1, Eb4 F#4 1, F#4 A4 1, A3 C4 1"

test "a later limit makes up for an earlier one, as that was rounded" {
  // Twelve fifths need 1.955 cents each. At 2 cents, four of them leave 13.506 for the third.
  found = intervals_in("{samples.circle_of_fifths}, C4 E4 1, {diminished_seventh}")
  raised = Limits { fifths: 2_000, major_thirds: 13_600, others: 15_700 }
  expect find(found, Limits { fifths: 0, major_thirds: 0, others: 0 }, 9)
    == Advice { raised, needs_all: true }
}

test "an earlier limit keeps its value, to the thousandth, if that can work" {
  // Of the comma, four such fifths leave 16.57 cents for C to E, and three 17.804 for A to C.
  found = intervals_in("{samples.four_fifths_and_a_third}, {diminished_seventh}")
  raised = Limits { fifths: 1_234, major_thirds: 16_600, others: 17_900 }
  expect find(found, Limits { fifths: 1_234, major_thirds: 0, others: 0 }, 9)
    == Advice { raised, needs_all: true }
}

fn model_works(found: [Interval], limits: Limits, reference_note: PitchClass) -> Bool {
  model_is_possible(found, limits, reference_note, 40_000)
}

// Tries each tenth in turn. Within the 40 cents, no interval can be 100 cents from pure.
fn model_first_tenth(is_enough: fn(Limit) -> Bool) -> Limit? {
  if not is_enough(100_000) { return none }
  for tenths in 0..=1000 {
    if is_enough(tenths * 100) { return tenths * 100 }
  }

  panic("100 cents is enough")
}

// Whether she needs all the changes, and what they are.
fn model_advice(
  found: [Interval],
  limits: Limits,
  reference_note: PitchClass,
) -> (Bool, List<(Family, Limit)>) {
  hers = [limits.fifths, limits.major_thirds, limits.minor_thirds, limits.others]
  var changes = List<(Family, Limit)>()
  for at, family in Family.all {
    if hers[at] is none { continue }
    enough =
      model_first_tenth(limit => model_works(found, with_one(hers, at, limit), reference_note))
    if enough is some(limit) { changes.push((family, limit)) }
  }

  if changes.size > 0 { return (false, changes) }

  var settled = hers
  for edit own in settled {
    if own is not none { own = 100_000 }
  }

  for at, family in Family.all {
    settled[at] = hers[at]
    own = hers[at] else continue
    if model_works(found, with_one(settled, at, own), reference_note) { continue }
    limit = model_first_tenth(
      limit => model_works(found, with_one(settled, at, limit), reference_note)
    ) else panic("the earlier limits can work")
    settled[at] = limit
    changes.push((family, limit))
  }

  (true, changes)
}

fn with_one(take sizes: [Limit?; 4], at: Int, limit: Limit) -> Limits {
  sizes[at] = limit
  others = sizes[3] else panic("the others have a limit")
  Limits { fifths: sizes[0], major_thirds: sizes[1], minor_thirds: sizes[2], others }
}

fn expect_advice_as_modeled(found: [Interval], limits: Limits, reference_note: PitchClass) {
  expect works(found, limits, reference_note) == model_works(found, limits, reference_note)
  if model_works(found, limits, reference_note) { return }
  advice = find(found, limits, reference_note)
  expect (advice.needs_all, advice.changes(limits)) == model_advice(found, limits, reference_note)
}

test "the advice for a dense score is the model's" (
  dyads: [Dyad; 30],
  drawn: DrawnLimits,
  reference_note: PitchClass,
) {
  set_time_limit(120s)
  expect_advice_as_modeled(intervals_of(dyads), drawn.limits(), reference_note)
}

test "the advice for a chain, which the 40 cents often decide, is the model's" (
  chain: Chain,
  drawn: DrawnLimits,
  reference_note: PitchClass,
) {
  set_time_limit(120s)
  expect_advice_as_modeled(intervals_in(chain.written()), drawn.limits(), reference_note)
}
