// What she's told when a single limit is impossible. advice.tests has several limits.
import server/scenarios
import ./asking { ask, one_limit }
import ./command { impossible, run_tune }
import ./drawn { Entry, Heard }
import ./samples { Chain, Dyad, heard_in, intervals_in, intervals_of, model_is_possible }
import ./solver
import ./tuner { number_after }

test "an impossible request gets its cause, and a limit that works" with scenarios {
  expect run_tune("- --limit 10", input: "C4 E4 G#4 1") == impossible("""
    This request is impossible.
    No tuning keeps every interval in the piece within your limit of 10 cents from pure.
    Try a limit of 13.7 cents or more.
    The cause is a circle of 3 intervals that leads back to its first note.
    It begins with the major third from C up to E.
    Then comes the major third from E up to G sharp.
    Then comes the minor sixth from C up to G sharp.
    If they were all pure, the circle would miss by 41.1 cents, which they have to share.
    """)
}

test "a limit that would take a note past 40 cents gets three sentences, and no circle"
    with scenarios {
  expect run_tune("- --limit 2", input: "A3 C4 1, C4 Eb4 1, Eb4 F#4 1") == impossible("""
    This request is impossible.
    No tuning keeps every interval in the piece within your limit of 2 cents from pure, and every note within 40 cents of equal temperament.
    Try a limit of 2.4 cents or more.
    """)
}

test "a circle isn't given if the 40 cents need a larger limit than it does" with scenarios {
  text = "C#4 F4 1, Eb4 Bb4 1, C4 Eb4 1, Bb4 C#5 1, C#4 E4 1, F4 C5 1, A4 C5 1"
  expect feasibility.any_tuning(intervals_in(text), Limits.single(2_000)) fails Conflict { .. }
  expect run_tune("- --limit 2", input: text) == impossible("""
    This request is impossible.
    No tuning keeps every interval in the piece within your limit of 2 cents from pure, and every note within 40 cents of equal temperament.
    Try a limit of 5 cents or more.
    """)
}

test "an impossible request exits with 1, and gets no steps" with scenarios {
  answer = run_tune("- --limit 13.6", input: "C4 E4 Ab4 1")
  expect answer.exit_code == 1 and answer.stdout.starts_with("This request is impossible.\n")
  expect answer.stdout.contains("A flat") and not answer.stdout.contains("Step")
  expect run_tune("- --limit 13.7", input: "C4 E4 Ab4 1").exit_code == 0
}

test "the smallest limit and its cause are the model's" (
  chain: Chain,
  others: [Dyad; 3],
  reference_note: PitchClass,
) {
  found = intervals_in(chain.written()) + intervals_of(others[..each(0..=3)])
  if model_is_possible(found, Limits.single(0), reference_note, 40_000) {
    expect leeway.highest_tuning(found, Limits.single(0), reference_note) is not none
    return
  }

  _ = solver.solve(found, Limits.single(0), reference_note) catch _ {
    obstacle = find(found, 0, reference_note)
    smallest = obstacle.smallest_limit()
    expect model_is_possible(found, Limits.single(smallest), reference_note, 40_000)
    expect not model_is_possible(found, Limits.single(smallest - 1), reference_note, 40_000)

    // No chain of eleven intervals could use up an octave of room.
    expect (obstacle is :leeway(_))
      == model_is_possible(found, Limits.single(smallest - 1), reference_note, intervals.octave)
    return
  }

  panic("the model has no pure tuning")
}

// Walks the circle from one note of its first interval. Returns the least that it can miss by with
// every interval pure, or none if it doesn't lead back to that note.
fn gap_from(start: Int, circle: [(Int, Int)]) -> F64? {
  var note = start, lowest = 0.0, highest = 0.0
  for (lower, upper) in circle {
    if note != lower and note != upper { return none }
    next = lower + upper - note
    (narrowest, widest) = tuner.pure_sizes(note, next)
    equal = 100.0 * F64((next - note).floor_mod(12))
    lowest += narrowest - equal
    highest += widest - equal
    note = next
  }

  if note == start { max(lowest, -highest) } else { none }
}

fn expect_refusal_as_said(text: Str, heard: Heard, limit: F64) {
  answer = ask(text, one_limit(limit))
  said = answer.sentences.join(" ")
  expect said.contains("This request is impossible.") == not answer.is_possible
  if answer.is_possible { return }
  expect number_after("your limit of", said) == limit and not said.contains("Step")

  suggested = number_after("Try a limit of", said)
  expect ask(text, one_limit(suggested)).is_possible
  expect not ask(text, one_limit((suggested - 0.1).round_to(1))).is_possible
  if said.contains("and every note within 40 cents") {
    expect said.ends_with(" or more.")
    return
  }

  circle = answer.sentences
    .filter(sentence => sentence.contains(" up to "))
    .map(sentence => tuner.interval_in(sentence))
  expect circle.all(interval => heard.has(interval))
  expect number_after("a circle of", said) == F64(circle.size)
  gap = gap_from(circle[0].0, circle) else gap_from(circle[0].1, circle) else panic("it's open")
  expect (number_after("miss by", said) - gap).abs() < 0.06

  // Each interval has to take its share of the gap, so the limit that's suggested is the least.
  share = gap / F64(circle.size)
  expect limit < share + 0.001 and share - 0.001 < suggested < share + 0.101
}

// No score is impossible within 16 cents.
type TightLimit = Int where 0 <= it <= 16_000

test "an impossible request names the smallest limit, and a circle or the 40 cents" (
  entries: List<Entry>,
  thousandths: TightLimit,
) {
  set_time_limit(120s)
  expect_refusal_as_said(drawn.written(entries), drawn.listen(entries), F64(thousandths) / 1000.0)
}

test "a chain that's impossible gets the smallest limit and its cause too" (
  chain: Chain,
  thousandths: TightLimit,
) {
  set_time_limit(120s)
  expect_refusal_as_said(chain.written(), heard_in(chain.written()), F64(thousandths) / 1000.0)
}
