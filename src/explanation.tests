import ./samples { intervals_in }
import ./solver

fn explain(text: Str, limit: Limit) -> Text { explain_with(text, Limits.single(limit)) }

fn explain_with(text: Str, limits: Limits) -> Text {
  found = intervals_in(text)
  tuning = solver.solve(found, limits, 9) catch _ {
    if not limits.is_single() {
      return of_advice(advice.find(found, limits, 9), limits).join("\n")
    }

    obstacle = obstacles.find(found, limits.others, 9)
    return of_obstacle(obstacle, limits.others, Spelling.new()).join("\n")
  }

  of_tuning(found, tuning, limits, Spelling.new()).join("\n")
}

test "a tuning is explained by its harshest and its longest intervals" {
  expect explain("C4 E4 6, E4 G#4 3, C4 G#4 2", 22_000) == """
    This tuning keeps every interval in the piece within your limit of 22 cents from pure.
    The harshest is the minor sixth from C up to G sharp, which is 20.5 cents narrow.
    A typical interval is 12.4 cents from pure, against 13.7 cents in equal temperament.
    The intervals that sound longest have the most weight.
    The major third from C up to E has 55 percent of the weight, and is 6.8 cents wide.
    The major third from E up to G sharp has 27 percent of the weight, and is 13.7 cents wide.
    The minor sixth from C up to G sharp has 18 percent of the weight, and is 20.5 cents narrow.
    """
}

test "an impossible request gets its cause, and a limit that works" {
  expect explain("C4 E4 G#4 1", 10_000) == """
    This request is impossible.
    No tuning keeps every interval in the piece within your limit of 10 cents from pure.
    Try a limit of 13.7 cents or more.
    The cause is a circle of 3 intervals that leads back to its first note.
    It begins with the major third from C up to E.
    Then comes the major third from E up to G sharp.
    Then comes the minor sixth from C up to G sharp.
    If they were all pure, the circle would miss by 41.1 cents, which they have to share.
    """
}

test "a limit that would take a note past 40 cents gets three sentences, and no circle" {
  expect explain(samples.three_minor_thirds, 2_000) == """
    This request is impossible.
    No tuning keeps every interval in the piece within your limit of 2 cents from pure, and every note within 40 cents of equal temperament.
    Try a limit of 2.4 cents or more.
    """
}

test "a circle isn't given if the 40 cents need a larger limit than it does" {
  text = "C#4 F4 1, Eb4 Bb4 1, C4 Eb4 1, Bb4 C#5 1, C#4 E4 1, F4 C5 1, A4 C5 1"
  expect feasibility.any_tuning(intervals_in(text), Limits.single(2_000)) fails Conflict { .. }
  expect explain(text, 2_000) == """
    This request is impossible.
    No tuning keeps every interval in the piece within your limit of 2 cents from pure, and every note within 40 cents of equal temperament.
    Try a limit of 5 cents or more.
    """
}

expect explain("C4 E4 G#4 1", 13_686).contains("which is 13.686 cents")
expect explain("C4 E4 1000, C4 G4 1", 0).contains("has under 1 percent of the weight, and is pure.")
expect explain("C4 E4 G4 1", 0).contains("They are all pure.")
expect explain("C4 1, E4 1", 0).ends_with("so this is equal temperament.")
expect explain("C4 E4 G#4 1", 13_686).contains("A typical interval is 13.686 cents from pure,")

test "each of several limits is given with the harshest interval that it covers" {
  limits = Limits { fifths: 0, minor_thirds: 10_000, others: 22_000 }
  expect explain_with("C4 E4 6, E4 G#4 3, C4 G#4 2, D4 A4 1", limits).lines()[..7] == [
    "This tuning keeps every interval in the piece within your limits.",
    "For fifths and fourths, your limit is 0 cents.",
    "They are all pure.",
    "For minor thirds and major sixths, your limit is 10 cents.",
    "The piece has none.",
    "For other intervals, your limit is 22 cents.",
    "The harshest is the minor sixth from C up to G sharp, which is 20.5 cents narrow.",
  ]
}

test "an interval isn't rounded past its own limit, nor a typical one past the largest" {
  tight = explain_with("C4 E4 G#4 1", Limits { major_thirds: 13_686, others: 0 })
  expect tight.contains("which is 13.686 cents wide.")
  expect tight.contains("is 13.686 cents from pure, against 13.686 cents in equal temperament.")

  // The largest limit counts even if the piece has none of its intervals.
  loose = explain_with("C4 E4 G#4 1", Limits { fifths: 20_000, major_thirds: 13_686, others: 0 })
  expect loose.contains("which is 13.686 cents wide.")
  expect loose.contains("of the weight, and is 13.686 cents narrow.")
  expect loose.contains("is 13.7 cents from pure, against 13.7 cents in equal temperament.")
}

expect explain_with("C4 1, E4 1", Limits { fifths: 6_000, others: 0 }) == explain("C4 1, E4 1", 0)

test "each of several limits that would be enough alone is offered" {
  limits = Limits { fifths: 2_000, minor_thirds: 0, others: 2_000 }
  expect explain_with(samples.four_fifths_and_a_third, limits) == """
    This request is impossible.
    No tuning keeps every interval in the piece within your limits, and every note within 40 cents of equal temperament.
    Any one of these changes is enough.
    For fifths and fourths, try a limit of 4.9 cents.
    For other intervals, try a limit of 13.6 cents.
    """
}

test "if no limit is enough alone, those that have to change are given together" {
  limits = Limits { fifths: 3_000, major_thirds: 10_000, others: 10_000 }
  expect explain_with("C4 E4 G#4 1, B3 D4 F4 Ab4 1, C4 G4 2", limits) == """
    This request is impossible.
    No tuning keeps every interval in the piece within your limits, and every note within 40 cents of equal temperament.
    You need all of these changes.
    For major thirds and minor sixths, try a limit of 13.7 cents.
    For other intervals, try a limit of 15.7 cents.
    """
}
