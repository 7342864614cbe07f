// How a tuning is explained. obstacles.tests and advice.tests have the impossible requests.
import ./asking { ask, asked_for }

// The sentences of a report that come before its steps.
fn explain(text: Str, limits: Limits) -> Text {
  ask(text, asked_for(limits)).sentences.join("\n").cut_text("\nYour reference is").0
}

test "a tuning is explained by its harshest and its longest intervals" {
  expect explain("C4 E4 6, E4 G#4 3, C4 G#4 2", Limits.single(22_000)) == """
    This tuning keeps every interval in the piece within your limit of 22 cents from pure.
    The harshest is the minor sixth from C up to G sharp, which is 20.5 cents narrow.
    A typical interval is 12.4 cents from pure, against 13.7 cents in equal temperament.
    The intervals that sound longest have the most weight.
    The major third from C up to E has 55 percent of the weight, and is 6.8 cents wide.
    The major third from E up to G sharp has 27 percent of the weight, and is 13.7 cents wide.
    The minor sixth from C up to G sharp has 18 percent of the weight, and is 20.5 cents narrow.
    """
}

expect explain("C4 E4 G#4 1", Limits.single(13_686)).contains("which is 13.686 cents")

expect explain("C4 E4 1000, C4 G4 1", Limits.single(0))
  .contains("has under 1 percent of the weight, and is pure.")

expect explain("C4 E4 G4 1", Limits.single(0)).contains("They are all pure.")
expect explain("C4 1, E4 1", Limits.single(0)).ends_with("so this is equal temperament.")

expect explain("C4 E4 G#4 1", Limits.single(13_686))
  .contains("A typical interval is 13.686 cents from pure,")

test "each of several limits is given with the harshest interval that it covers" {
  limits = Limits { fifths: 0, minor_thirds: 10_000, others: 22_000 }
  expect explain("C4 E4 6, E4 G#4 3, C4 G#4 2, D4 A4 1", limits).lines()[..7] == [
    "This tuning keeps every interval in the piece within your limits.",
    "For fifths and fourths, your limit is 0 cents.",
    "They are all pure.",
    "For minor thirds and major sixths, your limit is 10 cents.",
    "The piece has none.",
    "For other intervals, your limit is 22 cents.",
    "The harshest is the minor sixth from C up to G sharp, which is 20.5 cents narrow.",
  ]
}

test "an interval isn't rounded past its own limit, nor a typical one past the largest" {
  tight = explain("C4 E4 G#4 1", Limits { major_thirds: 13_686, others: 0 })
  expect tight.contains("which is 13.686 cents wide.")
  expect tight.contains("is 13.686 cents from pure, against 13.686 cents in equal temperament.")

  // The largest limit counts even if the piece has none of its intervals.
  loose = explain("C4 E4 G#4 1", Limits { fifths: 20_000, major_thirds: 13_686, others: 0 })
  expect loose.contains("which is 13.686 cents wide.")
  expect loose.contains("of the weight, and is 13.686 cents narrow.")
  expect loose.contains("is 13.7 cents from pure, against 13.7 cents in equal temperament.")
}

expect explain("C4 1, E4 1", Limits { fifths: 6_000, others: 0 })
  == explain("C4 1, E4 1", Limits.single(0))
