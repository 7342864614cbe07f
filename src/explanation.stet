// Explains how a tuning suits the piece, or why there's none.
import ./advice { Advice }
import ./feasibility { Conflict }
import ./intervals { Interval, Limit, Limits, Tuning, in_cents, round_to_tenth, weighted_squares }
import ./leeway
import ./obstacles { Obstacle }
import ./pitch { Spelling }
import ./speech { Sentence }

// A long list is hard to take in by ear.
const described_intervals = 5

fn name(interval: Interval, spelling: Spelling) -> Text {
  lower = spelling.class_name(interval.lower)
  "{interval.kind().title} from {lower} up to {spelling.class_name(interval.upper)}"
}

// Rounding mustn't make a size that's within the limit sound as if it were past it.
fn rounded(size: Int, limit: Limit) -> Int {
  if size <= limit { min(round_to_tenth(size), limit) } else { round_to_tenth(size) }
}

fn quality(interval: Interval, tuning: Tuning, limits: Limits) -> Text {
  harshness = rounded(interval.harshness(tuning), interval.limit(limits))
  if harshness == 0 { return "pure" }
  "{in_cents(harshness)} {if interval.is_wide(tuning) { "wide" } else { "narrow" }}"
}

fn total_time(found: [Interval]) -> F64 { found.sum(interval => F64(interval.time)) }

fn share(interval: Interval, found: [Interval]) -> Text {
  percent = 100.0 * F64(interval.time) / total_time(found)
  if percent < 1.0 { "under 1 percent" } else { "{percent.round()} percent" }
}

// The root mean square, weighted by time.
fn typical_harshness(found: [Interval], tuning: Tuning, limits: Limits) -> Text {
  size = (F64(weighted_squares(found, tuning)) / total_time(found)).sqrt()
  largest = limits.listed().map(((_, limit)) => limit).max() else panic("the others have a limit")
  in_cents(rounded(size.to_int() else panic("the total time is above zero"), largest))
}

fn about_harshest(
  covered: [Interval],
  tuning: Tuning,
  limits: Limits,
  spelling: Spelling,
) -> Sentence {
  harshest =
    covered.max_by(interval => interval.harshness(tuning)) else return "The piece has none."
  if round_to_tenth(harshest.harshness(tuning)) == 0 { return "They are all pure." }
  "The harshest is the {name(harshest, spelling)}, which is {quality(harshest, tuning, limits)}."
}

fn about_limits(
  found: [Interval],
  tuning: Tuning,
  limits: Limits,
  spelling: Spelling,
) -> List<Sentence> {
  kept = "This tuning keeps every interval in the piece within"
  if limits.is_single() {
    return [
      "{kept} your limit of {in_cents(limits.others)} from pure.",
      about_harshest(found, tuning, limits, spelling),
    ]
  }

  var sentences: List<Sentence> = ["{kept} your limits."]
  for (family, limit) in limits.listed() {
    covered = found.filter(interval => interval.family(limits) == family)
    sentences.push("For {family.title}, your limit is {in_cents(limit)}.")
    sentences.push(about_harshest(covered, tuning, limits, spelling))
  }

  sentences
}

// `found` has the score's intervals, longest first.
pub fn of_tuning(
  found: [Interval],
  tuning: Tuning,
  limits: Limits,
  spelling: Spelling,
) -> List<Sentence> {
  // She's never told that the limits are met unless they are.
  proved require intervals.meets_limits(found, tuning, limits)

  if found.is_empty() {
    return ["No notes sound together, apart from any octaves, so this is equal temperament."]
  }

  var sentences = about_limits(found, tuning, limits, spelling)
  typical = typical_harshness(found, tuning, limits)
  equal = typical_harshness(found, intervals.equal_temperament, limits)
  sentences.push("A typical interval is {typical} from pure, against {equal} in equal temperament.")
  sentences.push("The intervals that sound longest have the most weight.")
  for interval in found.first_items(described_intervals) {
    weight = "has {share(interval, found)} of the weight"
    sentences.push(
      "The {name(interval, spelling)} {weight}, and is {quality(interval, tuning, limits)}."
    )
  }

  sentences
}

fn describe_circle(worst: Conflict, spelling: Spelling) -> List<Sentence> {
  var sentences: List<Sentence> = [
    "The cause is a circle of {worst.circle.size} intervals that leads back to its first note.",
  ]

  for at, link in worst.circle {
    lead = if at == 0 { "It begins with" } else { "Then comes" }
    sentences.push("{lead} the {name(link.interval, spelling)}.")
  }

  gap = in_cents(round_to_tenth(worst.gap()))
  sentences.push("If they were all pure, the circle would miss by {gap}, which they have to share.")
  sentences
}

const in_leeway: Text = "every note within {in_cents(leeway.max_offset)} of equal temperament"

pub fn of_obstacle(obstacle: Obstacle, limit: Limit, spelling: Spelling) -> List<Sentence> {
  in_limit = "every interval in the piece within your limit of {in_cents(limit)} from pure"
  (kept, cause) = match obstacle {
    :circle(worst) => (in_limit, describe_circle(worst, spelling))
    :leeway(_) => ("{in_limit}, and {in_leeway}", List<Sentence>())
  }

  verdict: List<Sentence> = [
    "This request is impossible.",
    "No tuning keeps {kept}.",
    "Try a limit of {in_cents(obstacle.suggested_limit())} or more.",
  ]

  verdict + cause
}

pub fn of_advice(remedy: Advice, limits: Limits) -> List<Sentence> {
  var sentences: List<Sentence> = [
    "This request is impossible.",
    "No tuning keeps every interval in the piece within your limits, and {in_leeway}.",
    if remedy.needs_all {
      "You need all of these changes."
    } else {
      "Any one of these changes is enough."
    },
  ]

  for (family, limit) in remedy.changes(limits) {
    sentences.push("For {family.title}, try a limit of {in_cents(limit)}.")
  }

  sentences
}
