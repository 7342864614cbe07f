// These tests judge a report by following its steps, as the harpsichordist would.
import ./asking { Asked, Fork, ask, asked_for, baroque_fork, families, one_limit, others }
import ./drawn { Entry, Heard, written_key }
import ./intervals { Limits }
import ./pitch
import ./samples { Chain, DrawnLimits, FineLimit, PlayedKey, SmallCents, heard_in, sarabande }
import ./tuner { Strings, key_after, number_after }

type Permille = Int where 0 <= it <= 1000
data DrawnFork { key: pitch.KeyNumber, height: Permille }

// Any reference that's accepted, which puts A4 from 380 to 480 hertz.
fn DrawnFork.accepted(self) -> Fork {
  ratio = (F64(@key - 57) / 12.0).exp2()
  lowest = (380.0 * ratio).ceil()
  highest = (480.0 * ratio).floor()
  Fork { key: @key, hertz: lowest + (highest - lowest) * F64(@height) / 1000.0 }
}

fn family_of(lower: Int, upper: Int, asked: Asked) -> Text {
  own = match (upper - lower).floor_mod(12) {
    5 | 7 => families[0]
    4 | 8 => families[1]
    3 | 9 => families[2]
    else => others
  }

  if asked.has(own) { own } else { others }
}

// The limits that she gets from each way of following the advice.
fn ways_out(answer: Report, asked: Asked) -> List<Asked> {
  said = answer.sentences.join(" ")
  if asked.size == 1 { return [one_limit(number_after("Try a limit of", said))] }

  var each_alone = List<Asked>(), together = asked
  for family, _ in asked {
    lead = "For {family}, try a limit of"
    if not said.contains(lead) { continue }
    var alone = asked
    alone[family] = number_after(lead, said)
    together[family] = alone[family]
    each_alone.push(alone)
  }

  if said.contains("You need all of these changes.") { [together] } else { each_alone }
}

data Session { asked: Asked, fork: Fork, sentences: List<Sentence>, strings: Strings }

fn Session.limit_for(self, lower: Int, upper: Int) -> F64 {
  @asked[family_of(lower, upper, @asked)]
}

// If her limits are impossible, she takes the first advice. Any of it would have done.
fn tune(text: Str, first: Asked, fork: Fork) -> Session {
  var asked = first, answer = ask(text, asked, fork)
  if not answer.is_possible {
    ways = ways_out(answer, first)
    expect ways.all(way => way != first and way.all((family, limit) => limit >= first[family]))
    expect ways[1..].all(way => ask(text, way, fork).is_possible)
    asked = ways[0]
    answer = ask(text, asked, fork)
  }

  strings = tuner.follow_steps(answer.sentences, fork.hertz)
  expect answer.is_possible and strings.size == 12

  // Counting may add a twentieth of a cent to the 40.
  for key, hertz in strings {
    expect (tuner.cents(hertz / fork.hertz) - 100.0 * F64(key - fork.key)).abs() <= 40.05
  }

  Session { asked, fork, sentences: answer.sentences, strings }
}

fn Session.expect_pitches_as_said(self) {
  pitches = @sentences.last_items(12)
  expect pitches.map(sentence => key_after("", sentence)) == @strings.keys().sorted()
  for sentence in pitches {
    key = key_after("", sentence)
    expect (@strings[key] - number_after(" is ", sentence)).abs() < 0.01

    // Counts place a note to a twentieth of a cent, and it's then rounded to a tenth.
    size = if sentence.ends_with("the same.") { 0.0 } else { number_after("which is", sentence) }
    offset = tuner.cents(@strings[key] / @fork.hertz) - 100.0 * F64(key - @fork.key)
    expect (offset - if sentence.ends_with("lower.") { -size } else { size }).abs() < 0.1
  }
}

// The program works to a thousandth of a cent, and up to eleven steps lie between two notes.
fn Session.is_within_limit(self, lower: Int, upper: Int) -> Bool {
  tuner.width(lower, upper, @strings).abs() < @limit_for(lower, upper) + 0.01
}

fn Session.sentence(self, start: Str) -> Text {
  @sentences.first_where(sentence => sentence.starts_with(start)) else panic("nothing says {start}")
}

// Each of two notes lands within a twentieth of a cent, and sizes are said to the nearest tenth.
const size_tolerance = 0.15

// Returns the width that the sentence gives.
fn Session.expect_width_as_said(self, sentence: Str, heard: Heard) -> F64 {
  (lower, upper) = tuner.interval_in(sentence)
  said = tuner.width_in(sentence)
  expect heard.has((lower, upper)) and said.abs() <= @limit_for(lower, upper)
  expect (tuner.width(lower, upper, @strings) - said).abs() < size_tolerance
  said
}

fn Session.expect_harshest_as_said(self, sentence: Str, covered: Heard) {
  expect (sentence == "The piece has none.") == covered.is_empty()
  var harshest = 0.0
  if sentence != "They are all pure." and not covered.is_empty() {
    expect sentence.starts_with("The harshest")
    harshest = @expect_width_as_said(sentence, covered).abs()
    expect harshest > 0.0
  }

  for (lower, upper), _ in covered {
    expect tuner.width(lower, upper, @strings).abs() < harshest + size_tolerance
  }
}

fn Session.expect_limits_as_said(self, heard: Heard) {
  first = @sentences.find(@sentence("This tuning keeps")) else panic("it was just found")
  said = @sentences[first..]
  if @asked.size == 1 {
    expect number_after("your limit of", said[0]) == @asked[others]
    @expect_harshest_as_said(said[1], heard)
    return
  }

  expect said[0].ends_with("within your limits.")
  for at, family in @asked.keys() {
    expect number_after("For {family}, your limit is", said[2 * at + 1]) == @asked[family]
    var covered = copy heard
    covered.retain(((lower, upper), _) => family_of(lower, upper, @asked) == family)
    @expect_harshest_as_said(said[2 * at + 2], covered)
  }

  expect said[2 * @asked.size + 1].starts_with("A typical interval")
}

fn typical_width(heard: Heard, strings: Strings) -> F64 {
  squares =
    heard.map(((lower, upper), time) => F64(time) * tuner.width(lower, upper, strings).powi(2))
  (squares.sum() / F64(heard.values().sum())).sqrt()
}

fn Session.expect_typical_as_said(self, heard: Heard) {
  sentence = @sentence("A typical interval")
  typical = number_after(" is ", sentence)
  expect @asked.any((_, limit) => typical <= limit)
  expect (typical - typical_width(heard, @strings)).abs() < size_tolerance
  equal = typical_width(heard, tuner.equal_strings())
  expect (number_after("against", sentence) - equal).abs() < 0.052
}

fn Session.expect_longest_as_said(self, heard: Heard) {
  longest = @sentences.filter(sentence => sentence.contains("percent of the weight"))
  intervals = longest.map(sentence => tuner.interval_in(sentence))
  expect Set.of(intervals).size == intervals.size
  expect intervals.map(interval => heard[interval])
    == heard.values().sorted().reversed().first_items(5)
  for at, sentence in longest {
    _ = @expect_width_as_said(sentence, heard)
    percent = 100.0 * F64(heard[intervals[at]]) / F64(heard.values().sum())
    expect sentence.contains("under 1 percent") == (percent < 1.0)
    if percent >= 1.0 {
      expect (number_after(" has ", sentence) - percent).abs() <= 0.5
    }
  }
}

fn Session.expect_explanation_as_said(self, heard: Heard) {
  has_intervals = not @sentences.any(sentence => sentence.starts_with("No notes sound together"))
  expect has_intervals == (heard.size > 0)
  if not has_intervals { return }
  @expect_limits_as_said(heard)
  @expect_typical_as_said(heard)
  @expect_longest_as_said(heard)
}

// Checks all that she's told against the score, and against the strings that the steps give her.
fn Session.expect_limits_kept(self, heard: Heard) {
  @expect_pitches_as_said()
  for (lower, upper), _ in heard { expect @is_within_limit(lower, upper) }
  @expect_explanation_as_said(heard)
}

test "following the steps sets every note as described, and keeps the piece within the limit" (
  chords: List<([PlayedKey; 3], u8)>,
  limit: SmallCents,
  fork: DrawnFork,
) {
  set_time_limit(120s)
  lines =
    chords.map(((keys, time)) => "{keys.map(key => written_key(key)).join(" ")} {Int(time) + 1}/3")
  session = tune(lines.join("\n"), one_limit(F64(limit)), fork.accepted())
  session.expect_pitches_as_said()
  for (keys, _) in chords {
    expect keys.all(one => keys.all(other => session.is_within_limit(one, other)))
  }
}

test "the steps suit a piece in several voices, as the explanation says" (
  entries: List<Entry>,
  limit: FineLimit,
  fork: DrawnFork,
) {
  set_time_limit(120s)
  session = tune(drawn.written(entries), one_limit(F64(limit) / 1000.0), fork.accepted())
  session.expect_limits_kept(drawn.listen(entries))
  voices = drawn.voice_count(entries)
  expect session.sentences.find("The score has {voices} voices.")
    == if voices > 1 { 0 } else { none }
}

test "a chain of intervals takes no note over 40 cents from equal temperament" (
  chain: Chain,
  limit: FineLimit,
  fork: DrawnFork,
) {
  set_time_limit(120s)
  session = tune(chain.written(), one_limit(F64(limit) / 1000.0), fork.accepted())
  session.expect_limits_kept(heard_in(chain.written()))
}

test "several limits, or else the advice, give steps that keep each interval within its own" (
  entries: List<Entry>,
  limits: DrawnLimits,
  fork: DrawnFork,
) {
  set_time_limit(120s)
  session = tune(drawn.written(entries), asked_for(limits.limits()), fork.accepted())
  session.expect_limits_kept(drawn.listen(entries))
}

test "a chain keeps several limits and the 40 cents" (
  chain: Chain,
  limits: DrawnLimits,
  fork: DrawnFork,
) {
  set_time_limit(120s)
  session = tune(chain.written(), asked_for(limits.limits()), fork.accepted())
  session.expect_limits_kept(heard_in(chain.written()))
}

// A quick run draws only a few small scores, so this gives it a real one.
test "the sarabande is tuned as the explanation says, at any pitch" {
  set_time_limit(120s)
  session = tune(sarabande, one_limit(each(0.0, 22.0)), Fork { key: 57, hertz: each(380.0, 480.0) })
  session.expect_limits_kept(heard_in(sarabande))
}

test "the sarabande keeps several limits, even if she has to change them all" {
  set_time_limit(120s)
  limits = each(
    Limits { fifths: 6_000, others: 22_000 },
    Limits { fifths: 0, major_thirds: 0, minor_thirds: 0, others: 0 },
  )

  session = tune(sarabande, asked_for(limits), baroque_fork)
  session.expect_limits_kept(heard_in(sarabande))
}

test "whole beats are given up where they would pass the limit" {
  session = tune("G#5 Bb4 E5 50", one_limit(0.0), Fork { key: 57, hertz: 440.0 })
  expect session.is_within_limit(10, 4) and session.is_within_limit(4, 8)
  expect session.is_within_limit(10, 8)
}

test "a note that has no good consonance is still set as described" {
  text = "G5 F4 2, Bb4 C4 A4 1, B4 F#4 2, Eb4 C#5 B4 1, A5 C#4 F#4 50, E4 C5 2, G5 Eb4 2,"
    + " E5 G#4 50, C#4 F5 D5 2"
  session = tune(text, one_limit(11.0), Fork { key: 57, hertz: 480.0 })
  expect session.sentences.any(sentence => sentence.contains("1,040 beats a minute"))
  session.expect_pitches_as_said()
}
