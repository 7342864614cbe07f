// These tests play the harpsichordist. They know only what the report says and how strings beat,
// and call none of the program's arithmetic.

const names = ["C", "C#", "D", "Eb", "E", "F", "F#", "G", "G#", "A", "Bb", "B"]

fn written(key: Int) -> Text { "{names[key % 12]}{key / 12}" }

fn spoken(key: Int) -> Text {
  "{names[key % 12].replace("#", " sharp").replace("b", " flat")} {key / 12}"
}

fn key_after(lead: Str, sentence: Str) -> Int? {
  List.filled_by(12, at => 41 + at).first_where(key => sentence.contains("{lead} {spoken(key)}"))
}

fn number_after(lead: Str, sentence: Str) -> F64? {
  (try (try sentence.cut_text(lead).1).words().first()).replace(",", "").to_float()
}

const partials = [
  ("fifth", 3.0, 2.0),
  ("fourth", 4.0, 3.0),
  ("major third", 5.0, 4.0),
  ("minor third", 6.0, 5.0),
  ("major sixth", 5.0, 3.0),
  ("minor sixth", 8.0, 5.0),
]

fn follow_step(step: Str, fork: F64, strings: Map<Int, F64>) -> F64 {
  if step.contains("in unison with your reference") { return fork }
  is_above = step.contains("above")
  if number_after("exactly", step) is some(octaves) {
    return fork * (if is_above { octaves } else { -octaves }).exp2()
  }

  source_key = key_after(if is_above { "above" } else { "below" }, step) else panic("no source")
  source = strings.get(source_key) else panic("the source isn't tuned yet")
  (_, high, low) = partials.first_where(row => step.contains(row.0)) else panic("no interval")
  beats = if step.contains("no beats") {
    0.0
  } else {
    (number_after("you count", step) else panic("no count")) / 60.0
  }

  shift = if step.contains("raise") { beats } else { -beats }
  if is_above { (source * high + shift) / low } else { (source * low + shift) / high }
}

fn follow_steps(sentences: [Sentence], fork: F64) -> Map<Int, F64> {
  var strings = Map<Int, F64>()
  for step in sentences.filter(sentence => sentence.starts_with("Step ")) {
    key = key_after("Tune", step) else panic("no note")
    if strings.has(key) { panic("a note is set twice") }
    strings[key] = follow_step(step, fork, strings)
  }

  strings
}

// The just ratios from the unison to the tritone. Wider intervals are their inversions.
const pure_spans = [
  (1.0, 1.0),
  (25.0 / 24.0, 16.0 / 15.0),
  (10.0 / 9.0, 9.0 / 8.0),
  (1.2, 1.2),
  (1.25, 1.25),
  (4.0 / 3.0, 4.0 / 3.0),
  (1.4, 10.0 / 7.0),
]

fn heard_harshness(one: Int, other: Int, strings: Map<Int, F64>) -> F64 {
  semitones = (other - one).floor_mod(12)
  if semitones > 6 { return heard_harshness(other, one, strings) }
  hertz = [one, other].map(key => strings.get(41 + (key + 7) % 12) else panic("a note isn't set"))
  size = (hertz[1] / hertz[0]).log2().floor_mod(1.0)
  (narrowest, widest) = pure_spans[semitones]
  1200.0 * (size - size.clamp(narrowest.log2(), widest.log2())).abs()
}

type PlayedKey = Int where 36 <= it < 72
type SmallCents = Int where 0 <= it <= 30
type HertzOfA = Int where 330 <= it <= 600

test "following the steps sets every note as described, and keeps the piece within the limit" (
  chords: List<([PlayedKey; 3], u8)>,
  limit: SmallCents,
  fork_key: PlayedKey,
  hertz_of_a: HertzOfA,
) {
  set_time_limit(120s)
  lines =
    chords.map(((keys, time)) => "{keys.map(key => written(key)).join(" ")} {Int(time) + 1}/3")
  piece = score.parse(lines.join("\n"))
  fork = F64(hertz_of_a) * (F64(fork_key - 57) / 12.0).exp2()
  var cents = F64(limit)
  var answer = write(piece, request.parse("{cents}", written(fork_key), "{fork}"))
  if not answer.is_possible {
    cents = number_after("Try a limit of", answer.sentences[2]) else panic("no advice")
    expect cents > F64(limit)
    answer = write(piece, request.parse("{cents}", written(fork_key), "{fork}"))
  }

  strings = follow_steps(answer.sentences, fork)
  expect answer.is_possible and strings.size == 12
  for key, hertz in strings {
    promised =
      number_after("\n{spoken(key)} is", answer.sentences.join("\n")) else panic("no pitch")
    expect (hertz - promised).abs() < 0.01
  }

  // Whole beats a minute can place an interval only to a tenth of a cent.
  for (keys, _) in chords {
    expect keys.all(one => keys.all(other => heard_harshness(one, other, strings) < cents + 0.1))
  }
}
