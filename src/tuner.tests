// Plays the harpsichordist for the tests. She knows only what she's told and how strings beat, and
// uses none of the program's code.

// The hertz of each key from F3 to E4.
pub type Strings = Map<Int, F64>

// Reads a name such as "B flat" from the start of some words. Returns it in semitones above C, with
// the words that follow it.
pub fn read_note(words: [Str]) -> (Int, [Str]) {
  letter = "C D EF G A B".find(words[0][0]) else panic("no note")
  match words[1..] {
    ["sharp", ..] => (letter + 1, words[2..])
    ["flat", ..] => (letter - 1, words[2..])
    else => (letter, words[1..])
  }
}

pub fn words_after(lead: Str, sentence: Str) -> List<Str> {
  rest = sentence.cut_text(lead).1 else panic("{lead} isn't in {sentence}")
  rest.words().map(word => word.trim_suffix(",").trim_suffix("."))
}

pub fn number_after(lead: Str, sentence: Str) -> F64 {
  digits = words_after(lead, sentence)[0].replace(",", "")
  digits.to_float() else panic("no number after {lead} in {sentence}")
}

pub fn key_after(lead: Str, sentence: Str) -> Int {
  words = words_after(lead, sentence)
  (note, rest) = read_note(words)
  note + 12 * (rest[0].to_int() else panic("no octave"))
}

// Each has its semitones, and the partials of its lower and upper notes that meet.
const partials = [
  ("fifth", 7, 3.0, 2.0),
  ("fourth", 5, 4.0, 3.0),
  ("major third", 4, 5.0, 4.0),
  ("minor third", 3, 6.0, 5.0),
  ("major sixth", 9, 5.0, 3.0),
  ("minor sixth", 8, 8.0, 5.0),
]

fn follow_step(step: Str, fork: F64, strings: Strings) -> F64 {
  if step.contains("in unison with your reference") { return fork }
  is_above = step.contains("above")
  if step.contains("exactly") {
    octaves = number_after("exactly", step)
    return fork * (if is_above { octaves } else { -octaves }).exp2()
  }

  source_key = key_after(if is_above { "above" } else { "below" }, step)
  source = strings.get(source_key) else panic("the source isn't tuned yet")
  (_, _, high, low) = partials.first_where(row => step.contains(row.0)) else panic("no interval")
  beats = if step.contains("no beats") { 0.0 } else { number_after("you count", step) / 60.0 }
  shift = if step.contains("raise") { beats } else { -beats }
  if is_above { (source * high + shift) / low } else { (source * low + shift) / high }
}

pub fn follow_steps(sentences: [Text], fork: F64) -> Strings {
  var strings = Map<Int, F64>()
  for step in sentences.filter(sentence => sentence.starts_with("Step ")) {
    key = key_after("Tune", step)
    if strings.has(key) { panic("a note is set twice") }
    strings[key] = follow_step(step, fork, strings)
  }

  strings
}

// The just ratios from the unison to the tritone. Wider intervals are their inversions.
const pure_spans = [
  (1.0, 1.0),
  (25.0 / 24.0, 16.0 / 15.0),
  (10.0 / 9.0, 9.0 / 8.0),
  (1.2, 1.2),
  (1.25, 1.25),
  (4.0 / 3.0, 4.0 / 3.0),
  (1.4, 10.0 / 7.0),
]

pub fn cents(ratio: F64) -> F64 { 1200.0 * ratio.log2() }

// The narrowest and the widest that's pure, in cents.
pub fn pure_sizes(lower: Int, upper: Int) -> (F64, F64) {
  semitones = (upper - lower).floor_mod(12)
  (narrowest, widest) = pure_spans[min(semitones, 12 - semitones)]
  if semitones > 6 { return (cents(2.0 / widest), cents(2.0 / narrowest)) }
  (cents(narrowest), cents(widest))
}

// The cents by which two notes are wider than pure, which is negative if they're narrow.
pub fn width(lower: Int, upper: Int, strings: Strings) -> F64 {
  hertz = [lower, upper].map(key => strings.get(41 + (key + 7) % 12) else panic("a note isn't set"))
  size = cents(hertz[1] / hertz[0]).floor_mod(1200.0)
  (narrowest, widest) = pure_sizes(lower, upper)
  size - size.clamp(narrowest, widest)
}

// Whether all twelve notes can be reached without counting more than so many beats a minute.
pub fn has_order_within(max_beats: F64, strings: Strings) -> Bool {
  var reached = Set.of([41])
  for _ in 0..11 {
    for low in 41..53 {
      for (_, semitones, low_partial, high_partial) in partials {
        high = low + semitones
        high_hertz = strings.get(high) else continue
        beats = 60.0 * (high_partial * high_hertz - low_partial * strings[low]).abs()
        if beats <= max_beats and (reached.has(low) or reached.has(high)) {
          reached.extend([low, high])
        }
      }
    }
  }

  reached.size == 12
}

const interval_titles = [
  "minor second", "major second", "minor third", "major third", "fourth", "tritone", "fifth",
  "minor sixth", "major sixth", "minor seventh", "major seventh",
]

// Returns the two notes of a name such as "the fifth from D up to A", which has to fit them.
pub fn interval_in(sentence: Str) -> (Int, Int) {
  lower_words = words_after(" from ", sentence)
  upper_words = words_after(" up to ", sentence)
  (lower, upper) = (read_note(lower_words).0, read_note(upper_words).0)
  title = interval_titles[(upper - lower).floor_mod(12) - 1]
  if not sentence.contains("he {title} from") { panic("{sentence} should name a {title}") }
  (lower, upper)
}

// Reads an ending such as "is 2 cents narrow" as a width.
pub fn width_in(sentence: Str) -> F64 {
  match words_after("", sentence).last_items(3) {
    [_, "is", "pure"] => 0.0
    [size, _, "wide"] => size.to_float() else panic("no size")
    [size, _, "narrow"] => -(size.to_float() else panic("no size"))
    else => panic("no width in {sentence}")
  }
}

pub fn equal_strings() -> Strings {
  Map.of(List.filled_by(12, at => at), at => (41 + at, (F64(at) / 12.0).exp2()))
}
