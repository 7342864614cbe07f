// Puts the tuning order and the twelve pitches into words.
import ./intervals { Tuning }
import ./order { Comparison, Reference, Step, beat, key_for, lowest_key }
import ./pitch { PitchClass, Spelling, class_of }
import ./speech { Sentence }

type Beats = Decimal(2)

fn copy_reference(note: PitchClass, reference: Reference, spelling: Spelling) -> Text {
  octaves = (key_for(note) - reference.key) / 12
  distance = octaves.abs().with_noun("octave", "octaves")
  place = match octaves.sign() {
    0 => "in unison with"
    1 => "exactly {distance} above"
    else => "exactly {distance} below"
  }

  "Tune {spelling.key_name(key_for(note))} {place} your reference, with no beats."
}

// A harpsichord's note dies away long before a minute is up.
fn counting_hint(speed: Int) -> Text {
  per_second = F64(speed) / F64(60 * beat)
  if speed < 6 * beat { return ", which is almost pure" }
  if speed < 57 * beat {
    return ", about one every {(1.0 / per_second).round_to(1)} seconds"
  }

  hint = ", about {per_second.round_to(1)} a second"
  if speed <= order.max_easy_beats { return hint }
  "{hint}. That is fast, so count in fours, about {(speed + 2 * beat) / (4 * beat)} groups a minute"
}

// Beats sound the same on both sides of pure, so she starts from pure and is told which way to go.
fn tune_by_ear(note: PitchClass, against: Comparison, spelling: Spelling) -> Text {
  name = spelling.key_name(key_for(note))
  is_above = key_for(note) > key_for(against.source)
  side = if is_above { "above" } else { "below" }
  source = spelling.key_name(key_for(against.source))
  start = "Tune {name} a pure {against.consonance.kind.title} {side} {source}"
  if against.beats == 0 { return "{start}, with no beats." }

  direction = if is_above == (against.beats > 0) { "raise" } else { "lower" }
  speed = against.beats.abs()
  number = Beats.units(speed).text().with_commas()
  count = "{speech.quantity(number, "beat")} a minute{counting_hint(speed)}"
  "{start}, then {direction} {name} until you count {count}."
}

pub fn tuning_order(steps: [Step], reference: Reference, spelling: Spelling) -> List<Sentence> {
  var sentences: List<Sentence> = [
    "Your reference is {spelling.key_name(reference.key)} at {reference.hertz} hertz.",
    "There are 12 steps, all from F 3 up to E 4, where middle C is C 4.",
  ]

  for at, step in steps {
    action = match step.against {
      none => copy_reference(step.note, reference, spelling)
      some(against) => tune_by_ear(step.note, against, spelling)
    }

    sentences.push("Step {at + 1}. {action}")
  }

  sentences.push("All twelve notes are set. Copy them to the rest of the keyboard in pure octaves.")
  sentences
}

pub fn pitches(tuning: Tuning, reference: Reference, spelling: Spelling) -> List<Sentence> {
  var sentences: List<Sentence> = ["Here are the twelve pitches, compared with equal temperament."]
  for key in lowest_key..lowest_key + 12 {
    offset = intervals.round_to_tenth(tuning[class_of(key)])
    comparison = match offset.sign() {
      0 => "the same"
      1 => "{intervals.in_cents(offset)} higher"
      else => "{intervals.in_cents(-offset)} lower"
    }

    hertz = reference.hertz_of(key, tuning).round_to(2)
    sentences.push("{spelling.key_name(key)} is {hertz} hertz, which is {comparison}.")
  }

  sentences
}
